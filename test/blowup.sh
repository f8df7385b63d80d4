#!/bin/sh
# A source of 80 folders that expands to 2^80 files, on the real disk.
set -eu

mkdir app app/80
head -c 1000 /dev/urandom > app/80/logo
for level in $(seq 0 79); do
  mkdir "app/$level"
  ln -s "../$((level + 1))" "app/$level/a"
  ln -s "../$((level + 1))" "app/$level/b"
done

"$PROGRAM" plan app > report
grep -q '^full expansion: 2417851639229258349412351 files' report

# With no limit, it's refused before anything is written.
code=0
"$PROGRAM" write app out > report 2> errors || code=$?
test "$code" = 2
grep -q 'full' errors
test ! -e out

"$PROGRAM" write app out --limit 100KB > report
test "$(find out -type f -exec cat {} + | wc -c)" -le 100000
cmp app/80/logo "out/$("$PROGRAM" find out "0/$(printf 'a/b/%.0s' $(seq 40))logo")"
