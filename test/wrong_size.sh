#!/bin/sh
# A file in /proc says that it's empty and then gives bytes, so its copy can't be predicted.
set -eu

mkdir app
ln -s /proc/version app/version

code=0
"$PROGRAM" write app out --outside /proc > report 2> errors || code=$?
test "$code" = 2
grep -q 'changed' errors
test ! -e out
