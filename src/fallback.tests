import system { FakeDisk }
import unix
import ./expansion
import ./fixtures { TreeOfLookalikes, make_source }
import ./layout { lay_out }
import ./matching
import ./source

with Fs, Disk, FileInfo, FileControl = FakeDisk.new(), Process = unix.FakeProcess.new()

fn fallbacks_in(lines: [Text], startup: [List<Text>] = []) -> List<Text> {
  make_source(lines)
  tree = source.scan("app").tree
  sizes = expansion.full_sizes(tree)
  kinds = matching.kinds_of(tree, sizes)
  layout = lay_out(matching.merged(tree, kinds), sizes, startup)
  var found = List<Text>()
  for id, offer in permitted(tree, kinds, layout) {
    if offer is some(fallback) {
      found.push("{layout.places[id].path} -> {layout.places[fallback.target].path}")
    }
  }

  found
}

test "a folder falls back on the one that holds the most of its targets" {
  files: List<Text> = ["old/a = 1", "new/b = 2", "new/c = 3"]
  links: List<Text> = ["hi/a -> ../old/a", "hi/b -> ../new/b", "hi/c -> ../new/c"]
  expect fallbacks_in(files + links) == ["hi -> new"]
}

test "a tie goes to the first path in byte order, and not to the first found" {
  lines: List<Text> = ["z/a = 1", "b/deep/b = 2", "hi/a -> ../z/a", "hi/b -> ../b/deep/b"]
  expect fallbacks_in(lines) == ["hi -> b/deep"]
}

test "a target under another name doesn't count, and nor does a folder of links" {
  expect fallbacks_in([
    "shared/a = 1",
    "art/x = 2",
    "art/y = 3",
    "bn/a -> ../shared/a",
    "bn/b -> ../art/x",
    "hi/a -> ../shared/a",
    "hi/b -> ../art/x",
    "hi/c -> ../art/y",
  ]) == ["bn -> shared", "hi -> shared"]
}

test "a matching folder's target counts, and so does one that startup moved" {
  lines: List<Text> = [
    "shared/toys/ball = 1",
    "shared/logo = 2",
    "hi/toys/ball -> ../../shared/toys/ball",
    "en/logo -> ../shared/logo",
  ]
  expect fallbacks_in(lines, [["en", "logo"]]) == ["hi -> shared", "shared -> en"]
}

test "a fallback's lines are as many and as long as it says" (recipe: TreeOfLookalikes) {
  tree = recipe.tree()
  sizes = expansion.full_sizes(tree)
  layout = lay_out(tree, sizes, [])
  for id, offer in permitted(tree, matching.kinds_of(tree, sizes), layout) {
    fallback = offer else continue
    lines = lines_for(tree, layout, id, fallback.target)
    expect lines.size == fallback.lines and lines.sum(line => line.bytes()) == fallback.table_bytes
  }
}
