import ./fixtures { TreeWithAnyLinks, doubling_chain }

// Visits every path. One that's longer than the number of nodes has gone around a loop.
fn copy_by_hand(tree: Tree, node: Size, depth: Int, edit counts: [u64; 3]) -> Bool {
  if depth > tree.nodes.size { return false }
  match tree.nodes[node] {
    :file(bytes) => counts = [counts[0] + bytes, counts[1] + 1, counts[2]]
    :folder(_) => counts[2] += 1
  }

  for entry in tree.nodes[node].entries() {
    if not copy_by_hand(tree, entry.node, depth + 1, edit counts) { return false }
  }

  true
}

fn reaches(tree: Tree, from: Size, to: Size) -> Bool {
  var seen = Set.of([from])
  for _ in tree.nodes {
    for node in seen.keys() {
      seen.extend(tree.nodes[node].entries().map(entry => entry.node))
    }
  }

  seen.has(to)
}

test "sizes match a visit to every path" (recipe: TreeWithAnyLinks) {
  tree = recipe.tree()
  for node, size in full_sizes(tree) {
    var counts: [u64; 3] = [0, 0, 0]
    if copy_by_hand(tree, node, 0, edit counts) {
      expect size == Totals.new(counts[0], counts[1], counts[2])
    } else {
      expect size is none
    }
  }
}

// Otherwise the sizes would still be right, but a deep tree would take a pass for each level.
test "one pass finds every size" (recipe: TreeWithAnyLinks) {
  tree = recipe.tree()
  var sizes: List<Totals?> = tree.nodes.map(_ => none)
  _ = add_sizes(tree, innermost_first(tree), edit sizes)
  expect sizes == full_sizes(tree)
}

test "the loops are the links that lead back to themselves" (recipe: TreeWithAnyLinks) {
  tree = recipe.tree()
  var expected = List<Loop>()
  for folder, node in tree.nodes {
    for entry in node.entries().filter(entry => entry.is_link) {
      if reaches(tree, entry.node, folder) {
        expected.push(Loop { folder, name: entry.name, target: entry.node })
      }
    }
  }

  expect loops(tree) == expected
  expect expected.is_empty() == (full_sizes(tree)[0] is not none)
}

test "a blowup past 64 bits is counted exactly" {
  size = full_sizes(doubling_chain(100, bytes: 3))[0] else panic("it has no loop")
  expect size.files.decimal() == "1267650600228229401496703205376"
  expect size.bytes.decimal() == "3802951800684688204490109616128"
  expect size.folders.decimal() == "1267650600228229401496703205375"
}
