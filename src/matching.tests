import ./fixtures { TreeOfLookalikes, do_match, link, stored }

test "two nodes are of one kind just if they match" (recipe: TreeOfLookalikes) {
  tree = recipe.tree()
  sizes = expansion.full_sizes(tree)
  kinds = kinds_of(tree, sizes)
  for a, kind in kinds {
    expect kinds[kind] == kind
    for b in 0..a { expect (kinds[b] == kind) == do_match(tree, sizes, a, b) }
  }
}

test "folders that never end match only themselves" {
  tree = Tree {
    nodes: [
      :folder([stored("hi", 1), stored("ta", 2)]),
      :folder([link("home", 0)]),
      :folder([link("home", 0)]),
    ],
  }

  expect kinds_of(tree, expansion.full_sizes(tree)) == [0, 1, 2]
}

test "merged folders are stored where the most of their files are, and have them all" {
  tree = Tree {
    nodes: [
      :folder([stored("bn", 1), stored("shared", 2)]),
      :folder([stored("a", 3), link("b", 4), link("c", 5)]),
      :folder([link("a", 3), stored("b", 4), stored("c", 5)]),
      :file(1),
      :file(1),
      :file(1),
    ],
  }

  kinds = kinds_of(tree, expansion.full_sizes(tree))
  nodes = merged(tree, kinds).nodes
  expect nodes[0] == :folder([link("bn", kinds[2]), stored("shared", kinds[2])])
  expect nodes[kinds[2]].entries().map(entry => entry.is_link) == [false, false, false]
}
