// Why the nodes that have no size are exactly those that lead to a loop.
part of expansion

// The node has a size, or else one of its entries has none either.
spec fn is_settled(tree: Tree, sizes: [Totals?], node: Int) -> Bool {
  sizes.get(node) is some(some(_))
    or (tree.nodes.get(node) is some(found)
      and found.entries().any(entry => size_of(entry, sizes) is none))
}

proof fn still_adds_up(node: Node, size: Totals, before: [Totals?], after: [Totals?]) {
  require every index, known in before { known is none or after.get(index) == some(known) }
  claim if adds_up(node, size, before) { adds_up(node, size, after) }
}

// A walk can always go on to another node that has no size, until it runs out of new ones.
proof fn walk_to_loop(tree: Tree, sizes: [Totals?], walk: Walk) {
  require sizes.size == tree.nodes.size
  require every node in 0..sizes.size { is_settled(tree, sizes, node) }
  require walk.nodes.size > 0 and tree.has_walk(walk) and walk.nodes.all_distinct(node => node)
  require every node in walk.nodes { 0 <= node < sizes.size and sizes[node] is none }
  claim tree.leads_to_loop(walk.nodes[0])
  decreases max(sizes.size + 1 - walk.nodes.size, 0)

  pigeonhole_in_range(walk.nodes, node => node, 0, sizes.size)
  last = walk.nodes[walk.nodes.size - 1]
  next = tree.nodes[last].entries().first_where(entry => size_of(entry, sizes) is none) else return
  longer = Walk { nodes: walk.nodes + [Int(next.node)] }
  prove tree.has_walk(longer)
  if not walk.nodes.has(next.node) { walk_to_loop(tree, sizes, longer) }
}

proof fn sized_has_no_loop(tree: Tree, sizes: [Totals?], node: Int) {
  require all_add_up(sizes, tree) and sizes.get(node) is some(some(_))
  claim not tree.leads_to_loop(node)

  prove every walk: Walk {
    if tree.has_walk(walk) and walk.nodes.first() == node { not walk.ends_in_loop() }
  } by {
    folders_decrease(tree, sizes, walk, walk.nodes.size - 1)
  }
}

spec fn folders_in(sizes: [Totals?], node: Int) -> Int {
  (sizes.get(node) else none)?.folders.value() else 0
}

// Each step from a node that has a size leads to one with fewer folders, so none comes back.
proof fn folders_decrease(tree: Tree, sizes: [Totals?], walk: Walk, step: Int) {
  require all_add_up(sizes, tree) and tree.has_walk(walk) and 0 <= step < walk.nodes.size
  require sizes.get(walk.nodes[0]) is some(some(_))
  claim sizes.get(walk.nodes[step]) is some(some(_))
  claim every earlier in 0..step {
    folders_in(sizes, walk.nodes[step]) < folders_in(sizes, walk.nodes[earlier])
  }

  decreases step

  if step == 0 { return }
  folders_decrease(tree, sizes, walk, step - 1)
  entry_is_smaller(tree, sizes, walk.nodes[step - 1], walk.nodes[step])
}

proof fn entry_is_smaller(tree: Tree, sizes: [Totals?], folder: Int, node: Int) {
  require all_add_up(sizes, tree) and tree.has_entry(folder, node)
  require sizes.get(folder) is some(some(_))
  claim sizes.get(node) is some(some(_)) and folders_in(sizes, node) < folders_in(sizes, folder)

  entries = tree.nodes[folder].entries()
  at = entries.find_where(entry => entry.node == node) else return
  sum_without(entries, at, entry => size_of(entry, sizes)?.folders.value() else 0)
}

// Everything in a folder that has a size has one too.
pub proof fn sized_within(tree: Tree, sizes: [Totals?], path: [u8], folder: [u8]) {
  require are_full_sizes(sizes, tree) and is_within(path, folder)
  require tree.node_at(folder) is some(outer) and sizes.get(outer) is some(some(_))
  claim if tree.node_at(path) is some(node) { sizes.get(node) is some(some(_)) }
  decreases path.size

  if path == folder { return }
  sized_within(tree, sizes, parent_path(path), folder)
  if (tree.node_at(parent_path(path)), tree.node_at(path)) is (some(parent), some(node)) {
    entry_is_smaller(tree, sizes, parent, node)
  }
}
