// Works out how large a copy that follows every link would be, without making it.
part proofs/expansion

import graph { Graph }
import ./totals { Totals }
import ./tree { Entry, Node, Tree, Walk, is_within, parent_path }

// The size of a node without anything that's in it.
pub fn own_size(node: Node) -> Totals {
  match node {
    :file(bytes) => Totals.new(bytes, files: 1)
    :folder(_) => Totals.new(folders: 1)
  }
}

// A file counts as itself, and a folder as itself and the full copy of each of its entries.
pub spec fn adds_up(node: Node, size: Totals, sizes: [Totals?]) -> Bool {
  match node {
    :file(bytes) =>
      size.bytes.value() == bytes and size.files.value() == 1 and size.folders.value() == 0
    :folder(entries) => entries.all(entry => size_of(entry, sizes) is not none)
      and size.bytes.value() == entries.sum(entry => size_of(entry, sizes)?.bytes.value() else 0)
      and size.files.value() == entries.sum(entry => size_of(entry, sizes)?.files.value() else 0)
      and size.folders.value()
        == 1 + entries.sum(entry => size_of(entry, sizes)?.folders.value() else 0)
  }
}

spec fn size_of(entry: Entry, sizes: [Totals?]) -> Totals? { sizes.get(entry.node) else none }

// Each size adds up, and the only nodes that have none are those that lead to a loop.
pub spec fn are_full_sizes(sizes: [Totals?], tree: Tree) -> Bool {
  all_add_up(sizes, tree)
    and every node, size in sizes { (size is none) == tree.leads_to_loop(node) }
}

spec fn all_add_up(sizes: [Totals?], tree: Tree) -> Bool {
  sizes.size == tree.nodes.size and every node, size in sizes {
    if size is some(totals) { adds_up(tree.nodes[node], totals, sizes) }
  }
}

// Returns the size of each node's full copy, or none if that copy would never end.
pub fn full_sizes(tree: Tree) -> List<Totals?> {
  claim are_full_sizes(result, tree)
  claim terminates

  // A folder comes after all that's in it, apart from what leads back to the folder, so the first
  // pass finds every size. The graph library doesn't prove that, so another pass confirms it.
  order = innermost_first(tree)

  var sizes: List<Totals?> = tree.nodes.map(_ => none)
  loop {
    decreases sizes.count(size => size is none)

    if not add_sizes(tree, order, edit sizes) { break }
  }

  prove every node, size in sizes { (size is none) == tree.leads_to_loop(node) } by {
    if size is none {
      walk_to_loop(tree, sizes, Walk { nodes: [node] })
    } else {
      sized_has_no_loop(tree, sizes, node)
    }
  }

  sizes
}

// Gives a size to each node whose entries all have one. Returns whether there was such a node.
fn add_sizes(tree: Tree, order: [u32], edit sizes: List<Totals?>) -> Bool {
  proved require all_add_up(sizes, tree)
  claim all_add_up(sizes, tree)
  claim if result {
    sizes.count(size => size is none) < (old sizes).count(size => size is none)
  }

  claim result or every node in order { is_settled(tree, sizes, node) }

  var has_added = false
  for node in order {
    invariant sizes.count(size => size is none) + Int(has_added)
      <= (old sizes).count(size => size is none)

    if sizes[node] is not none { continue }
    found = full_size(tree.nodes[node], sizes) else continue
    spec before = sizes
    sizes[node] = found
    has_added = true

    // A new size changes none of the sums that were known.
    prove every other, size in sizes {
      if size is some(totals) { adds_up(tree.nodes[other], totals, sizes) }
    } by {
      if size is some(totals) { still_adds_up(tree.nodes[other], totals, before, sizes) }
    }
  }

  has_added
}

fn full_size(node: Node, sizes: [Totals?]) -> Totals? {
  claim if result is some(size) { adds_up(node, size, sizes) }
  claim (result is none) == node.entries().any(entry => size_of(entry, sizes) is none)

  var size = own_size(node)
  entries = node.entries()
  for at, entry in entries {
    invariant at > 0 or size == own_size(node)
    invariant node is :file(_) or adds_up(:folder(entries[..at]), size, sizes)

    size = size.plus(try sizes[entry.node])
  }

  size
}

// A link from whose target there's a way back to the folder that it's in.
pub data Loop { folder: Size, name: Text, target: Size }

pub fn loops(tree: Tree) -> List<Loop> {
  component = as_graph(tree).strongly_connected_components().labels
  var found = List<Loop>()
  for folder, node in tree.nodes {
    for entry in node.entries() {
      if entry.is_link and component[entry.node] == component[folder] {
        found.push(Loop { folder, name: entry.name, target: entry.node })
      }
    }
  }

  found
}

// A folder that ends comes after all that's in it.
pub fn innermost_first(tree: Tree) -> List<u32> {
  // allow(slow-guard): the check is one pass over the nodes, as the search is.
  as_graph(tree).postorder(List.filled_by(tree.nodes.size, node => node))
}

fn as_graph(tree: Tree) -> Graph {
  Graph.of_lists(tree.nodes.map(node => node.entries().map(entry => Int(entry.node))))
}
