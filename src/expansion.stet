// Works out how large a copy that follows every link would be, without making it.
import graph { Graph }
import ./totals { Totals }
import ./tree { Entry, Node, Tree }

// The size of a node without anything that's in it.
pub fn own_size(node: Node) -> Totals {
  match node {
    :file(bytes) => Totals.new(bytes, files: 1)
    :folder(_) => Totals.new(folders: 1)
  }
}

// A file counts as itself, and a folder as itself and the full copy of each of its entries.
pub spec fn adds_up(node: Node, size: Totals, sizes: [Totals?]) -> Bool {
  match node {
    :file(bytes) =>
      size.bytes.value() == bytes and size.files.value() == 1 and size.folders.value() == 0
    :folder(entries) => entries.all(entry => size_of(entry, sizes) is not none)
      and size.bytes.value() == entries.sum(entry => size_of(entry, sizes)?.bytes.value() else 0)
      and size.files.value() == entries.sum(entry => size_of(entry, sizes)?.files.value() else 0)
      and size.folders.value()
        == 1 + entries.sum(entry => size_of(entry, sizes)?.folders.value() else 0)
  }
}

spec fn size_of(entry: Entry, sizes: [Totals?]) -> Totals? { sizes.get(entry.node) else none }

// Returns the size of each node's full copy, or none if that copy would never end.
pub fn full_sizes(tree: Tree) -> List<Totals?> {
  claim result.size == tree.nodes.size
  claim every node, size in result {
    if size is some(totals) { adds_up(tree.nodes[node], totals, result) }
  }

  var sizes: List<Totals?> = tree.nodes.map(_ => none)

  // A folder comes after all that's in it, apart from what leads back to the folder. So an entry
  // that has no size yet is on a loop, or leads to one.
  for node in as_graph(tree).postorder(List.filled_by(tree.nodes.size, node => node)) {
    invariant sizes.size == tree.nodes.size
    invariant every other, size in sizes {
      if size is some(totals) { adds_up(tree.nodes[other], totals, sizes) }
    }

    if sizes[node] is not none { continue }
    spec before = sizes
    sizes[node] = full_size(tree.nodes[node], sizes)

    // A new size changes none of the sums that were known.
    prove every other, size in sizes {
      if size is some(totals) { adds_up(tree.nodes[other], totals, sizes) }
    } by {
      if size is some(totals) { still_adds_up(tree.nodes[other], totals, before, sizes) }
    }
  }

  sizes
}

proof fn still_adds_up(node: Node, size: Totals, before: [Totals?], after: [Totals?]) {
  require every index, known in before { known is none or after.get(index) == some(known) }
  claim if adds_up(node, size, before) { adds_up(node, size, after) }
}

fn full_size(node: Node, sizes: [Totals?]) -> Totals? {
  claim if result is some(size) { adds_up(node, size, sizes) }

  var size = own_size(node)
  for entry in node.entries() { size = size.plus(try sizes[entry.node]) }
  size
}

// A link from whose target there's a way back to the folder that it's in.
pub data Loop { folder: Size, name: Text, target: Size }

pub fn loops(tree: Tree) -> List<Loop> {
  component = as_graph(tree).strongly_connected_components().labels
  var found = List<Loop>()
  for folder, node in tree.nodes {
    for entry in node.entries() {
      if entry.is_link and component[entry.node] == component[folder] {
        found.push(Loop { folder, name: entry.name, target: entry.node })
      }
    }
  }

  found
}

fn as_graph(tree: Tree) -> Graph {
  Graph.of_lists(tree.nodes.map(node => node.entries().map(entry => Int(entry.node))))
}
