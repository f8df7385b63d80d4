// Works out how large a copy that follows every link would be, without making it.
import graph { Graph }
import ./totals { Totals }
import ./tree { Node, Tree }

// The size of a node without anything that's in it.
pub fn own_size(node: Node) -> Totals {
  match node {
    :file(bytes) => Totals.new(bytes, files: 1)
    :folder(_) => Totals.new(folders: 1)
  }
}

// Returns the size of each node's full copy, or none if that copy would never end.
pub fn full_sizes(tree: Tree) -> List<Totals?> {
  var sizes: List<Totals?> = tree.nodes.map(_ => none)

  // A folder comes after all that's in it, apart from what leads back to the folder. So an entry
  // that has no size yet is on a loop, or leads to one.
  for node in as_graph(tree).postorder(List.filled_by(tree.nodes.size, node => node)) {
    sizes[node] = full_size(tree.nodes[node], sizes)
  }

  sizes
}

fn full_size(node: Node, sizes: [Totals?]) -> Totals? {
  var size = own_size(node)
  for entry in node.entries() { size = size.plus(try sizes[entry.node]) }
  size
}

// A link from whose target there's a way back to the folder that it's in.
pub data Loop { folder: Size, name: Text, target: Size }

pub fn loops(tree: Tree) -> List<Loop> {
  component = as_graph(tree).strongly_connected_components().labels
  var found = List<Loop>()
  for folder, node in tree.nodes {
    for entry in node.entries() {
      if entry.is_link and component[entry.node] == component[folder] {
        found.push(Loop { folder, name: entry.name, target: entry.node })
      }
    }
  }

  found
}

fn as_graph(tree: Tree) -> Graph {
  Graph.of_lists(tree.nodes.map(node => node.entries().map(entry => Int(entry.node))))
}
