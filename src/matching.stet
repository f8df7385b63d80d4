// Finds the folders that match: they have the same names, each leading to the same file or to
// matching folders. Nodes that match are of one *kind*, which is the number of one of them.
import ./expansion { innermost_first }
import ./totals { Totals }
import ./tree { Entry, Node, Tree }

// Returns each node's kind. A file, or a folder that never ends, is the only one of its kind.
pub fn kinds_of(tree: Tree, sizes: [Totals?]) -> List<Size> {
  var kinds = List.filled_by(tree.nodes.size, node => Size(node))
  var kind_by_contents = Map<List<(Text, Size)>, Size>()
  for node in innermost_first(tree) {
    :folder(entries) = tree.nodes[node] else continue
    if sizes[node] is none { continue }
    contents = entries.map(entry => (entry.name, kinds[entry.node]))
    kinds[node] = kind_by_contents.get_or_insert(contents, node)
  }

  kinds
}

// The tree as it would be if matching folders were links to one folder, the one that stores the
// most of their files. It has the same paths, and each leads to its old node's kind.
pub fn merged(tree: Tree, kinds: [Size]) -> Tree {
  stored = stored_files(tree)
  var most = tree.nodes.map(_ => 0)
  for node, kind in kinds { most[kind] = max(most[kind], stored[node]) }

  var is_stored = tree.nodes.map(node => node.entries().map(_ => false))
  for node, kind in kinds {
    for index, entry in tree.nodes[node].entries() {
      if not entry.is_link and stored[entry.node] == most[kinds[entry.node]] {
        is_stored[kind][index] = true
      }
    }
  }

  Tree {
    nodes: List.filled_by(tree.nodes.size, node => {
      :folder(entries) = tree.nodes[node] else return tree.nodes[node]
      Node.folder(List.filled_by(entries.size, index => Entry {
        name: entries[index].name,
        node: kinds[entries[index].node],
        is_link: not is_stored[node][index],
      }))
    }),
  }
}

// How many files each node has without following a link.
fn stored_files(tree: Tree) -> List<Int> {
  var counts = tree.nodes.map(_ => 0)
  for node in innermost_first(tree) {
    counts[node] = match tree.nodes[node] {
      :file(_) => 1
      :folder(entries) => entries.sum(entry => if entry.is_link { 0 } else { counts[entry.node] })
    }
  }

  counts
}
