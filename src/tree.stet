// The source as a graph. It has one node for each file and each folder, however many paths lead
// there, so it stays small even if its expansion is huge or never ends.

// The node of the source's top folder.
pub const top = 0

// A name in a folder. If it's a symbolic link, `node` is what the link leads to in the end.
pub data Entry { name: Text, node: Size, is_link: Bool = false }

pub type Node = file(bytes: u64) | folder(List<Entry>)

pub fn Node.entries(self) -> [Entry] {
  match self {
    :file(_) => []
    :folder(entries) => entries
  }
}

pub data Tree { nodes: List<Node> }
  where nodes.size > 0, nodes.all(node => node.entries().all(entry => entry.node < nodes.size))

// Paths are relative to the top folder, whose own path is "".
pub fn child_path(folder: Str, name: Str) -> Text {
  if folder.is_empty() { name } else { "{folder}/{name}" }
}

expect child_path("", "hi") == "hi"
expect child_path("hi", "pictures") == "hi/pictures"
