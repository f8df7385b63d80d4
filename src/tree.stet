// The source as a graph. It has one node for each file and each folder, however many paths lead
// there, so it stays small even if its expansion is huge or never ends.
part proofs/tree

// The node of the source's top folder.
pub const top = 0

// A name in a folder. If it's a symbolic link, `node` is what the link leads to in the end.
pub data Entry { name: Text, node: Size, is_link: Bool = false }
  where not name.is_empty(), not name.has('/')

pub type Node = file(bytes: u64) | folder(List<Entry>)

pub fn Node.entries(self) -> [Entry] {
  match self {
    :file(_) => []
    :folder(entries) => entries
  }
}

// Returns the position of the entry with this name.
pub fn Node.find(self, name: Str) -> Size? {
  claim if result is some(index) { index < @entries().size and @entries()[index].name == name }
  claim if is_in_order(@entries()) { result == @entries().find_where(entry => entry.name == name) }

  entries = @entries()
  prove if is_in_order(entries) {
    every j in 0..entries.size {
      every i in 0..j { entries[i].name < entries[j].name }
    }
  }

  index = entries.partition_point(entry => entry.name < name)
  if index < entries.size and entries[index].name == name { index } else { none }
}

pub data Tree { nodes: List<Node> }
  where nodes.size > 0,
    nodes.all(node => node.entries().all(entry => entry.node < nodes.size)),
    nodes.all(node => is_in_order(node.entries()))

fn is_in_order(entries: [Entry]) -> Bool {
  every i in 1..entries.size { entries[i - 1].name < entries[i].name }
}

// Returns the node that a name in this one leads to.
pub fn Tree.entry_named(self, node: Size, name: Str) -> Size? {
  claim result == @child(node, name)

  @nodes[node].entries()[try @nodes[node].find(name)].node
}

// Returns the node that these names lead to.
pub fn Tree.follow(self, names: [Text]) -> Size? {
  claim result == @reaches(top, names)

  var node: Size = top
  for depth, name in names {
    invariant node < @nodes.size and @reaches(node, names[depth..]) == @reaches(top, names)

    node = @nodes[node].entries()[try @nodes[node].find(name)].node
  }

  node
}

// Paths are relative to the top folder, whose own path is "".
pub fn child_path(folder: Str, name: Str) -> Text {
  claim result == joined(folder, name)

  if folder.is_empty() { name } else { "{folder}/{name}" }
}

expect child_path("", "hi") == "hi"
expect child_path("hi", "pictures") == "hi/pictures"

// Returns a path's folder and its last name.
pub fn split_last(path: Str) -> (Str, Str) {
  claim result.0 == parent_path(path) and result.1 == last_name(path)

  (folder, name) = if path.cut_last('/') is (before, some(after)) {
    (before, after)
  } else {
    ("", path)
  }

  proof parent_of_split(path, folder, name)
  (folder, name)
}

pub data InvalidPath { path: Text }

// Splits a path that the user wrote into its names.
pub fn parse_path(path: Str) -> List<Text> {
  names = path.split('/').filter(name => name != "" and name != ".").map(name => "{name}")
  if path.starts_with("/") or names.has("..") { fail InvalidPath { path } }
  names
}

expect parse_path("./hi//pictures/") == ["hi", "pictures"]
expect parse_path(".") == []
expect parse_path("/hi") fails InvalidPath { .. }
expect parse_path("hi/../ta") fails InvalidPath { .. }
