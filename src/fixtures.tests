// Sets up sources for the tests.
import file_details
import io
import system
import ./tree { Entry, Node, Tree }

// Makes a tree in the folder app. Each line is "folder/", "link -> target" or "file = contents".
pub fn make_source(lines: [Str]) {
  io.make_folders("app")
  for line in lines {
    if line.cut_text(" -> ") is (link, some(target)) {
      file_details.make_symlink(system.any_path(target), with_parents(link))
    } else if line.cut_text(" = ") is (file, some(contents)) {
      io.save(with_parents(file), contents)
    } else {
      _ = with_parents(line)
    }
  }
}

fn with_parents(path: Str) -> Path {
  if path.cut_last('/') is (parent, some(_)) { io.make_folders(system.any_path("app/{parent}")) }
  system.any_path("app/{path}")
}

// A recipe for a small tree. Each step adds a name to a folder, and numbers that pick a folder or a
// node wrap around. A file or a folder that's outside is first reached by a link.
pub data Shape { steps: List<Step> }

pub type Step =
  | file(parent: u8, bytes: u8, is_outside: Bool)
  | folder(parent: u8, is_outside: Bool)
  | link(parent: u8, to: u8)

pub fn Shape.tree(self) -> Tree {
  var children: List<List<Entry>> = [[]], file_sizes = Map<Int, u64>(), folders = [0].map(n => n)
  for index, step in @steps.first_items(14) {
    (:file(parent, _, _) | :folder(parent, _) | :link(parent, _)) = step
    folder = folders[Int(parent) % folders.size]
    var entry = Entry { name: "n{index.zero_pad(2)}", node: children.size }
    entry.is_link = step is :link(_, _) | :file(_, _, true) | :folder(_, true)
    match step {
      :file(_, bytes, _) => file_sizes[entry.node] = bytes
      :folder(_, _) => folders.push(entry.node)
      // Counting back from the newest node makes fewer links lead to the top, which is a loop.
      :link(_, to) => entry.node = children.size - 1 - Int(to) % children.size
    }

    if step is not :link(_, _) { children.push([]) }
    children[folder].push(entry)
  }

  Tree {
    nodes: List.filled_by(children.size, node => {
      if file_sizes.get(node) is some(bytes) { Node.file(bytes) } else { :folder(children[node]) }
    }),
  }
}

// Each of `levels` folders has the next as "a", and a link to it as "b". One file ends the chain.
pub fn doubling_chain(levels: Size, bytes: u64) -> Tree {
  var nodes = List<Node>()
  for node in 1..=levels {
    nodes.push(:folder([Entry { name: "a", node }, Entry { name: "b", node, is_link: true }]))
  }

  nodes.push(:file(bytes))
  Tree { nodes }
}
