// Sets up sources for the tests.
import file_details
import io
import random { Rng }
import system
import ./access { Class }
import ./totals { Totals }
import ./tree { Entry, Node, Tree, child_path }

// Makes a tree in the folder app. Each line is "folder/", "link -> target" or "file = contents".
pub fn make_source(lines: [Text]) {
  io.make_folders("app")
  for line in lines {
    if line.cut_text(" -> ") is (link, some(target)) {
      file_details.make_symlink(system.any_path(target), with_parents(link))
    } else if line.cut_text(" = ") is (file, some(contents)) {
      io.save(with_parents(file), contents)
    } else {
      _ = with_parents(line)
    }
  }
}

fn with_parents(path: Str) -> Path {
  if path.cut_last('/') is (parent, some(_)) { io.make_folders(system.any_path("app/{parent}")) }
  system.any_path("app/{path}")
}

// Makes a tree that has nothing outside it in the folder app. Returns each node's own path there.
pub fn make_source_of(tree: Tree) -> List<Text> {
  var paths: List<Text> = List.filled(tree.nodes.size, ""), waiting: List<Size> = [0]
  while waiting.pop() is some(node) {
    for entry in tree.nodes[node].entries().filter(entry => not entry.is_link) {
      paths[entry.node] = child_path(paths[node], entry.name)
      waiting.push(entry.node)
    }
  }

  var lines = List<Text>()
  for node, path in paths {
    match tree.nodes[node] {
      :file(bytes) => lines.push("{path} = {"x".repeat(Size(bytes))}")
      :folder(_) => if node > 0 { lines.push("{path}/") }
    }

    for entry in tree.nodes[node].entries().filter(entry => entry.is_link) {
      lines.push("{child_path(path, entry.name)} -> /here/app/{paths[entry.node]}")
    }
  }

  make_source(lines)
  paths
}

pub fn mode_at(path: Path) -> Int? { file_details.metadata(path, follow: false)?.mode }

pub type Right = read | enter

// These are spelled out, so that a slip in access.stet isn't repeated here.
table bit_for(class: Class, right: Right) -> Int {
  :group  | :read  => 0o040
  :group  | :enter => 0o010
  :others | :read  => 0o004
  :others | :enter => 0o001
}

// Whether the modes of the folders above it let this class get to the path, and its own mode gives
// them the right.
pub fn has_right(path: Str, class: Class, right: Right) -> Bool {
  names = path.split('/').list()
  every depth in 1..=names.size {
    needed = bit_for(class, if depth == names.size { right } else { :enter })
    mode_at(system.any_path(names[..depth].join("/"))) is some(mode) and (mode & needed) != 0
  }
}

pub fn can_read(path: Str, class: Class) -> Bool { has_right(path, class, :read) }

pub const folder_modes = [0o755, 0o755, 0o750, 0o705, 0o700, 0o744, 0o711]
pub const file_modes = [0o644, 0o644, 0o640, 0o600]

pub fn stored(name: Str, node: Size) -> Entry { Entry { name, node } }

pub fn link(name: Str, node: Size) -> Entry { Entry { name, node, is_link: true } }

// A recipe for a small tree whose links lead anywhere, and whose names all differ. Each step adds a
// name to a folder, and numbers that pick a folder or a node wrap around. A file or a folder that's
// outside is first reached by a link.
pub data TreeWithAnyLinks { steps: List<AnyLinksStep> }

pub type AnyLinksStep =
  | file(parent: u8, bytes: u8, is_outside: Bool)
  | folder(parent: u8, is_outside: Bool)
  | link(parent: u8, to: u8)

pub fn TreeWithAnyLinks.tree(self) -> Tree {
  var children: List<List<Entry>> = [[]], file_sizes = Map<Int, u64>(), folders = [0].map(n => n)
  for index, step in @steps.first_items(14) {
    (:file(parent, _, _) | :folder(parent, _) | :link(parent, _)) = step
    folder = folders[Int(parent) % folders.size]
    var entry = Entry { name: "n{index.zero_pad(2)}", node: children.size }
    entry.is_link = step is :link(_, _) | :file(_, _, true) | :folder(_, true)
    match step {
      :file(_, bytes, _) => file_sizes[entry.node] = bytes
      :folder(_, _) => folders.push(entry.node)
      // Counting back from the newest node makes fewer links lead to the top, which is a loop.
      :link(_, to) => entry.node = children.size - 1 - Int(to) % children.size
    }

    if step is not :link(_, _) { children.push([]) }
    children[folder].push(entry)
  }

  Tree {
    nodes: List.filled_by(children.size, node => {
      if file_sizes.get(node) is some(bytes) { Node.file(bytes) } else { :folder(children[node]) }
    }),
  }
}

// Each of `levels` folders has the next as "a", and a link to it as "b". One file ends the chain.
pub fn doubling_chain(levels: Size, bytes: u64) -> Tree {
  var nodes = List<Node>()
  for node in 1..=levels { nodes.push(:folder([stored("a", node), link("b", node)])) }

  nodes.push(:file(bytes))
  Tree { nodes }
}

// A recipe for a tree whose folders are much alike. It has few names, so that they often meet.
pub data TreeOfLookalikes { steps: List<LookalikeStep> }

pub type LookalikeStep =
  | file(parent: u8, name: u8, size: u8)
  | folder(parent: u8, name: u8)
  | link(parent: u8, name: u8, to: u8)
  | remove_link(parent: u8, name: u8)
  // A new folder with a link to each entry of another. A deep one makes new folders inside too.
  | mimic(parent: u8, name: u8, original: u8, is_deep: Bool)

// "a-" sorts between "a" and "a/", and a quote takes two bytes in the table.
pub const few_names: List<Str> = ["a", "a-", "b", "c", "d", "q\"", "a-rather-long-name-for-a-file"]
const few_sizes: List<u64> = [0, 10, 30, 100, 100, 300, 1000]

type Sketch { children: List<Map<Text, Entry>>, file_sizes: Map<Int, u64>, folders: List<Size> }

pub fn TreeOfLookalikes.drawn(edit rng: Rng) -> TreeOfLookalikes {
  var steps = List<LookalikeStep>()
  for _ in 0..rng.between(5, 20) {
    [parent, name, other, kind] = rng.bytes(4) else panic("there are four")
    steps.push(match kind % 10 {
      0 | 1 => :file(parent, name, other)
      2 => :folder(parent, name)
      3 | 4 | 5 => :link(parent, name, other)
      6 => :remove_link(parent, name)
      else => :mimic(parent, name, other, kind % 20 < 10)
    })
  }

  TreeOfLookalikes { steps }
}

// It starts with five files in the folder c, so that there's something to mimic.
pub fn TreeOfLookalikes.tree(self) -> Tree {
  var sketch = Sketch { children: [Map()], file_sizes: Map(), folders: [0] }
  sketch.apply(:folder(0, 3))
  for name in 0..5 { sketch.apply(:file(1, u8(name), u8(name + 2))) }
  for step in @steps.first_items(20) { sketch.apply(step) }

  Tree {
    nodes: List.filled_by(sketch.children.size, node => {
      if sketch.file_sizes.get(node) is some(bytes) { return Node.file(bytes) }
      :folder(sketch.children[node].values().sorted_by(entry => entry.name[..]))
    }),
  }
}

fn Sketch.apply(edit self, step: LookalikeStep) {
  (:file(parent, pick, _)
    | :folder(parent, pick)
    | :link(parent, pick, _)
    | :remove_link(parent, pick)
    | :mimic(parent, pick, _, _)) = step
  folder = @folders[Int(parent) % @folders.size]
  name = few_names[Int(pick) % few_names.size]
  if @children[folder].get(name) is some(entry) and not entry.is_link { return }

  match step {
    :file(_, _, size) => {
      node = @add(folder, name)
      @file_sizes[node] = few_sizes[Int(size) % few_sizes.size]
    }
    :folder(_, _) => _ = @add_folder(folder, name)
    :link(_, _, to) => @link(folder, name, @children.size - 1 - Int(to) % @children.size)
    :remove_link(_, _) => @children[folder].swap_remove(name)
    :mimic(_, _, original, is_deep) =>
      @mimic(folder, name, @folders[(Int(original) + 1) % @folders.size], is_deep)
  }
}

fn Sketch.mimic(edit self, parent: Size, name: Str, original: Size, is_deep: Bool) {
  entries = @children[original].values()
  folder = @add_folder(parent, name)
  for entry in entries {
    if is_deep and @folders.has(entry.node) {
      @mimic(folder, entry.name, entry.node, false)
    } else {
      @link(folder, entry.name, entry.node)
    }
  }
}

fn Sketch.link(edit self, folder: Size, name: Str, node: Size) {
  @children[folder][name] = Entry { name, node, is_link: true }
}

fn Sketch.add(edit self, folder: Size, name: Str) -> Size {
  node = @children.size
  @children.push(Map())
  @children[folder][name] = Entry { name, node }
  node
}

fn Sketch.add_folder(edit self, parent: Size, name: Str) -> Size {
  node = @add(parent, name)
  @folders.push(node)
  node
}

// The tree with one name in place of another, in every folder.
pub fn renamed(tree: Tree, from: Str, to: Str) -> Tree {
  Tree {
    nodes: tree.nodes.map(node => {
      :folder(entries) = node else return node
      changed =
        entries.map(entry => if entry.name == from { Entry { ..entry, name: to } } else { entry })
      Node.folder(changed.sorted_by(entry => entry.name[..]))
    }),
  }
}

// README.md's words for matching folders, as plainly as they can be written.
pub fn do_match(tree: Tree, sizes: [Totals?], a: Size, b: Size) -> Bool {
  if a == b { return true }
  (:folder(ones), :folder(others)) = (tree.nodes[a], tree.nodes[b]) else return false
  sizes[a] is not none
    and sizes[b] is not none
    and ones.size == others.size
    and every at, one in ones {
      one.name == others[at].name and do_match(tree, sizes, one.node, others[at].node)
    }
}
