// The terms that claims use for paths, and facts about them.
part of tree

// What the names lead to from `node`, as the claims see it.
pub spec fn Tree.reaches(self, node: Int, names: [Text]) -> Int? {
  if names.size == 0 { return node }
  @reaches(try @child(node, names[0]), names[1..])
}

pub spec fn Tree.child(self, node: Int, name: [u8]) -> Int? {
  entries = (try @nodes.get(node)).entries()
  entries[try entries.find_where(entry => entry.name == name)].node
}

pub spec fn Tree.is_folder(self, node: Int) -> Bool { @nodes.get(node) is some(:folder(_)) }

// The same as `reaches` from the top, for names that are joined into a path.
pub spec fn Tree.node_at(self, path: [u8]) -> Int? {
  decreases path.size

  if path.size == 0 { return top }
  @child(try @node_at(parent_path(path)), last_name(path))
}

// Each node of a walk is an entry of the one before it.
pub spec data Walk { nodes: List<Int> }

pub spec fn Tree.has_walk(self, walk: Walk) -> Bool {
  every step in 1..walk.nodes.size { @has_entry(walk.nodes[step - 1], walk.nodes[step]) }
}

pub spec fn Tree.has_entry(self, folder: Int, node: Int) -> Bool {
  @nodes.get(folder) is some(found) and found.entries().any(entry => entry.node == node)
}

// Some walk from the node comes back to where it has already been.
pub spec fn Tree.leads_to_loop(self, node: Int) -> Bool {
  any walk: Walk {
    @has_walk(walk) and walk.nodes.first() == node and walk.ends_in_loop()
  }
}

pub spec fn Walk.ends_in_loop(self) -> Bool {
  any step in 0..@nodes.size - 1 { @nodes[step] == @nodes[@nodes.size - 1] }
}

pub proof fn child_by_index(tree: Tree, node: Int, index: Int) {
  require 0 <= node < tree.nodes.size and 0 <= index < tree.nodes[node].entries().size
  claim tree.child(node, tree.nodes[node].entries()[index].name)
    == tree.nodes[node].entries()[index].node

  prove every i in 0..index {
    tree.nodes[node].entries()[i].name != tree.nodes[node].entries()[index].name
  }
}

pub spec fn is_name(name: [u8]) -> Bool { name.size > 0 and not name.has('/') }

pub spec fn joined(folder: [u8], name: [u8]) -> [u8] {
  if folder.size == 0 { name } else { folder + ['/'] + name }
}

pub spec fn joined_all(folder: [u8], names: [Text]) -> [u8] {
  if names.size == 0 { folder } else { joined_all(joined(folder, names[0]), names[1..]) }
}

pub spec fn parent_path(path: [u8]) -> [u8] {
  claim path.size == 0 or result.size < path.size

  if path.size == 0 { return [] }
  rest = path[..path.size - 1]
  if path[path.size - 1] == '/' { rest } else { parent_path(rest) }
}

pub spec fn last_name(path: [u8]) -> [u8] {
  if path.size == 0 or path[path.size - 1] == '/' { return [] }
  last_name(path[..path.size - 1]) + [path[path.size - 1]]
}

pub proof fn parent_of_joined(folder: [u8], name: [u8]) {
  require not name.has('/')
  claim parent_path(joined(folder, name)) == folder and last_name(joined(folder, name)) == name
  decreases name.size

  if name.size > 0 { parent_of_joined(folder, name[..name.size - 1]) }
}

proof fn parent_of_split(path: [u8], folder: [u8], name: [u8]) {
  require not name.has('/')
    and (path == folder + ['/'] + name or (path == name and folder.size == 0))
  claim parent_path(path) == folder and last_name(path) == name
  decreases name.size

  if name.size > 0 {
    parent_of_split(path[..path.size - 1], folder, name[..name.size - 1])
  }
}

// A path's last name can be taken apart from the others.
pub proof fn last_step(tree: Tree, node: Int, folder: [u8], names: [Text]) {
  require names.size > 0
  claim joined_all(folder, names)
    == joined(joined_all(folder, names[..names.size - 1]), names[names.size - 1])
  claim tree.reaches(node, names) == match tree.reaches(node, names[..names.size - 1]) {
    some(parent) => tree.child(parent, names[names.size - 1])
    none => none
  }

  decreases names.size

  if names.size > 1 {
    last_step(tree, tree.child(node, names[0]) else 0, joined(folder, names[0]), names[1..])
  }
}

// The path is the folder's, or is below it.
pub spec fn is_within(path: [u8], folder: [u8]) -> Bool {
  decreases path.size

  path == folder or (path.size > 0 and is_within(parent_path(path), folder))
}

// The path is that of a folder above the one with these names.
pub spec fn Tree.is_on_way(self, path: [u8], names: [Text]) -> Bool {
  any depth in 0..names.size {
    path == joined_all("", names[..depth]) and @reaches(top, names[..depth]) is not none
  }
}

// No name in a tree is empty or has a slash, so a path can be split in only one way.
pub proof fn same_path_same_names(tree: Tree, a: [Text], b: [Text]) {
  require tree.reaches(top, a) is not none and tree.reaches(top, b) is not none
  require joined_all("", a) == joined_all("", b)
  claim a == b
  decreases a.size

  if a.size > 0 { last_step(tree, top, "", a) }
  if b.size > 0 { last_step(tree, top, "", b) }
  if a.size == 0 or b.size == 0 { return }
  parent_of_joined(joined_all("", a[..a.size - 1]), a[a.size - 1])
  parent_of_joined(joined_all("", b[..b.size - 1]), b[b.size - 1])
  same_path_same_names(tree, a[..a.size - 1], b[..b.size - 1])
}

// A folder sorts before all that's in it.
pub proof fn way_sorts_first(tree: Tree, folder: List<Text>, names: List<Text>) {
  require tree.reaches(top, folder) is not none
  claim if tree.is_on_way(joined_all("", folder), names) { folder < names }

  prove every depth in 0..names.size {
    if joined_all("", folder) == joined_all("", names[..depth])
        and tree.reaches(top, names[..depth]) is not none {
      folder < names
    }
  } by {
    same_path_same_names(tree, folder, names[..depth])
  }
}

// Names that lead somewhere are well formed, so their path leads to the same node.
pub proof fn same_node_by_path(tree: Tree, names: [Text]) {
  claim if tree.reaches(top, names) is some(node) {
    0 <= node < tree.nodes.size
      and names.all(name => is_name(name))
      and tree.node_at(joined_all("", names)) == node
  }

  decreases names.size

  if names.size == 0 or tree.reaches(top, names) is none { return }
  (before, name) = (names[..names.size - 1], names[names.size - 1])
  same_node_by_path(tree, before)
  last_step(tree, top, "", names)
  parent_of_joined(joined_all("", before), name)
}
