// Why a plan that passes the audit is right for every path.
part of audit

spec fn has_same_items(written: Map<Text, Item>, items: [Item]) -> Bool {
  every path: Text { written.get(path) == item_at(items, path) }
}

spec fn is_index_of(index: Index, plan: Plan, tree: Tree) -> Bool {
  plan.writes_each_path_once(tree)
    and has_same_items(index.written, plan.items)
    and has_same_lines(index.targets, plan.table)
}

spec fn lists(paths: Set<Text>, path: [u8]) -> Bool {
  any listed in paths { listed == path }
}

spec fn kind_of(kinds: [Size], node: Int?) -> Int? { Int(try kinds.get(try node)) }

// Nodes of one kind are one file or are folders, and each name leads from them to one kind.
spec fn are_kinds(kinds: [Size], tree: Tree) -> Bool {
  kinds.size == tree.nodes.size and every node, kind in kinds { is_alike(tree, kinds, node, kind) }
}

spec fn is_alike(tree: Tree, kinds: [Size], one: Int, other: Int) -> Bool {
  one == other
    or (tree.is_folder(one) and tree.is_folder(other) and every name: List<u8> {
      kind_of(kinds, tree.child(one, name)) == kind_of(kinds, tree.child(other, name))
    })
}

spec fn is_in_place(line: Alias, tree: Tree, items: [Item]) -> Bool {
  has_folder(items, parent_path(line.path))
    and (last_name(line.path).size == 0
      or line.target is not some(target)
      or is_unwritten(items, target)
      or tree.node_at(line.path) is not none)
}

// Its folder is planned entry by entry, and it isn't among them.
spec fn is_unwritten(items: [Item], path: [u8]) -> Bool {
  item_at(items, path) is none and has_folder(items, parent_path(path))
}

// The path is a visited item, of the same kind as this node.
spec fn is_stop(plan: Plan, evidence: Evidence, path: [u8], node: Int) -> Bool {
  lists(evidence.visited, path)
    and item_at(plan.items, path) is some(item)
    and kind_of(evidence.kinds, item.node) == kind_of(evidence.kinds, node)
}

spec fn leads_on(plan: Plan, tree: Tree, evidence: Evidence, path: [u8]) -> Bool {
  item = item_at(plan.items, path) else return false
  node = tree.nodes.get(item.node) else return false
  item.is_whole or every entry in node.entries() {
    stepped(plan.table, path, entry.name) is some(next)
      and is_stop(plan, evidence, next, entry.node)
  }
}

spec fn withholds(plan: Plan, tree: Tree, path: [u8]) -> Bool {
  line = line_for(plan.table, path + ['/']) else return true
  other = line.target else return false
  mine = tree.node_at(path) else return false
  node = tree.node_at(other) else return false
  theirs = tree.nodes.get(node) else return false
  every entry in theirs.entries() {
    tree.child(mine, entry.name) is not none
      or line_for(plan.table, joined(path, entry.name)) is not none
  }
}

spec fn has_sound_lookups(plan: Plan, tree: Tree, evidence: Evidence) -> Bool {
  plan.writes_each_path_once(tree)
    and are_kinds(evidence.kinds, tree)
    and plan.table.all(line => is_in_place(line, tree, plan.items))
    and lists(evidence.visited, [])
    and every path in evidence.visited {
      leads_on(plan, tree, evidence, path) and withholds(plan, tree, path)
    }
}

// The path is a whole item or is inside one, so nothing below it has a line or an item.
spec fn is_in_copy(plan: Plan, tree: Tree, path: [u8]) -> Bool {
  plan.copied_at(tree, path) is not none and not has_folder(plan.items, path)
}

// A lookup that should stand at `node` stands at one of its kind. If there's no such node, it has
// met a null, or stands at a path that the source doesn't have or that isn't written.
spec fn is_on_track(plan: Plan, tree: Tree, evidence: Evidence, real: [u8]?, node: Int?) -> Bool {
  path = real else return node is none
  if node is none and plan.node_at(tree, path) is none { return true }
  kind_of(evidence.kinds, tree.node_at(path)) == kind_of(evidence.kinds, node)
    and (node is none or lists(evidence.visited, path) or is_in_copy(plan, tree, path))
}

proof fn lookups_are_right(plan: Plan, tree: Tree, evidence: Evidence) {
  require has_sound_lookups(plan, tree, evidence)
  claim plan.gives_same_files(tree)
  claim plan.gains_no_path(tree)

  prove every names: List<Text> {
    if tree.reaches(top, names) is some(node) {
      plan.finds(tree, names) is some(found)
        and (found == node or (tree.is_folder(found) and tree.is_folder(node)))
    }
  } by {
    finds_right(plan, tree, evidence, names)
  }

  prove every names: List<Text> {
    if names.all(name => is_name(name)) and tree.reaches(top, names) is none {
      plan.finds(tree, names) is none
    }
  } by {
    // A lookup that has left the source's paths never gets back to one.
    finds_right(plan, tree, evidence, names)
  }
}

proof fn finds_right(plan: Plan, tree: Tree, evidence: Evidence, names: [Text]) {
  require has_sound_lookups(plan, tree, evidence)
  claim if tree.reaches(top, names) is some(node) {
    plan.finds(tree, names) is some(found)
      and (found == node or (tree.is_folder(found) and tree.is_folder(node)))
  }

  claim if names.all(name => is_name(name)) and tree.reaches(top, names) is none {
    plan.finds(tree, names) is none
  }

  same_node_by_path(tree, names)
  if not names.all(name => is_name(name)) { return }
  stays_on_track(plan, tree, evidence, names)
  path = looked_up(plan.table, names) else return
  has_only_source(plan, tree, path)
}

proof fn stays_on_track(plan: Plan, tree: Tree, evidence: Evidence, names: [Text]) {
  require has_sound_lookups(plan, tree, evidence) and names.all(name => is_name(name))
  claim is_on_track(plan, tree, evidence, looked_up(plan.table, names), tree.reaches(top, names))
  decreases names.size

  name = names.last() else return
  before = names[..names.size - 1]
  stays_on_track(plan, tree, evidence, before)
  last_step(tree, top, [], names)
  same_node_by_path(tree, before)
  path = looked_up(plan.table, before) else return
  parent_of_joined(path, name)
  if not has_folder(plan.items, path) { step_without_lines(plan, tree, path, name) }

  has_only_source(plan, tree, path)
  node = tree.reaches(top, before) else return
  found = tree.node_at(path) else return
  same_children(tree, evidence.kinds, found, node, name)
  if has_folder(plan.items, path) { step_from_folder(plan, tree, evidence, path, found, name) }
}

proof fn same_children(tree: Tree, kinds: [Size], one: Int, other: Int, name: [u8]) {
  require are_kinds(kinds, tree) and 0 <= one < kinds.size and 0 <= other < kinds.size
  require kinds[one] == kinds[other]
  claim kind_of(kinds, tree.child(one, name)) == kind_of(kinds, tree.child(other, name))
}

// Every line and every item is in a folder that's planned entry by entry, and this isn't one.
proof fn step_without_lines(plan: Plan, tree: Tree, path: [u8], name: [u8]) {
  require plan.writes_each_path_once(tree) and not has_folder(plan.items, path) and is_name(name)
  require plan.table.all(line => is_in_place(line, tree, plan.items))
  claim stepped(plan.table, path, name) == some(joined(path, name))
  claim if is_in_copy(plan, tree, path) and tree.node_at(joined(path, name)) is not none {
    is_in_copy(plan, tree, joined(path, name))
  }

  parent_of_joined(path, name)
  has_only_source(plan, tree, path)
}

proof fn step_from_folder(
  plan: Plan,
  tree: Tree,
  evidence: Evidence,
  path: [u8],
  node: Int,
  name: [u8],
) {
  require has_sound_lookups(plan, tree, evidence) and is_name(name)
  require lists(evidence.visited, path)
    and has_folder(plan.items, path)
    and tree.node_at(path) == node
  claim is_on_track(plan, tree, evidence, stepped(plan.table, path, name), tree.child(node, name))

  prove leads_on(plan, tree, evidence, path) and withholds(plan, tree, path)

  if tree.child(node, name) is some(child) {
    prove stepped(plan.table, path, name) is some(next) and is_stop(plan, evidence, next, child)
    return
  }

  parent_of_joined(path, name)
  leads_to_nothing(plan, tree, joined(path, name), name)
  line = line_for(plan.table, path + ['/']) else return
  other = line.target else return
  leads_to_nothing(plan, tree, joined(other, name), name)
}

// No line takes a path that the source lacks to anything that's written.
proof fn leads_to_nothing(plan: Plan, tree: Tree, path: [u8], name: [u8]) {
  require plan.writes_each_path_once(tree)
  require plan.table.all(line => is_in_place(line, tree, plan.items))
  claim if last_name(path) == name and is_name(name) and tree.node_at(path) is none {
    redirected(plan.table, path) is not some(real) or plan.node_at(tree, real) is none
  }

  has_only_source(plan, tree, path)
}

// The path is an item, and all its entries are in a whole copy or are listed too.
spec fn has_entries(plan: Plan, tree: Tree, filled: Set<Text>, path: [u8]) -> Bool {
  item = item_at(plan.items, path) else return false
  node = tree.nodes.get(item.node) else return false
  item.is_whole or every entry in node.entries() { lists(filled, joined(path, entry.name)) }
}

proof fn all_below_is_real(plan: Plan, tree: Tree, filled: Set<Text>, names: [Text]) {
  require plan.writes_each_path_once(tree)
  require every path in filled { has_entries(plan, tree, filled, path) }
  require tree.reaches(top, names) is not none and lists(filled, joined_all("", names))
  claim plan.has_real(tree, names)

  prove every below: List<Text> {
    if tree.reaches(top, names + below) is some(node) {
      plan.node_at(tree, joined_all("", names + below)) == node
    }
  } by {
    stays_real(plan, tree, filled, names + below, names.size)
  }
}

proof fn stays_real(plan: Plan, tree: Tree, filled: Set<Text>, names: [Text], depth: Int) {
  require plan.writes_each_path_once(tree)
  require every path in filled { has_entries(plan, tree, filled, path) }
  require 0 <= depth <= names.size and lists(filled, joined_all("", names[..depth]))
  claim if tree.reaches(top, names) is some(node) {
    path = joined_all("", names)
    plan.node_at(tree, path) == node and (lists(filled, path) or is_in_copy(plan, tree, path))
  }

  decreases names.size

  same_node_by_path(tree, names)
  if names.size == depth or tree.reaches(top, names) is none { return }
  (before, name) = (names[..names.size - 1], names[names.size - 1])
  stays_real(plan, tree, filled, before, depth)
  last_step(tree, top, "", names)
  parent_of_joined(joined_all("", before), name)
}
