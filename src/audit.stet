// Checks a finished plan against the source, so that the search for it needn't be trusted. It looks
// at each real folder once, and proofs/audit shows why that's enough for paths of any length.
part proofs/audit

import ./aliases { Alias, fallback_key, has_same_lines, line_for, looked_up, redirected, stepped }
import ./plan { Item, Plan, are_in_order, has_folder, has_only_source, item_at }
import ./tree {
  Tree, child_path, is_name, joined, joined_all, last_name, last_step, parent_of_joined,
  parent_path, same_node_by_path, split_last, top,
}

// What the search says about its plan. `visited` has the items that a lookup can get to, and
// `startup` those that are written with all that's in them.
pub data Evidence { kinds: List<Size>, visited: Set<Text>, startup: Set<Text> }

pub fn passes(plan: Plan, tree: Tree, startup: [List<Text>], evidence: Evidence) -> Bool {
  claim if result { plan.gives_same_files(tree) and plan.gains_no_path(tree) }
  claim if result { plan.writes_each_path_once(tree) }
  claim if result {
    every names in startup { plan.has_real(tree, names) }
  }

  written = index_items(plan.items, tree) else return false
  targets = index_lines(plan.table) else return false
  index = Index { written, targets }
  has_right_lookups(plan, tree, index, evidence)
    and has_real_startup(plan, tree, index, startup, evidence.startup)
}

// Checks the lookups of a plan that comes with no evidence.
pub fn passes_lookups(plan: Plan, tree: Tree, take kinds: List<Size>) -> Bool {
  claim if result { plan.gives_same_files(tree) and plan.gains_no_path(tree) }
  claim if result { plan.writes_each_path_once(tree) }

  written = index_items(plan.items, tree) else return false
  targets = index_lines(plan.table) else return false
  index = Index { written, targets }
  evidence = Evidence { kinds, visited: visited_in(index, tree), startup: Set() }
  has_right_lookups(plan, tree, index, evidence)
}

// The items that a lookup can get to.
fn visited_in(index: Index, tree: Tree) -> Set<Text> {
  var visited = Set<Text>(), waiting: List<Text> = [""]
  while waiting.pop() is some(path) {
    item = index.written.get(path) else continue
    if not visited.add(path) or item.is_whole { continue }
    for entry in tree.nodes[item.node].entries() {
      if aliases.step(index.targets, path, entry.name) is some(next) { waiting.push(next) }
    }
  }

  visited
}

// A plan's items and lines, by their paths.
data Index { written: Map<Text, Item>, targets: Map<Text, Text?> }

// Returns none unless each item is what the source has at its path, and comes after its folder.
fn index_items(items: [Item], tree: Tree) -> Map<Text, Item>? {
  claim if result is some(written) { has_same_items(written, items) and are_in_order(items, tree) }

  var written = Map<Text, Item>()
  for count, item in items {
    invariant has_same_items(written, items[..count]) and are_in_order(items[..count], tree)

    if item.path == aliases.file_name or written.has(item.path) { return none }
    if item.path == "" {
      if item.node != top { return none }
    } else {
      (folder, name) = split_last(item.path)
      if tree.entry_named(try folder_at(written, folder), name) != item.node { return none }
    }

    written[item.path] = item
  }

  written
}

// The node of an item whose entries are planned one by one.
fn folder_at(written: Map<Text, Item>, path: Str) -> Size? {
  item = try written.get(path)
  if item.is_whole { none } else { item.node }
}

fn index_lines(table: [Alias]) -> Map<Text, Text?>? {
  claim if result is some(targets) {
    has_same_lines(targets, table) and table.all_distinct(line => line.path)
  }

  var targets = Map<Text, Text?>()
  for line in table {
    if targets.has(line.path) { return none }
    targets[line.path] = line.target
  }

  targets
}

fn has_right_lookups(plan: Plan, tree: Tree, index: Index, evidence: Evidence) -> Bool {
  proved require is_index_of(index, plan, tree)
  claim if result { plan.gives_same_files(tree) and plan.gains_no_path(tree) }

  if not has_kinds(tree, evidence.kinds) or not evidence.visited.has("") { return false }
  for line in plan.table {
    if not is_placed(line, tree, index, plan) { return false }
  }

  for path in evidence.visited {
    if not has_every_name(path, tree, index, evidence, plan) { return false }
    if not has_no_other_name(path, tree, index, plan) { return false }
  }

  proof lookups_are_right(plan, tree, evidence)
  true
}

// Each node is its own kind, or matches the folder that is.
fn has_kinds(tree: Tree, kinds: [Size]) -> Bool {
  claim if result { are_kinds(kinds, tree) }

  if kinds.size != tree.nodes.size { return false }
  for node, kind in kinds {
    if kind != node and not have_same_entries(tree, kinds, node, kind) { return false }
  }

  true
}

fn have_same_entries(tree: Tree, kinds: [Size], one: Size, other: Size) -> Bool {
  proved require kinds.size == tree.nodes.size
  claim if result { is_alike(tree, kinds, one, other) }

  some(:folder(ones)) = tree.nodes.get(one) else return false
  some(:folder(others)) = tree.nodes.get(other) else return false
  ones.size == others.size and every at, entry in ones {
    entry.name == others[at].name and kinds[entry.node] == kinds[others[at].node]
  }
}

// A line is in a real folder. It's that folder's fallback or one of its names, or leads to nothing.
fn is_placed(line: Alias, tree: Tree, index: Index, plan: Plan) -> Bool {
  proved require is_index_of(index, plan, tree)
  claim if result { is_in_place(line, tree, plan.items) }

  (folder, name) = split_last(line.path)
  node = folder_at(index.written, folder) else return false
  if name == "" or tree.entry_named(node, name) is not none { return true }
  target = line.target else return true
  not index.written.has(target) and folder_at(index.written, split_last(target).0) is not none
}

fn has_every_name(path: Str, tree: Tree, index: Index, evidence: Evidence, plan: Plan) -> Bool {
  proved require is_index_of(index, plan, tree)
  claim if result { leads_on(plan, tree, evidence, path) }

  item = index.written.get(path) else return false
  if item.is_whole { return true }
  for entry in tree.nodes[item.node].entries() {
    next = aliases.step(index.targets, path, entry.name) else return false
    found = index.written.get(next) else return false
    if not evidence.visited.has(next) { return false }
    if evidence.kinds[found.node] != evidence.kinds[entry.node] { return false }
    prove stepped(plan.table, path, entry.name) is some(real)
      and is_stop(plan, evidence, real, entry.node)
  }

  true
}

// Whatever only the folder's fallback has is withheld by a line.
fn has_no_other_name(path: Str, tree: Tree, index: Index, plan: Plan) -> Bool {
  proved require is_index_of(index, plan, tree)
  claim if result { withholds(plan, tree, path) }

  target = index.targets.get(fallback_key(path)) else return true
  other = target else return false
  mine = folder_at(index.written, path) else return false
  theirs = folder_at(index.written, other) else return false
  for entry in tree.nodes[theirs].entries() {
    is_mine = tree.entry_named(mine, entry.name) is not none
    if not is_mine and not index.targets.has(child_path(path, entry.name)) { return false }
  }

  true
}

fn has_real_startup(
  plan: Plan,
  tree: Tree,
  index: Index,
  startup: [List<Text>],
  filled: Set<Text>,
) -> Bool {
  proved require is_index_of(index, plan, tree)
  claim if result {
    every names in startup { plan.has_real(tree, names) }
  }

  for path in filled {
    if not is_filled(path, tree, index, filled, plan) { return false }
  }

  for names in startup {
    if tree.follow(names) is none or not filled.has(path_of(names)) { return false }
    proof all_below_is_real(plan, tree, filled, names)
  }

  true
}

fn is_filled(path: Str, tree: Tree, index: Index, filled: Set<Text>, plan: Plan) -> Bool {
  proved require is_index_of(index, plan, tree)
  claim if result { has_entries(plan, tree, filled, path) }

  item = index.written.get(path) else return false
  if item.is_whole { return true }
  for entry in tree.nodes[item.node].entries() {
    if not filled.has(child_path(path, entry.name)) { return false }
  }

  true
}

fn path_of(names: [Text]) -> Text {
  claim result == joined_all("", names)

  var path = ""
  for depth, name in names {
    invariant joined_all(path, names[depth..]) == joined_all("", names)

    path = child_path(path, name)
  }

  path
}
