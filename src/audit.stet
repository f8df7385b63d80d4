// Checks a finished plan against the source, so that the search for it needn't be trusted. It looks
// at each real folder once, and proofs/audit shows why that's enough for paths of any length.
part proofs/audit

import ./aliases { Alias, fallback_key, has_same_lines, line_for, looked_up, redirected, stepped }
import ./plan { Item, Plan, has_folder, item_at }
import ./tree {
  Tree, child_path, is_name, joined, joined_all, last_name, last_step, parent_of_joined,
  parent_path, split_last, top,
}

// What the search says about its plan. `visited` has the items that a lookup can get to, and
// `startup` those that are written with all that's in them.
pub data Evidence { kinds: List<Size>, visited: Set<Text>, startup: Set<Text> }

pub fn passes(plan: Plan, tree: Tree, startup: [List<Text>], evidence: Evidence) -> Bool {
  claim if result { plan.gives_same_files(tree) and plan.gains_no_path(tree) }
  claim if result { plan.writes_each_path_once(tree) }
  claim if result {
    every names in startup { plan.has_real(tree, names) }
  }

  written = index_items(plan.items, tree) else return false
  targets = index_lines(plan.table) else return false
  Evidence { kinds, visited, .. } = evidence
  has_kinds(tree, kinds)
    and plan.table.all(line => is_placed(line, tree, written))
    and visited.has("")
    and visited.all(path => has_every_name(path, tree, written, targets, evidence))
    and visited.all(path => has_no_other_name(path, tree, written, targets))
    and startup.all(
      names => tree.follow(names) is not none and evidence.startup.has(path_of(names))
    )
    and evidence.startup.all(path => is_filled(path, tree, written, evidence.startup))
}

// Returns none unless each item is what the source has at its path, and comes after its folder.
fn index_items(items: [Item], tree: Tree) -> Map<Text, Item>? {
  var written = Map<Text, Item>()
  for item in items {
    if item.path == aliases.file_name or written.has(item.path) { return none }
    if item.path == "" {
      if item.node != top { return none }
    } else {
      (folder, name) = split_last(item.path)
      if tree.entry_named(try folder_at(written, folder), name) != item.node { return none }
    }

    written[item.path] = item
  }

  written
}

// The node of an item whose entries are planned one by one.
fn folder_at(written: Map<Text, Item>, path: Str) -> Size? {
  item = try written.get(path)
  if item.is_whole { none } else { item.node }
}

fn index_lines(table: [Alias]) -> Map<Text, Text?>? {
  var targets = Map<Text, Text?>()
  for line in table {
    if targets.has(line.path) { return none }
    targets[line.path] = line.target
  }

  targets
}

// Each node is its own kind, or matches the folder that is.
fn has_kinds(tree: Tree, kinds: [Size]) -> Bool {
  kinds.size == tree.nodes.size and every node, kind in kinds {
    kind == node or (kind < kinds.size and have_same_entries(tree, kinds, node, kind))
  }
}

fn have_same_entries(tree: Tree, kinds: [Size], one: Size, other: Size) -> Bool {
  (:folder(ones), :folder(others)) = (tree.nodes[one], tree.nodes[other]) else return false
  ones.size == others.size and every at, entry in ones {
    entry.name == others[at].name and kinds[entry.node] == kinds[others[at].node]
  }
}

// A line is in a real folder. It's that folder's fallback, a null or one of its names.
fn is_placed(line: Alias, tree: Tree, written: Map<Text, Item>) -> Bool {
  (folder, name) = split_last(line.path)
  node = folder_at(written, folder) else return false
  name == "" or line.target is none or tree.entry_named(node, name) is not none
}

fn has_every_name(
  path: Str,
  tree: Tree,
  written: Map<Text, Item>,
  targets: Map<Text, Text?>,
  evidence: Evidence,
) -> Bool {
  item = written.get(path) else return false
  item.is_whole or tree.nodes[item.node].entries().all(entry => {
    aliases.step(targets, path, entry.name) is some(next)
      and evidence.visited.has(next)
      and written.get(next) is some(found)
      and evidence.kinds[found.node] == evidence.kinds[entry.node]
  })
}

// Whatever only the folder's fallback has is withheld by a line.
fn has_no_other_name(
  path: Str,
  tree: Tree,
  written: Map<Text, Item>,
  targets: Map<Text, Text?>,
) -> Bool {
  target = targets.get(fallback_key(path)) else return true
  some(other) = target else return false
  (some(mine), some(theirs)) =
    (folder_at(written, path), folder_at(written, other)) else return false
  tree.nodes[theirs].entries().all(entry => {
    tree.entry_named(mine, entry.name) is not none or targets.has(child_path(path, entry.name))
  })
}

fn is_filled(path: Str, tree: Tree, written: Map<Text, Item>, filled: Set<Text>) -> Bool {
  item = written.get(path) else return false
  item.is_whole
    or tree.nodes[item.node].entries().all(entry => filled.has(child_path(path, entry.name)))
}

fn path_of(names: [Text]) -> Text {
  var path = ""
  for name in names { path = child_path(path, name) }

  path
}
