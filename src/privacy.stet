// Finds the aliases that lead into a private folder, and so take a file from those who could have
// read its copy. The app opens only the path that a lookup ends at, so only that one matters.
import ./aliases
import ./plan { Plan }
import ./tree { Tree, child_path, top }

// The group or others, as access.stet works them out. `is_open` says of each node whether they may
// read its copy, or enter it if it's a folder.
pub data Audience { is_open: List<Bool> }

// Each aliased path that takes a file from someone, with the private folder that it leads into.
pub data ShutOut { folders: Map<Text, Text> }

pub fn check(plan: Plan, tree: Tree, startup: [List<Text>], audiences: [Audience]) {
  var folders = Map<Text, Text>()
  for audience in audiences { audience.find_losses(plan, tree, startup, edit folders) }

  if not folders.is_empty() { fail ShutOut { folders } }
}

// A path of the source, and the real path that the lookup has got to for it. `aliased` is where it
// was last turned aside, outside any private folder.
data Lookup { path: Text, node: Size, real: Text, is_shut: Bool = false, aliased: Text = "" }

// All that decides what a lookup meets next. A whole copy has no lines, so its path doesn't count.
// That keeps the walk short however large the copy is.
data Stop { node: Size, real_node: Size, is_shut: Bool, planned_path: Text? }

// Follows every path that would be open to this audience in a full expansion.
fn Audience.find_losses(
  self,
  plan: Plan,
  tree: Tree,
  startup: [List<Text>],
  edit folders: Map<Text, Text>,
) {
  // A startup path is opened without the table. So a lookup that's on the way to one can't stand
  // for another that gets to the same stop.
  startup_paths = Set.of(startup.map(names => names.join("/")))
  above_startup = folders_above(startup)
  if startup_paths.has("") { return }

  targets = Map.of(plan.table, line => (line.path, line.target))
  planned = Set.of(plan.items.filter_map(item => if item.is_whole { none } else { item.path }))
  var seen = Set<Stop>(), waiting: List<Lookup> = [Lookup { path: "", node: top, real: "" }]
  while waiting.pop() is some(from) {
    for entry in tree.nodes[from.node].entries() {
      path = child_path(from.path, entry.name)
      if not @is_open[entry.node] or startup_paths.has(path) { continue }

      real = aliases.step(targets, from.real, entry.name) else panic("a plan loses no path")
      own = child_path(from.real, entry.name)
      aliased = if real != own and not from.is_shut { own } else { from.aliased }
      (real_node, private) = @approach(tree, real)
      if tree.nodes[entry.node] is :file(_) {
        if private is some(folder) { _ = folders.get_or_insert(aliased, folder) }
        continue
      }

      is_shut = private is not none
      planned_path: Text? = if planned.has(real) { real } else { none }
      if above_startup.has(path)
          or seen.add(Stop { node: entry.node, real_node, is_shut, planned_path }) {
        waiting.push(Lookup { path, node: entry.node, real, is_shut, aliased })
      }
    }
  }
}

// The node that's written at a real path, and the first part of that path that's closed.
fn Audience.approach(self, tree: Tree, real: Str) -> (Size, Text?) {
  if real == "" { return (top, none) }

  var node: Size = top, end = -1, private: Text? = none
  for name in real.split('/') {
    node = tree.entry_named(node, name) else panic("a real path is one of the source's")
    end += name.size + 1
    if private is none and not @is_open[node] { private = real[..end] }
  }

  (node, private)
}

fn folders_above(paths: [List<Text>]) -> Set<Text> {
  var folders = Set<Text>()
  for names in paths {
    for depth in 1..names.size { folders.add(names[..depth].join("/")) }
  }

  folders
}
