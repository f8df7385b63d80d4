// Carries out a plan by hand, and compares the outcome with the source.
import ./aliases { Alias }
import ./expansion
import ./fixtures { do_match }
import ./plan { Item, Plan }
import ./totals { Totals }
import ./tree { Tree, parse_path }

pub fn bytes_of(plan: Plan) -> u64 {
  plan.size.bytes.to_u64() else panic("the tests' plans are small")
}

// The node at each real path, after the plan has been carried out by hand.
pub fn carry_out(tree: Tree, plan: Plan) -> Map<Text, Size> {
  var output = Map<Text, Size>(), waiting = plan.items.reversed()
  while waiting.pop() is some(item) {
    expect not output.has(item.path)
    expect item.path == "" or output.has(parent_of(item.path))
    output[item.path] = item.node
    if not item.is_whole { continue }
    for entry in tree.nodes[item.node].entries() {
      waiting.push(Item { path: "{item.path}/{entry.name}", node: entry.node, is_whole: true })
    }
  }

  output
}

pub fn parent_of(path: Str) -> Text {
  if path.cut_last('/') is (parent, some(_)) { parent } else { "" }
}

// The source's shortest paths, up to a few hundred, each with the node that it reaches.
pub fn short_paths(tree: Tree) -> List<(List<Text>, Size)> {
  var paths: List<(List<Text>, Size)> = [([], 0)]
  for index in 0..200 {
    if index == paths.size { break }
    (names, node) = copy paths[index]
    for entry in tree.nodes[node].entries() { paths.push((names + [entry.name], entry.node)) }
  }

  paths
}

pub fn size_on_disk(tree: Tree, plan: Plan, output: Map<Text, Size>) -> Totals {
  var bytes = u64(aliases.encode(plan.table).size), files: u64 = 1, folders: u64 = 0
  for _, node in output {
    match tree.nodes[node] {
      :file(size) => (bytes, files) = (bytes + size, files + 1)
      :folder(_) => folders += 1
    }
  }

  Totals.new(bytes, files, folders)
}

// Picks some of the paths that don't lead to a loop.
pub fn pick_startup(tree: Tree, picks: [u8]) -> List<List<Text>> {
  sizes = expansion.full_sizes(tree)
  paths =
    short_paths(tree).filter(((_, node)) => sizes[node] is not none).map(((names, _)) => names)
  if paths.is_empty() { return [] }
  picks.first_items(3).map(pick => paths[paths.size - 1 - Int(pick) % paths.size])
}

// The node of each path that's listed for startup, or is in a folder that is.
pub fn needed_at_startup(tree: Tree, startup: [List<Text>]) -> Map<Text, Size> {
  var needed = Map<Text, Size>()
  var waiting = short_paths(tree).filter(((names, _)) => startup.has(names))
  while waiting.pop() is some((names, node)) {
    needed[names.join("/")] = node
    for entry in tree.nodes[node].entries() { waiting.push((names + [entry.name], entry.node)) }
  }

  needed
}

// One step of the app's lookup, written from README.md's words.
pub fn next_path(table: Map<Text, Text?>, real: Str, name: Str) -> Text? {
  var step = join(real, name)
  if not table.has(step) and table.has("{real}/") { step = join(try table["{real}/"], name) }
  if table.has(step) { table[step] } else { step }
}

pub fn join(folder: Str, name: Str) -> Text {
  if folder == "" { name } else { "{folder}/{name}" }
}

// Tries every name in every folder that a lookup can get to, however long the path to it is, and in
// those that it falls back on. Returns the real paths that it got to.
fn look_up_everything(tree: Tree, table: [Alias], output: Map<Text, Size>) -> Set<Text> {
  sizes = expansion.full_sizes(tree)
  targets = aliases.decode(aliases.encode(table))
  names = Set.of(tree.nodes.flat_map(node => node.entries().map(entry => entry.name)))
  var seen = Set<(Text, Size)>(), waiting: List<(Text, Size)> = [("", 0)]
  while waiting.pop() is some((real, node)) {
    if not seen.add((real, node)) { continue }
    expect output.get(real) is some(written) and do_match(tree, sizes, written, node)
    if targets.get("{real}/") is some(some(other)) { waiting.push((other, output[other])) }
    for name in names {
      next = next_path(targets, real, name)
      if tree.nodes[node].entries().first_where(entry => entry.name == name) is some(entry) {
        waiting.push((next else panic("{real} has lost {name}"), entry.node))
      } else if next is some(path) {
        expect not output.has(path)
      }
    }
  }

  Set.of(seen.map(((real, _)) => real))
}

// What holds of any plan: its size is exact, its table is in order, no path is lost or gained, and
// its startup paths are real. Returns the paths that a lookup or startup needs.
fn check_any_plan(tree: Tree, plan: Plan, startup: [List<Text>], version: Text?) -> Set<Text> {
  output = carry_out(tree, plan)
  expect plan.size == size_on_disk(tree, plan, output)
  expect version is none or plan.table[0] == Alias { path: "version", target: version }
  expect plan.table[Int(version is not none)..].map(alias => alias.path).is_sorted()
  expect Set.of(plan.table.map(alias => alias.path)).size == plan.table.size
  for path, node in output { expect tree.follow(parse_path(path)) == node }

  var needed = look_up_everything(tree, plan.table, output)
  for path, node in needed_at_startup(tree, startup) {
    expect output.get(path) == node
    needed.add(path)
  }

  needed
}

// In a plain plan, a folder's path also leads to that very folder, and not just to one that
// matches.
pub fn check_plain_plan(tree: Tree, plan: Plan, startup: [List<Text>] = []) {
  _ = check_any_plan(tree, plan, startup, none)

  output = carry_out(tree, plan)
  targets = aliases.decode(aliases.encode(plan.table))
  for (names, node) in short_paths(tree) {
    expect aliases.resolve(targets, names) is some(path) and output.get(path) == node
  }
}

// The search's plan also writes nothing without a need. A plain one writes every home.
pub fn check_searched_plan(tree: Tree, plan: Plan, startup: [List<Text>], version: Text? = none) {
  needed = check_any_plan(tree, plan, startup, version)
  for path, _ in carry_out(tree, plan) { expect needed.any(other => is_within(other, path)) }
}

pub fn is_within(path: Str, folder: Str) -> Bool {
  path == folder or path.starts_with(join(folder, ""))
}
