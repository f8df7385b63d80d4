// Carries out a plan by hand, and compares the outcome with the source.
import ./aliases
import ./expansion
import ./plan { Item, Plan }
import ./totals { Totals }
import ./tree { Tree }

pub fn bytes_of(plan: Plan) -> u64 {
  plan.size.bytes.to_u64() else panic("the tests' plans are small")
}

// The node at each real path, after the plan has been carried out by hand.
pub fn carry_out(tree: Tree, plan: Plan) -> Map<Text, Size> {
  var output = Map<Text, Size>(), waiting = plan.items.reversed()
  while waiting.pop() is some(item) {
    expect not output.has(item.path)
    expect item.path == "" or output.has(parent_of(item.path))
    output[item.path] = item.node
    if not item.is_whole { continue }
    for entry in tree.nodes[item.node].entries() {
      waiting.push(Item { path: "{item.path}/{entry.name}", node: entry.node, is_whole: true })
    }
  }

  output
}

fn parent_of(path: Str) -> Text {
  if path.cut_last('/') is (parent, some(_)) { parent } else { "" }
}

// The source's shortest paths, up to a few hundred, each with the node that it reaches.
pub fn short_paths(tree: Tree) -> List<(List<Text>, Size)> {
  var paths: List<(List<Text>, Size)> = [([], 0)]
  for index in 0..200 {
    if index == paths.size { break }
    (names, node) = copy paths[index]
    for entry in tree.nodes[node].entries() { paths.push((names + [entry.name], entry.node)) }
  }

  paths
}

pub fn check_plan(tree: Tree, plan: Plan) {
  output = carry_out(tree, plan)
  targets = aliases.decode(aliases.encode(plan.table))
  for (names, node) in short_paths(tree) {
    expect aliases.resolve(targets, names) is some(path) and output.get(path) == node
  }

  var bytes = u64(aliases.encode(plan.table).size), files: u64 = 1, folders: u64 = 0
  for _, node in output {
    match tree.nodes[node] {
      :file(size) => (bytes, files) = (bytes + size, files + 1)
      :folder(_) => folders += 1
    }
  }

  expect plan.size == Totals.new(bytes, files, folders)
}

// Picks some of the paths that don't lead to a loop.
pub fn pick_startup(tree: Tree, picks: [u8]) -> List<List<Text>> {
  sizes = expansion.full_sizes(tree)
  paths =
    short_paths(tree).filter(((_, node)) => sizes[node] is not none).map(((names, _)) => names)
  if paths.is_empty() { return [] }
  picks.first_items(3).map(pick => paths[paths.size - 1 - Int(pick) % paths.size])
}

// The node of each path that's listed for startup, or is in a folder that is.
pub fn needed_at_startup(tree: Tree, startup: [List<Text>]) -> Map<Text, Size> {
  var needed = Map<Text, Size>()
  var waiting = short_paths(tree).filter(((names, _)) => startup.has(names))
  while waiting.pop() is some((names, node)) {
    needed[names.join("/")] = node
    for entry in tree.nodes[node].entries() { waiting.push((names + [entry.name], entry.node)) }
  }

  needed
}
