import ./fixtures { Shape, doubling_chain }
import ./tree { Entry }

fn plan_for(tree: Tree, limit: u64? = none) -> Plan {
  make_plan(tree, expansion.full_sizes(tree), limit.map(bytes => Nat.from_u64(bytes)))
}

fn Plan.bytes(self) -> u64 {
  @size.bytes.to_u64() else panic("the tests' plans are small")
}

// The node at each real path, after the plan has been carried out by hand.
fn carry_out(tree: Tree, plan: Plan) -> Map<Text, Size> {
  var output = Map<Text, Size>(), waiting = plan.items.reversed()
  while waiting.pop() is some(item) {
    expect not output.has(item.path)
    expect item.path == "" or output.has(parent_of(item.path))
    output[item.path] = item.node
    if not item.is_whole { continue }
    for entry in tree.nodes[item.node].entries() {
      waiting.push(Item { path: "{item.path}/{entry.name}", node: entry.node, is_whole: true })
    }
  }

  output
}

fn parent_of(path: Str) -> Text {
  if path.cut_last('/') is (parent, some(_)) { parent } else { "" }
}

// The source's shortest paths, up to a few hundred, each with the node that it reaches.
fn short_paths(tree: Tree) -> List<(List<Text>, Size)> {
  var paths: List<(List<Text>, Size)> = [([], 0)]
  for index in 0..200 {
    if index == paths.size { break }
    (names, node) = copy paths[index]
    for entry in tree.nodes[node].entries() { paths.push((names + [entry.name], entry.node)) }
  }

  paths
}

fn check_plan(tree: Tree, plan: Plan) {
  output = carry_out(tree, plan)
  targets = aliases.decode(aliases.encode(plan.table))
  for (names, node) in short_paths(tree) {
    expect output.get(aliases.resolve(targets, names)) == node
  }

  var bytes = u64(aliases.encode(plan.table).size), files: u64 = 1, folders: u64 = 0
  for _, node in output {
    match tree.nodes[node] {
      :file(size) => (bytes, files) = (bytes + size, files + 1)
      :folder(_) => folders += 1
    }
  }

  expect plan.size == Totals.new(bytes, files, folders)
}

test "every path keeps its file, and the predicted size is exact" (shape: Shape) {
  tree = shape.tree()
  plan = plan_for(tree)
  check_plan(tree, plan)
  expect plan.table.is_empty() == expansion.loops(tree).is_empty()
}

// Lowers the limit to one byte under each plan, until it's refused.
test "each tighter limit takes one more alias, and the smallest plan stores nothing large twice" (
  shape: Shape,
) {
  tree = shape.tree()
  var plan = plan_for(tree)
  loop {
    expect plan_for(tree, plan.bytes()) == plan
    tighter = plan_for(tree, plan.bytes() - 1) catch reason {
      expect reason == :over_limit(plan.size.bytes)
      break
    }

    check_plan(tree, tighter)
    expect tighter.bytes() < plan.bytes() and tighter.table.size == plan.table.size + 1
    plan = tighter
  }

  // No line of these tables is as long as 120 bytes.
  output = carry_out(tree, plan)
  for node, contents in tree.nodes {
    if contents is :file(bytes) and bytes >= 120 {
      expect output.values().count(n => n == node) == 1
    }
  }
}

test "a huge blowup is brought under the limit by its costliest repeats" {
  tree = doubling_chain(70, bytes: 1000)
  plan = plan_for(tree, 20_000)
  check_plan(tree, plan)
  expect plan.table.size == 67 and plan.size.files == Nat.from_u64(9)
}

test "a huge copy is planned without being made" {
  expect plan_for(doubling_chain(70, bytes: 1)).size.files.decimal() == "1180591620717411303425"
}

test "a file of the source is never replaced by the table" {
  tree = Tree { nodes: [:folder([Entry { name: "aliases.json", node: 1 }]), :file(1)] }
  expect plan_for(tree) fails Refusal.table_name_taken
}
