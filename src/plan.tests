import ./cases { Case }
import ./fixtures { TreeWithAnyLinks, doubling_chain, link, stored }
import ./outcome {
  bytes_of, carry_out, check_plain_plan, needed_at_startup, pick_startup, short_paths,
}
import ./tree { Entry, Node }

test "every path keeps its file, and the predicted size is exact" (recipe: TreeWithAnyLinks) {
  tree = recipe.tree()
  plan = Case { tree }.plan()
  check_plain_plan(tree, plan)
  expect plan.table.is_empty() == expansion.loops(tree).is_empty()
}

// Lowers the limit to one byte under each plan, until it's refused.
test "the rules hold at every limit, and each tighter one takes one more alias" (
  recipe: TreeWithAnyLinks,
  picks: List<u8>,
) {
  tree = recipe.tree()
  startup = pick_startup(tree, picks)
  needed = needed_at_startup(tree, startup)
  var plan = Case { tree, startup }.plan()
  loop {
    check_plain_plan(tree, plan, startup)
    expect Case { tree, startup: startup.reversed() }.plan(bytes_of(plan)) == plan
    tighter = Case { tree, startup }.plan(bytes_of(plan) - 1) catch Refusal(reason) {
      expect reason == :over_limit(plan.size.bytes)
      break
    }

    expect bytes_of(tighter) < bytes_of(plan) and tighter.table.size == plan.table.size + 1
    plan = tighter
  }

  // In the smallest plan, only startup makes a file be stored twice, if it's larger than any alias.
  written = carry_out(tree, plan).values()
  longest_line = 2 * written.size * "n00/".size + 8
  for node, contents in tree.nodes {
    if contents is :file(bytes) and bytes > longest_line {
      expect written.count(n => n == node) == max(1, needed.values().count(n => n == node))
    }
  }
}

const picture_bytes: u64 = 10_000
const copies: List<Str> = ["bn", "en", "hi", "pictures"]

// The top has each of `copies` as a name for node 1. Each number adds a name below that, to an
// earlier node. What's left with nothing in it is a file, which is larger than any table.
fn shared_folder(parents: [u8]) -> Tree {
  names = copies.map(name => Entry { name, node: 1, is_link: name != "pictures" })
  var children: List<List<Entry>> = [names, []]
  for parent in parents.first_items(7) {
    node = children.size
    children[1 + Int(parent) % (node - 1)].push(Entry { name: "n{node}", node })
    children.push([])
  }

  Tree {
    nodes: children.map(entries => if entries.is_empty() {
      Node.file(picture_bytes)
    } else {
      :folder(entries)
    }),
  }
}

fn is_all_needed(tree: Tree, needed: Map<Text, Size>, path: Str, node: Size) -> Bool {
  :folder(entries) = tree.nodes[node] else return needed.has(path)
  entries.all(entry => is_all_needed(tree, needed, "{path}/{entry.name}", entry.node))
}

// The fewest aliases that store a node no more often than startup needs, by trying each copy as
// the target. `below` is its path within a copy, and lookups reach it in the copies `reached`.
fn fewest_aliases(
  tree: Tree,
  needed: Map<Text, Size>,
  reached: [Str],
  below: Str,
  node: Size,
) -> Int {
  lacking = reached.filter(name => not is_all_needed(tree, needed, "{name}{below}", node))
  targets = copies.filter(name => {
    tree.nodes[node] is :folder(_) or needed.has("{name}{below}") or not needed.values().has(node)
  })

  counts = targets.map(target => {
    var count = lacking.count(name => name != target)
    for entry in tree.nodes[node].entries() {
      count += fewest_aliases(tree, needed, [target], "{below}/{entry.name}", entry.node)
    }

    count
  })

  counts.min() else panic("some copy can be the target")
}

test "no other targets give a shared folder a shorter table, whatever startup needs of it" (
  parents: List<u8>,
  picks: List<u8>,
) {
  tree = shared_folder(parents)
  paths = short_paths(tree)[1..].map(((names, _)) => names)
  startup = picks.first_items(12).map(pick => paths[paths.size - 1 - Int(pick) % paths.size])
  needed = needed_at_startup(tree, startup)

  // This leaves room for the table, but not for one more file.
  var limit = picture_bytes - 1
  for node, contents in tree.nodes {
    if contents is :file(bytes) {
      limit += bytes * u64(max(1, needed.values().count(n => n == node)))
    }
  }

  plan = Case { tree, startup }.plan(limit)
  check_plain_plan(tree, plan, startup)
  expect plan.table.size == fewest_aliases(tree, needed, copies, "", 1)
}

test "a startup folder's files aren't stored again in the folder's home" {
  tree = Tree {
    nodes: [
      :folder([stored("hi", 1), link("ta", 1)]),
      :folder([stored("logo", 2), stored("sale", 3)]),
      :file(10),
      :file(1000),
    ],
  }

  startup: List<List<Text>> = [["hi", "logo"], ["ta"]]
  plan = Case { tree, startup }.plan(1100)
  check_plain_plan(tree, plan, startup)
  expect plan.table == [Alias { path: "hi", target: "ta" }]
}

test "a startup path may go around a loop" {
  up = link("up", 0)
  tree = Tree { nodes: [:folder([stored("logo", 1), up]), :file(100)] }
  startup: List<List<Text>> = [["up", "up", "logo"]]
  plan = Case { tree, startup }.plan(150)
  check_plain_plan(tree, plan, startup)
  expect plan.items.map(item => item.path) == ["", "up", "up/up", "up/up/logo"]
  expect plan.table
    == [Alias { path: "logo", target: "up/up/logo" }, Alias { path: "up", target: "" }]
}

test "a huge blowup is brought under the limit by its costliest repeats" {
  tree = doubling_chain(70, bytes: 1000)
  plan = Case { tree }.plan(20_000)
  check_plain_plan(tree, plan)
  expect plan.table.size == 67 and plan.size.files == Nat.from_u64(9)
}

test "a huge copy is planned without being made" {
  plan = Case { tree: doubling_chain(70, bytes: 1) }.plan()
  expect plan.size.files.decimal() == "1180591620717411303425"
}

test "a file of the source is never replaced by the table" {
  tree = Tree { nodes: [:folder([stored("aliases.json", 1)]), :file(1)] }
  expect Case { tree }.plan() fails Refusal.table_name_taken
}
