import random
import ./cases { Case }
import ./fixtures { TreeOfLookalikes, doubling_chain, link, stored }
import ./outcome { carry_out, is_within, needed_at_startup, pick_startup, short_paths }
import ./report
import ./tree { Entry, parse_path }

fn losses(plan: Plan, tree: Tree, startup: [List<Text>], audience: Audience) -> Map<Text, Text> {
  check(plan, tree, startup, [audience]) catch e { return e.folders }
  Map()
}

test "a plan is refused just if a lookup of an open file ends in a private folder" (seed: u64) {
  var rng = random.new(seed)
  tree = TreeOfLookalikes.drawn(edit rng).tree()
  startup = pick_startup(tree, rng.bytes(Size(rng.below(4))))
  (case, limit) = (Case { tree, startup }, u64(rng.below(6000)))
  chosen = if each(false, true) {
    case.unfinished_searched(limit)
  } else {
    case.unfinished_plain(limit)
  }

  is_open = List.filled_by(tree.nodes.size, node => node == top or rng.below(4) > 0)
  output = carry_out(tree, chosen)
  targets = aliases.decode(aliases.encode(chosen.table))
  direct = needed_at_startup(tree, startup)
  paths = short_paths(tree)
  var closed_on_way = Set<Text>()
  for (names, node) in paths {
    if tree.nodes[node] is :folder(_) or direct.has(names.join("/")) { continue }
    is_open_as_copy = every depth in 1..=names.size {
      tree.follow(names[..depth]) is some(part) and is_open[part]
    }

    real = aliases.resolve(targets, names) else panic("a path is lost")
    for path, written in output {
      if is_open_as_copy and is_within(real, path) and not is_open[written] {
        closed_on_way.add(path)
      }
    }
  }

  found = losses(chosen, tree, startup, Audience { is_open })
  expect closed_on_way.is_empty() or not found.is_empty()

  // Only a small expansion has had all of its paths tried.
  if paths.size > 200 { return }
  for aliased, folder in found {
    expect closed_on_way.has(folder)
    expect aliases.resolve(targets, parse_path(aliased)) != aliased
  }
}

test "a startup path isn't taken by its folder's alias, but the same file by another path is" {
  // The private folder a matches b, and c links to b.
  names: List<Entry> = [stored("a", 1), stored("b", 2), link("c", 2)]
  inner: List<Entry> = [stored("x", 3)]
  tree = Tree { nodes: [:folder(names), :folder(inner), :folder(inner), :file(1000)] }
  audience = Audience { is_open: [true, false, true, true] }
  (needed, other) = each(("b", "c"), ("c", "b"))
  startup: List<List<Text>> = [["a", "x"], [needed, "x"]]
  whole = Case { tree, startup }.plan()
  aliased = Plan { ..whole, table: ["b", "c"].map(path => aliases.Alias { path, target: "a" }) }
  expect losses(aliased, tree, startup, audience).keys() == [other]
}

test "a huge copy is checked without being walked" {
  tree = doubling_chain(70, bytes: 0)
  chosen = Case { tree }.plan()
  is_open = List.filled_by(tree.nodes.size, node => node != 69)
  expect losses(chosen, tree, [], Audience { is_open }).is_empty()
}

test "the error names only the first few paths" {
  folders = Map<Text, Text>.of(List.filled_by(1000, number => number), n => ("hi/{n}", "draft"))
  message = report.shut_out(ShutOut { folders })
  expect message.count("private folder draft") == 5 and message.ends_with("; and there are more")
}
