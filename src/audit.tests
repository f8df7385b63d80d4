import ./fixtures { link, stored }
import ./totals { Totals }

// hi links to shared's a, has its own b, and has no c.
fn source() -> Tree {
  Tree {
    nodes: [
      :folder([stored("hi", 1), stored("shared", 2)]),
      :folder([link("a", 3), stored("b", 6)]),
      :folder([stored("a", 3), stored("b", 4), stored("c", 5)]),
      :file(1),
      :file(1),
      :file(1),
      :file(1),
    ],
  }
}

fn right_plan() -> Plan {
  nodes: List<(Str, Size)> = [
    ("", 0),
    ("hi", 1),
    ("hi/b", 6),
    ("shared", 2),
    ("shared/a", 3),
    ("shared/b", 4),
    ("shared/c", 5),
  ]
  Plan {
    items: nodes.map(((path, node)) => Item { path, node, is_whole: false }),
    table: [
      Alias { path: "hi/", target: "shared" },
      Alias { path: "hi/b", target: "hi/b" },
      Alias { path: "hi/c", target: none },
    ],
    size: Totals.new(),
  }
}

fn evidence_for(plan: Plan) -> Evidence {
  visited = Set.of(plan.items.map(item => item.path))
  Evidence { kinds: [0, 1, 2, 3, 4, 5, 6], visited, startup: Set() }
}

// The verdict is the same with and without evidence.
fn is_passed(plan: Plan) -> Bool {
  evidence = evidence_for(plan)
  verdict = passes(plan, source(), [], evidence)
  expect passes_lookups(plan, source(), evidence.kinds) == verdict
  verdict
}

test "a right plan passes, and fails without any one of its lines or items" {
  var plan = right_plan()
  expect is_passed(plan)

  index = each(0..10)
  if index < 3 { _ = plan.table.remove(index) } else { _ = plan.items.remove(index - 3) }
  expect not is_passed(plan)
}

test "a line can't give a path another file, or one that it didn't have" {
  var plan = right_plan()
  path = each("hi/a", "hi/c", "hi/d", "ta/a")
  plan.table.retain(line => line.path != path)
  plan.table.push(Alias { path, target: "shared/c" })
  expect not is_passed(plan)
}

test "a line may lead to nothing, but only from a path that did" {
  var plan = right_plan()
  (path, is_missing) = each(("ta", true), ("hi/c", true), ("hi/a", false), ("shared", false))
  plan.table.retain(line => line.path != path)
  plan.table.push(Alias { path, target: each("gone", "shared/gone", "hi/a") })
  expect is_passed(plan) == is_missing
}

test "a path inside a whole copy isn't taken for nothing" {
  var plan = Plan { ..right_plan(), table: [] }
  plan.items = [plan.items[0], Item { ..plan.items[1], is_whole: true }] + plan.items[3..]
  expect is_passed(plan)

  plan.table.push(Alias { path: "ta", target: "hi/b" })
  expect not is_passed(plan)
}

test "the evidence isn't taken on trust" {
  var plan = right_plan()
  _ = plan.table.remove(1)
  same_kind = Evidence { ..evidence_for(plan), kinds: [0, 1, 2, 3, 4, 5, 4] }
  expect not passes(plan, source(), [], same_kind)

  startup = Set<Text>.of(each(["hi"], ["hi", "hi/a", "hi/b"]).map(path => "{path}"))
  expect not passes(right_plan(), source(), [["hi"]], Evidence { ..evidence_for(plan), startup })
}
