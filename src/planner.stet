// Makes the plan for a request with all its options.
import ./compact
import ./expansion
import ./plan { Plan, Request }
import ./release
import ./totals { Totals }
import ./tree { Tree }

pub fn make_plan(
  tree: Tree,
  sizes: [Totals?],
  request: Request,
  version: release.Name?,
  has_fallbacks: Bool,
) -> Plan {
  proved require expansion.are_full_sizes(sizes, tree)

  // A request that's met without `--fallbacks` is met with it, in no more lines.
  claim if (some(attempt(tree, sizes, request, version, false)) catch _ { none }) is some(plain) {
    succeeds and result.table.size <= plain.table.size
  }

  attempt(tree, sizes, request, version, has_fallbacks)
}

fn attempt(
  tree: Tree,
  sizes: [Totals?],
  request: Request,
  version: release.Name?,
  has_fallbacks: Bool,
) -> Plan {
  proved require expansion.are_full_sizes(sizes, tree)

  if version is some(name) {
    release.make_plan(tree, sizes, request, name, has_fallbacks)
  } else if has_fallbacks {
    compact.make_plan(tree, sizes, request)
  } else {
    plan.make_plan(tree, sizes, request)
  }
}
