// Makes the plan for a request with all its options.
import ./compact
import ./expansion
import ./plan { Plan, Refusal, Request }
import ./privacy { Audience }
import ./release
import ./totals { Totals }
import ./tree { Tree }

pub fn make_plan(
  tree: Tree,
  sizes: [Totals?],
  request: Request,
  version: release.Name?,
  audiences: [Audience],
  has_fallbacks: Bool,
) -> Plan {
  proved require expansion.are_full_sizes(sizes, tree)

  // A request that's met without `--fallbacks` is met with it, in no more lines.
  claim if (some(attempt(tree, sizes, request, version, audiences, false)) catch _ { none })
      is some(other) {
    succeeds and result.table.size <= other.table.size
  }

  if not has_fallbacks or request.limit is none {
    return attempt(tree, sizes, request, version, audiences, false)
  }

  // The search doesn't know all that a finished plan is judged by, so the plain one may still win.
  plain = attempt(tree, sizes, request, version, audiences, false) catch refusal {
    return attempt(
      tree, sizes, request, version, audiences, true,
    ) catch Refusal.over_limit(smallest) {
      if refusal is Refusal(:over_limit(other)) and other.compare(smallest) < 0 { fail refusal }
      fail Refusal.over_limit(smallest)
    }
  }

  compacted = attempt(tree, sizes, request, version, audiences, true) catch _ { return plain }
  if compacted.table.size <= plain.table.size { compacted } else { plain }
}

fn attempt(
  tree: Tree,
  sizes: [Totals?],
  request: Request,
  version: release.Name?,
  audiences: [Audience],
  has_fallbacks: Bool,
) -> Plan {
  proved require expansion.are_full_sizes(sizes, tree)

  chosen = if version is some(name) {
    release.make_plan(tree, sizes, request, name, has_fallbacks)
  } else if has_fallbacks {
    compact.make_plan(tree, sizes, request)
  } else {
    plan.make_plan(tree, sizes, request)
  }

  privacy.check(chosen, tree, request.startup, audiences)
  chosen
}
