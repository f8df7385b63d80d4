// Makes the plan for a request with all its options.
import ./aliases { Alias }
import ./compact
import ./expansion
import ./plan { Plan, Refusal, Request }
import ./privacy { Audience }
import ./release
import ./totals { Totals }
import ./tree { Tree }

// All that a finished plan is judged by, with or without `--fallbacks`.
pub data Needs { request: Request, version: release.Name?, audiences: List<Audience> = [] }

spec fn keeps_rules(chosen: Plan, tree: Tree, sizes: [Totals?], needs: Needs) -> Bool {
  chosen.gives_same_files(tree)
    and chosen.gains_no_path(tree)
    and chosen.adds_up(tree, sizes)
    and chosen.writes_each_path_once(tree)
    and needs.request.allows(chosen.size.bytes.value())
    and (needs.version is none
      or chosen.table.first() == Alias { path: "version", target: needs.version })
    and every names in needs.request.startup { chosen.has_real(tree, names) }
}

pub fn make_plan(tree: Tree, sizes: [Totals?], needs: Needs, has_fallbacks: Bool) -> Plan {
  proved require expansion.are_full_sizes(sizes, tree)
  claim if succeeds { keeps_rules(result, tree, sizes, needs) }
  claim if succeeds and not has_fallbacks { result == attempt(tree, sizes, needs, false) }

  // A request that's met without `--fallbacks` is met with it, in no more lines.
  claim if (some(attempt(tree, sizes, needs, false)) catch _ { none }) is some(other) {
    succeeds and result.table.size <= other.table.size
  }

  if not has_fallbacks or needs.request.limit is none { return attempt(tree, sizes, needs, false) }

  // The search doesn't know all the needs, so the plain plan may still be the better one.
  plain = attempt(tree, sizes, needs, false) catch refusal {
    return attempt(tree, sizes, needs, true) catch Refusal.over_limit(smallest) {
      if refusal is Refusal(:over_limit(other)) and other.compare(smallest) < 0 { fail refusal }
      fail Refusal.over_limit(smallest)
    }
  }

  compacted = attempt(tree, sizes, needs, true) catch _ { return plain }
  if compacted.table.size <= plain.table.size { compacted } else { plain }
}

fn attempt(tree: Tree, sizes: [Totals?], needs: Needs, has_fallbacks: Bool) -> Plan {
  proved require expansion.are_full_sizes(sizes, tree)
  claim if succeeds { keeps_rules(result, tree, sizes, needs) }
  claim if succeeds and needs.version is none and not has_fallbacks {
    result == plan.make_plan(tree, sizes, needs.request)
  }

  chosen = if needs.version is some(name) {
    release.make_plan(tree, sizes, needs.request, name, has_fallbacks)
  } else if has_fallbacks {
    compact.make_plan(tree, sizes, needs.request)
  } else {
    plan.make_plan(tree, sizes, needs.request)
  }

  privacy.check(chosen, tree, needs.request.startup, needs.audiences)
  chosen
}
