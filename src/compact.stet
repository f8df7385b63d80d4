// Makes the plan for `--fallbacks`, which may also alias matching folders and let folders fall
// back.
import big { Nat }
import ./audit
import ./draft { Cost, Draft }
import ./expansion
import ./fallback
import ./layout { lay_out }
import ./matching
import ./plan { Plan, Refusal, Request }
import ./search
import ./totals { Totals }
import ./tree { Tree }

// What the search is for. With `has_release`, the limit is what the release's entry leaves.
pub data Goal { startup: [List<Text>], limit: Nat, has_release: Bool = false }

pub fn make_plan(tree: Tree, sizes: [Totals?], request: Request) -> Plan {
  proved require expansion.are_full_sizes(sizes, tree)
  claim if succeeds { result.gives_same_files(tree) and result.gains_no_path(tree) }
  claim if succeeds {
    result.adds_up(tree, sizes) and result.writes_each_path_once(tree)
  }

  claim if succeeds {
    every names in request.startup { result.has_real(tree, names) }
  }

  claim if succeeds { request.allows(result.size.bytes.value()) }

  limit = request.limit else return plan.make_plan(tree, sizes, request)
  chosen = closest_plan(tree, sizes, Goal { startup: request.startup, limit })
  if chosen.size.bytes.compare(limit) > 0 { fail Refusal.over_limit(chosen.size.bytes) }
  chosen
}

// The best plan that the search finds, which is over the limit if they all are. A null that a
// release's entry will replace is in its table, but wasn't counted against the limit.
pub fn closest_plan(tree: Tree, sizes: [Totals?], goal: Goal) -> Plan {
  proved require expansion.are_full_sizes(sizes, tree)
  claim if succeeds { result.gives_same_files(tree) and result.gains_no_path(tree) }
  claim if succeeds {
    result.adds_up(tree, sizes) and result.writes_each_path_once(tree)
  }

  claim if succeeds {
    every names in goal.startup { result.has_real(tree, names) }
  }

  kinds = matching.kinds_of(tree, sizes)
  best = best_draft(tree, sizes, kinds, goal)
  chosen = plan.with_size(tree, sizes, best.items(tree), best.table(tree))
  if not audit.passes(chosen, tree, goal.startup, best.evidence(kinds)) {
    panic("the plan differs from the source")
  }

  chosen
}

fn best_draft(tree: Tree, sizes: [Totals?], kinds: [Size], goal: Goal) -> Draft {
  Goal { startup, limit, .. } = goal
  merged = matching.merged(tree, kinds)
  smallest = plain_plan(merged, startup, Nat.zero())
  var best = search.improved(draft_of(tree, sizes, kinds, merged, smallest, goal), limit)

  // That can miss a short table of aliases alone. And merging moves some targets, so even the plan
  // without the option can be better. Each is improved in turn, if it's ahead.
  for is_merged in [true, false] {
    form = if is_merged { merged } else { tree }
    rival = plain_plan(form, startup, limit)
    if search.is_better(cost_of(rival), best.cost, limit) {
      best = search.improved(draft_of(tree, sizes, kinds, form, rival, goal), limit)
    }
  }

  best
}

fn plain_plan(form: Tree, startup: [List<Text>], limit: Nat) -> Plan {
  plan.closest_plan(form, expansion.full_sizes(form), Request { limit, startup })
}

fn draft_of(
  tree: Tree,
  sizes: [Totals?],
  kinds: [Size],
  form: Tree,
  start: Plan,
  goal: Goal,
) -> Draft {
  require sizes.size == form.nodes.size
    and goal.startup.all(names => form.follow(names) is not none)

  layout = lay_out(form, sizes, goal.startup)
  var offers = fallback.permitted(tree, kinds, layout)
  if goal.has_release { fallback.waive_release_null(edit offers, tree, layout) }
  Draft.new(tree, sizes, layout, offers, start.table)
}

fn cost_of(plain: Plan) -> Cost {
  lines = plain.table.size
  Cost { file_bytes: plain.size.bytes, table_bytes: 0, lines, fallbacks: 0, aliases: lines }
}
