// Searches for the plan for `--fallbacks`, which may also alias matching folders and let folders
// fall back.
import big { Nat }
import ./audit
import ./draft { Cost, Draft }
import ./expansion
import ./fallback
import ./layout { lay_out }
import ./matching
import ./plan { Plan, Request }
import ./search
import ./totals { Totals }
import ./tree { Tree }

// What the search is for. With `has_release`, the limit is what the release's entry leaves.
pub data Goal { startup: [List<Text>], limit: Nat, has_release: Bool = false }

// The best plan that the search finds, which is over the limit if they all are. A null that a
// release's entry will replace is in its table, but wasn't counted against the limit.
pub fn searched_plan(tree: Tree, sizes: [Totals?], goal: Goal) -> Plan {
  proved require expansion.are_full_sizes(sizes, tree)
  claim if succeeds { result.is_faithful(tree, sizes, goal.startup) }

  kinds = matching.kinds_of(tree, sizes)
  best = best_draft(tree, sizes, kinds, goal)
  chosen = plan.with_size(tree, sizes, best.items(tree), best.table(tree))
  if not audit.passes(chosen, tree, goal.startup, best.evidence(kinds)) {
    panic("the plan differs from the source")
  }

  chosen
}

fn best_draft(tree: Tree, sizes: [Totals?], kinds: [Size], goal: Goal) -> Draft {
  Goal { startup, limit, .. } = goal
  merged = matching.merged(tree, kinds)
  smallest = aliases_only(merged, startup, Nat.zero())
  var best = search.improved(draft_of(tree, sizes, kinds, merged, smallest, goal), limit)

  // That can miss a short table of aliases alone. And merging moves some targets, so even the plain
  // plan can be better. The planner weighs that one too, but can only take it as it is. Here a
  // rival that's ahead is a new start for the search, which may then find a table that beats both.
  for is_merged in [true, false] {
    form = if is_merged { merged } else { tree }
    rival = aliases_only(form, startup, limit)
    if search.is_better(cost_of(rival), best.cost, limit) {
      best = search.improved(draft_of(tree, sizes, kinds, form, rival, goal), limit)
    }
  }

  best
}

// The plain plan of the tree, or of its merged form.
fn aliases_only(form: Tree, startup: [List<Text>], limit: Nat) -> Plan {
  plan.plain_plan(form, expansion.full_sizes(form), Request { limit, startup })
}

fn draft_of(
  tree: Tree,
  sizes: [Totals?],
  kinds: [Size],
  form: Tree,
  start: Plan,
  goal: Goal,
) -> Draft {
  require sizes.size == form.nodes.size
    and goal.startup.all(names => form.follow(names) is not none)

  layout = lay_out(form, sizes, goal.startup)
  var offers = fallback.permitted(tree, kinds, layout)
  if goal.has_release { fallback.waive_release_null(edit offers, tree, layout) }
  Draft.new(tree, sizes, layout, offers, start.table)
}

fn cost_of(plain: Plan) -> Cost {
  lines = plain.table.size
  Cost { file_bytes: plain.size.bytes, table_bytes: 0, lines, fallbacks: 0, aliases: lines }
}
