// Turns a request into a plan, or refuses it. This is where the options decide what's done. The
// plain plan comes from plan.stet and the searched one from compact.stet, and either may be over
// the limit. `attempt` finishes one: it adds any release's entry, and checks the size and the
// private folders.
import big { Nat }
import ./aliases { Alias }
import ./compact { Goal }
import ./expansion
import ./plan { Plan, Refusal, Request }
import ./privacy { Audience, ShutOut }
import ./release
import ./totals { Totals }
import ./tree { Tree }

// All that a finished plan is judged by, with or without `--fallbacks`.
pub data Needs { request: Request, version: release.Name?, audiences: List<Audience> = [] }

// What's left of the limit for the lines that are chosen, and for the copies.
fn Needs.room(self, limit: Nat) -> Nat {
  if @version is some(name) { release.room_left(limit, name) } else { limit }
}

spec fn keeps_rules(chosen: Plan, tree: Tree, sizes: [Totals?], needs: Needs) -> Bool {
  chosen.is_faithful(tree, sizes, needs.request.startup)
    and needs.request.allows(chosen.size.bytes.value())
    and (needs.version is none
      or chosen.table.first() == Alias { path: "version", target: needs.version })
}

pub fn make_plan(tree: Tree, sizes: [Totals?], needs: Needs, has_fallbacks: Bool) -> Plan {
  proved require expansion.are_full_sizes(sizes, tree)
  claim if succeeds { keeps_rules(result, tree, sizes, needs) }
  claim if succeeds and not has_fallbacks { result == attempt(tree, sizes, needs, :plain) }

  // A request that's met without `--fallbacks` is met with it, in no more lines.
  claim if (some(attempt(tree, sizes, needs, :plain)) catch _ { none }) is some(other) {
    succeeds and result.table.size <= other.table.size
  }

  // All that `--fallbacks` adds is more ways to meet a limit.
  (true, some(limit)) =
    (has_fallbacks, needs.request.limit) else return attempt(tree, sizes, needs, :plain)

  // The search doesn't know all the needs, so the plain plan may still be the better one.
  plain = attempt(tree, sizes, needs, :plain) catch refusal {
    return attempt(tree, sizes, needs, :search(limit)) catch Refusal.over_limit(smallest) {
      if refusal is Refusal(:over_limit(other)) and other.compare(smallest) < 0 { fail refusal }
      fail Refusal.over_limit(smallest)
    }
  }

  compacted = attempt(tree, sizes, needs, :search(limit)) catch _ { return plain }
  if compacted.table.size <= plain.table.size { compacted } else { plain }
}

type Method = plain | search(limit: Nat)

fn attempt(tree: Tree, sizes: [Totals?], needs: Needs, method: Method) -> Plan {
  proved require expansion.are_full_sizes(sizes, tree)
  claim if succeeds { keeps_rules(result, tree, sizes, needs) }

  // With neither option, the plain plan is used as it is, unless it's too large or shuts someone
  // out.
  claim if method is :plain and needs.version is none {
    match some(plan.plain_plan(tree, sizes, needs.request)) catch _ { none } {
      some(plain) => if needs.request.allows(plain.size.bytes.value()) {
        (succeeds and result == plain) or fails ShutOut
      } else {
        fails Refusal.over_limit(smallest) and smallest == plain.size.bytes
      }
      none => fails and not fails Refusal.over_limit(_)
    }
  }

  Needs { request, version, audiences } = needs
  var chosen = match method {
    :plain => plan.plain_plan(tree, sizes, Request {
      ..request,
      limit: request.limit.map(limit => needs.room(limit)),
    })
    :search(limit) => {
      goal = Goal {
        startup: request.startup,
        limit: needs.room(limit),
        has_release: version is not none,
      }

      compact.searched_plan(tree, sizes, goal)
    }
  }

  if version is some(name) { chosen = release.with_entry(chosen, tree, sizes, name) }
  if request.limit is some(limit) and chosen.size.bytes.compare(limit) > 0 {
    fail Refusal.over_limit(chosen.size.bytes)
  }

  privacy.check(chosen, tree, request.startup, audiences)
  chosen
}
