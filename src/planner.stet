// Turns a request into a plan, or refuses it. This is where the options decide what's done. The
// plain plan comes from plan.stet and the searched one from compact.stet, and either may be over
// the limit. `attempt` finishes one: it adds any release's entry, and checks the size and the
// private folders.
import big { Nat }
import ./aliases { Alias }
import ./compact { Goal }
import ./expansion
import ./plan { Plan, Refusal, Request }
import ./privacy { Audience, ShutOut }
import ./release { Clash }
import ./totals { Totals }
import ./tree { Tree }

// All that a finished plan is judged by, with or without `--fallbacks`.
pub data Needs { request: Request, version: release.Name?, audiences: List<Audience> = [] }

// What's left of the limit for the lines that are chosen, and for the copies.
fn Needs.room(self, limit: Nat) -> Nat {
  if @version is some(name) { release.room_left(limit, name) } else { limit }
}

// How the lines are chosen.
type Method = plain | search(limit: Nat)

spec fn keeps_rules(chosen: Plan, tree: Tree, sizes: [Totals?], needs: Needs) -> Bool {
  chosen.is_faithful(tree, sizes, needs.request.startup)
    and needs.request.allows(chosen.size.bytes.value())
    and (needs.version is none
      or chosen.table.first() == Alias { path: "version", target: needs.version })
}

pub fn make_plan(tree: Tree, sizes: [Totals?], needs: Needs, has_fallbacks: Bool) -> Plan {
  proved require expansion.are_full_sizes(sizes, tree)
  claim if succeeds { keeps_rules(result, tree, sizes, needs) }
  claim if succeeds and not has_fallbacks { result == attempt(tree, sizes, needs, :plain) }

  // A request that's met without `--fallbacks` is met with it, in no more lines.
  claim if (some(attempt(tree, sizes, needs, :plain)) catch _ { none }) is some(other) {
    succeeds and result.table.size <= other.table.size
  }

  // All that `--fallbacks` adds is more ways to meet a limit.
  if has_fallbacks and needs.request.limit is some(limit) {
    // The search is never worse than the plain plan by its own measure, but it can't see what
    // finishing does. A release's entry may clash with either plan, or replace one of its lines,
    // and either may lead into a private folder. So the two are weighed again once they're
    // finished.
    plain = answer(tree, sizes, needs, :plain)
    searched = answer(tree, sizes, needs, :search(limit))
    return if plain.is_better_than(searched) { plain.into_plan() } else { searched.into_plan() }
  }

  attempt(tree, sizes, needs, :plain)
}

// Makes a plan by one method, and finishes it.
fn attempt(tree: Tree, sizes: [Totals?], needs: Needs, method: Method) -> Plan {
  proved require expansion.are_full_sizes(sizes, tree)
  claim if succeeds { keeps_rules(result, tree, sizes, needs) }

  // With neither option, the plain plan is used as it is, unless it's too large or shuts someone
  // out.
  claim if method is :plain and needs.version is none {
    match some(plan.plain_plan(tree, sizes, needs.request)) catch _ { none } {
      some(plain) => if needs.request.allows(plain.size.bytes.value()) {
        (succeeds and result == plain) or fails ShutOut
      } else {
        fails Refusal.over_limit(smallest) and smallest == plain.size.bytes
      }
      none => fails and not fails Refusal.over_limit(_)
    }
  }

  Needs { request, version, audiences } = needs
  var chosen = match method {
    :plain => {
      room = request.limit.map(limit => needs.room(limit))
      plan.plain_plan(tree, sizes, Request { ..request, limit: room })
    }
    :search(limit) => {
      goal = Goal {
        startup: request.startup,
        limit: needs.room(limit),
        has_release: version is not none,
      }

      compact.searched_plan(tree, sizes, goal)
    }
  }

  if version is some(name) { chosen = release.with_entry(chosen, tree, sizes, name) }
  if request.limit is some(limit) and chosen.size.bytes.compare(limit) > 0 {
    fail Refusal.over_limit(chosen.size.bytes)
  }

  privacy.check(chosen, tree, request.startup, audiences)
  chosen
}

// How an attempt ended, as a value that can be compared with another.
type Answer = met(Plan) | refused(Refusal) | clashes(Clash) | shuts_out(ShutOut)

fn answer(tree: Tree, sizes: [Totals?], needs: Needs, method: Method) -> Answer {
  proved require expansion.are_full_sizes(sizes, tree)

  Answer.met(attempt(tree, sizes, needs, method)) catch failure {
    match failure {
      Refusal(reason) => :refused(reason)
      Clash(reason) => :clashes(reason)
      ShutOut(reason) => :shuts_out(reason)
    }
  }
}

// A plan beats a refusal, a shorter table beats a longer one, and of two refusals for size the
// smaller wins.
fn Answer.is_better_than(self, other: Answer) -> Bool {
  match (self, other) {
    (:met(mine), :met(theirs)) => mine.table.size < theirs.table.size
    (:met(_), _) => true
    (:refused(:over_limit(mine)), :refused(:over_limit(theirs))) => mine.compare(theirs) < 0
    else => false
  }
}

fn Answer.into_plan(take self) -> Plan {
  match take self {
    :met(chosen) => chosen
    :refused(reason) => fail reason
    :clashes(reason) => fail reason
    :shuts_out(reason) => fail reason
  }
}
