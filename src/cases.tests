// A tree with a request's options, and the ways in which a test can ask for its plan.
import big { Nat }
import ./compact
import ./expansion
import ./plan { Plan, Request }
import ./planner { Needs }
import ./release
import ./tree { Tree }

pub data Case { tree: Tree, startup: List<List<Text>> = [], version: release.Name? = none }

fn Case.needs(self, limit: u64?) -> Needs {
  Needs {
    request: Request { limit: limit.map(Nat.from_u64), startup: @startup },
    version: @version,
  }
}

// What the program answers.
pub fn Case.plan(self, limit: u64? = none, has_fallbacks: Bool = false) -> Plan {
  planner.make_plan(@tree, expansion.full_sizes(@tree), @needs(limit), has_fallbacks)
}

// The same with `--fallbacks`, but the plain plan can't stand in for a poor one.
pub fn Case.search_alone(self, limit: u64) -> Plan {
  planner.search_alone(@tree, expansion.full_sizes(@tree), @needs(limit))
}

// These two give a plan before the planner finishes it. It has no release's entry, and may be over
// the limit.
pub fn Case.unfinished_plain(self, limit: u64?) -> Plan {
  plan.plain_plan(@tree, expansion.full_sizes(@tree), @needs(limit).request)
}

pub fn Case.unfinished_searched(self, limit: u64) -> Plan {
  goal = compact.Goal { startup: @startup, limit: Nat.from_u64(limit) }
  compact.searched_plan(@tree, expansion.full_sizes(@tree), goal)
}
