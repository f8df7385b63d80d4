import random { Rng }
import ./cases { Case }
import ./fixtures { TreeOfLookalikes, link }
import ./outcome { bytes_of, pick_startup }
import ./tree { Entry }

// For `Case.search_alone`, since `attempt` is private.
pub fn search_alone(tree: Tree, sizes: [Totals?], needs: Needs) -> Plan {
  attempt(tree, sizes, needs, :search(needs.request.limit else panic("a search has a limit")))
}

type Verdict = met(Plan) | over_limit(smallest: u64) | refused

fn Case.verdict(self, limit: u64?, has_fallbacks: Bool) -> Verdict {
  Verdict.met(@plan(limit, has_fallbacks)) catch failure {
    Refusal(:over_limit(smallest)) = failure else return :refused
    :over_limit(smallest.to_u64() else panic("the tests' plans are small"))
  }
}

// Draws a crowded tree. Its top may have the release's name, as a link or not, and a link `version`
// that leads to the same thing.
fn Case.drawn(edit rng: Rng) -> Case {
  var nodes = copy TreeOfLookalikes.drawn(edit rng).tree().nodes
  var names = copy nodes[0].entries()
  named = if rng.below(2) == 0 {
    copy names[rng.below(names.size)]
  } else {
    names.push(link("4.2.0", Size(rng.below(nodes.size))))
    copy names[names.size - 1]
  }

  if rng.below(2) == 0 {
    names.push(Entry { ..named, name: "version", is_link: true })
  }

  nodes[0] = :folder(names.sorted_by(entry => entry.name[..]))
  tree = Tree { nodes }
  startup = pick_startup(tree, rng.bytes(Size(rng.below(3))))
  Case { tree, startup, version: if rng.below(5) > 0 { release.Name.of(named.name) } else { none } }
}

test "fallbacks make no answer worse, whatever the other options" (seed: u64) {
  var rng = random.new(seed)
  case = Case.drawn(edit rng)
  expect case.verdict(none, true) == case.verdict(none, false)

  // Each limit is just what the last plan took, or one byte less.
  var limit: u64 = 1 << 40
  for _ in 0..8 {
    match case.verdict(limit, false) {
      :met(plain) => {
        :met(chosen) = case.verdict(limit, true) else panic("{limit} is only met without fallbacks")
        expect chosen.table.size <= plain.table.size and bytes_of(chosen) <= limit
        limit = bytes_of(plain) - u64(limit == bytes_of(plain))
      }
      :over_limit(_) => break
      :refused => limit = u64(rng.below(4000))
    }
  }

  if case.verdict(0, true) is :over_limit(smallest) {
    expect case.verdict(smallest, true) is :met(_)
    expect case.verdict(smallest - 1, true) is not :met(_)
    expect case.verdict(0, false) is not :over_limit(plain) or smallest <= plain
  }
}
