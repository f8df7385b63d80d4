// Chooses which repeats to alias. No repeat lies inside another's copy, so their savings just add
// up, and taking the largest first needs the fewest aliases.
import big { Nat }

// `saving` is the bytes of the repeat's copy, less those of its line in the table.
pub data Candidate { place: Size, saving: Nat }

pub spec fn total_saving(candidates: [Candidate]) -> Int {
  candidates.sum(each => each.saving.value())
}

spec fn saving_at(candidates: [Candidate], places: Set<Size>) -> Int {
  candidates.sum(each => if places.has(each.place) { each.saving.value() } else { 0 })
}

spec fn count_at(candidates: [Candidate], places: Set<Size>) -> Int {
  candidates.count(each => places.has(each.place))
}

// Returns the fewest candidates that together save `excess` bytes, or all if they don't.
pub fn costliest(candidates: [Candidate], excess: Nat) -> List<Candidate> {
  claim every chosen in result { result.count_of(chosen) <= candidates.count_of(chosen) }
  claim total_saving(result) >= excess.value() or is_permutation(result, candidates)

  // No other set of places saves enough with fewer aliases.
  claim every places: Set<Size> {
    if saving_at(candidates, places) >= excess.value() {
      count_at(candidates, places) >= result.size
    }
  }

  var ranked = copy candidates
  ranked.sort_with((a, b) => a.saving.compare(b.saving) > 0)

  var saved = Nat.zero(), count = 0
  while count < ranked.size and saved.compare(excess) < 0 {
    invariant 0 <= count <= ranked.size and saved.value() == total_saving(ranked[..count])
    invariant count == 0 or total_saving(ranked[..count - 1]) < excess.value()

    saved = saved.add(ranked[count].saving)
    count += 1
  }

  prove every places: Set<Size> {
    saving_at(candidates, places) == saving_at(ranked, places)
      and count_at(candidates, places) == count_at(ranked, places)
  }

  prove every places: Set<Size> {
    if count_at(ranked, places) < count { saving_at(ranked, places) < excess.value() }
  } by {
    first_save_most(ranked, places, max(count - 1, 0))
  }

  ranked.truncate(count)
  ranked
}

// No `count` candidates save more than the first `count` do.
proof fn first_save_most(ranked: [Candidate], places: Set<Size>, count: Int) {
  require 0 <= count <= ranked.size
  require every j in 0..ranked.size {
    every i in 0..j { ranked[i].saving.value() >= ranked[j].saving.value() }
  }

  claim if count_at(ranked, places) <= count {
    saving_at(ranked, places) <= total_saving(ranked[..count])
  }

  decreases ranked.size

  if ranked.size > 0 {
    rest = ranked[..ranked.size - 1]
    if count < ranked.size { first_save_most(rest, places, count) }
    if count > 0 { first_save_most(rest, places, count - 1) }
  }
}
