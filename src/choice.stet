// Chooses which repeats to alias. No repeat lies inside another's copy, so their savings just add
// up, and taking the largest first needs the fewest aliases.
import big { Nat }

// `saving` is the bytes of the repeat's copy, less those of its line in the table.
pub data Candidate { place: Size, saving: Nat }

pub spec fn total_saving(candidates: [Candidate]) -> Int {
  candidates.sum(each => each.saving.value())
}

// `picks` says of each place whether it's aliased.
pub spec fn saving_at(candidates: [Candidate], picks: [Bool]) -> Int {
  candidates.sum(each => if picks.get(each.place) is some(true) { each.saving.value() } else { 0 })
}

pub spec fn count_at(candidates: [Candidate], picks: [Bool]) -> Int {
  candidates.count(each => picks.get(each.place) is some(true))
}

// Returns the fewest candidates that together save `excess` bytes, or all if they don't.
pub fn costliest(candidates: [Candidate], excess: Nat) -> List<Candidate> {
  claim every chosen in result { result.count_of(chosen) <= candidates.count_of(chosen) }
  claim total_saving(result) >= excess.value() or is_permutation(result, candidates)

  // No other set of places saves enough with fewer aliases.
  claim every picks: List<Bool> {
    if saving_at(candidates, picks) >= excess.value() { count_at(candidates, picks) >= result.size }
  }

  var ranked = copy candidates
  ranked.sort_with((a, b) => a.saving.compare(b.saving) > 0)

  var saved = Nat.zero(), count = 0
  while count < ranked.size and saved.compare(excess) < 0 {
    invariant 0 <= count <= ranked.size and saved.value() == total_saving(ranked[..count])
    invariant count == 0 or total_saving(ranked[..count - 1]) < excess.value()

    saved = saved.add(ranked[count].saving)
    count += 1
  }

  prove every picks: List<Bool> {
    saving_at(candidates, picks) == saving_at(ranked, picks)
      and count_at(candidates, picks) == count_at(ranked, picks)
  }

  prove every picks: List<Bool> {
    if count_at(ranked, picks) < count { saving_at(ranked, picks) < excess.value() }
  } by {
    first_save_most(ranked, picks, max(count - 1, 0))
  }

  ranked.truncate(count)
  ranked
}

// No `count` candidates save more than the first `count` do.
proof fn first_save_most(ranked: [Candidate], picks: [Bool], count: Int) {
  require 0 <= count <= ranked.size
  require every j in 0..ranked.size {
    every i in 0..j { ranked[i].saving.value() >= ranked[j].saving.value() }
  }

  claim if count_at(ranked, picks) <= count {
    saving_at(ranked, picks) <= total_saving(ranked[..count])
  }

  decreases ranked.size

  if ranked.size > 0 {
    rest = ranked[..ranked.size - 1]
    if count < ranked.size { first_save_most(rest, picks, count) }
    if count > 0 { first_save_most(rest, picks, count - 1) }
  }
}
