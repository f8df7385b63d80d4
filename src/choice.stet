// Chooses which repeats to alias. No repeat lies inside another's copy, so their savings just add
// up, and taking the largest first needs the fewest aliases.
import big { Nat }

// `saving` is the bytes of the repeat's copy, less those of its line in the table.
pub data Candidate { place: Size, saving: Nat }

// Returns the fewest candidates that together save `excess` bytes, or all if they don't.
pub fn costliest(candidates: [Candidate], excess: Nat) -> List<Candidate> {
  var ranked = copy candidates
  ranked.sort_with((a, b) => a.saving.compare(b.saving) > 0)

  var saved = Nat.zero(), count = 0
  while count < ranked.size and saved.compare(excess) < 0 {
    saved = saved.add(ranked[count].saving)
    count += 1
  }

  ranked.truncate(count)
  ranked
}
