// Chooses aliases and fallbacks, by changing a draft for as long as any one trial improves it.
//
// While a draft is over the limit, nothing here depends on what the limit is. So every limit that's
// refused ends at the same draft, and every limit that this draft meets succeeds.
import big { Nat }
import ./draft { Cost, Draft }

// Meeting the limit comes first, or else getting closer to it.
pub fn is_better(one: Cost, other: Cost, limit: Nat) -> Bool {
  order = excess(one.bytes(), limit).compare(excess(other.bytes(), limit))
  if order != 0 { return order < 0 }
  (one.lines, one.fallbacks, one.aliases) < (other.lines, other.fallbacks, other.aliases)
}

fn excess(bytes: Nat, limit: Nat) -> Nat { bytes.checked_sub(limit) else Nat.zero() }

// It ends because each trial that's kept makes the draft better.
pub fn improved(take draft: Draft, limit: Nat) -> Draft {
  offers = best_offers_first(draft)
  loop {
    start = copy draft.cost
    draft.forget_unused()
    for folder in offers {
      if draft.falls_back[folder] or not draft.may_switch_fallback(folder) { continue }
      keep_if_better(edit draft, limit, :add_fallback(folder))
    }

    draft.forget_unused()
    for trial in cheapest_removals_first(edit draft) { keep_if_better(edit draft, limit, trial) }

    if draft.cost == start { return draft }
  }
}

// What the search tries as a whole, and then keeps or undoes. It may take many changes to the
// draft.
type Trial = add_fallback(Size) | remove_fallback(Size) | remove_alias(Size)

fn keep_if_better(edit draft: Draft, limit: Nat, trial: Trial) {
  before = draft.checkpoint()
  make(edit draft, trial)
  if trial is :remove_fallback(folder) {
    make_up_with_aliases(edit draft, folder, before.cost, limit)
  }

  if not is_better(draft.cost, before.cost, limit) { draft.go_back(before) }
}

// An earlier trial may have ruled this one out, and then it does nothing.
fn make(edit draft: Draft, trial: Trial) {
  match trial {
    :add_fallback(folder) => {
      // allow(slow-guard): the check only goes up through the folders above this one.
      draft.switch_fallback(folder)

      // A name that differs has a line either way, so it gets the one that makes the output
      // smaller.
      for id in copy draft.children(folder) {
        if not draft.may_switch_alias(id) { continue }
        before = draft.checkpoint()
        draft.switch_alias(id)
        if draft.cost.bytes().compare(before.cost.bytes()) >= 0 { draft.go_back(before) }
      }
    }
    :remove_fallback(folder) => if draft.may_switch_fallback(folder) {
      draft.switch_fallback(folder)
    }
    :remove_alias(id) => if draft.may_switch_alias(id) { draft.switch_alias(id) }
  }
}

// A few aliases may save all that the limit needed of a fallback, in no more lines.
fn make_up_with_aliases(edit draft: Draft, folder: Size, before: Cost, limit: Nat) {
  var savings = List<(Size, Nat)>()
  for id in copy draft.children(folder) {
    if draft.is_aliased[id] or not draft.may_switch_alias(id) { continue }
    checkpoint = draft.checkpoint()
    draft.switch_alias(id)
    savings.push((id, excess(checkpoint.cost.bytes(), draft.cost.bytes())))
    draft.go_back(checkpoint)
  }

  savings.sort_with((a, b) => a.1.compare(b.1) > 0)
  for (id, _) in savings {
    if draft.cost.lines >= before.lines or is_better(draft.cost, before, limit) { break }
    if draft.may_switch_alias(id) { draft.switch_alias(id) }
  }
}

// One fallback can rule out others. So the first to be tried are all those on the folder that
// stands to save the most lines.
fn best_offers_first(draft: Draft) -> List<Size> {
  var offers = List<(Size, Size)>(), lines_saved = Map<Size, Int>()
  for folder, permitted in draft.permitted {
    offer = permitted else continue
    var saved = -offer.lines
    for index, id in draft.children(folder) {
      is_home = draft.is_home(id)
      if offer.is_same[index] and not is_home { saved += 1 }
      if is_home and not offer.is_same[index] { saved -= 1 }
    }

    lines_saved.get_or_insert(offer.target, 0) += max(saved, 0)
    offers.push((folder, offer.target))
  }

  offers.sorted_by(((_, target)) => -lines_saved[target]).map(((folder, _)) => folder)
}

// The spare room goes first to what frees a line for the fewest bytes, and last to what frees none.
fn cheapest_removals_first(edit draft: Draft) -> List<Trial> {
  var priced = List<(Trial, Nat)>(), freeing_none = List<Trial>()
  for id in 0..draft.is_aliased.size {
    trial: Trial = if draft.falls_back[id] {
      :remove_fallback(id)
    } else if draft.is_aliased[id] and draft.may_switch_alias(id) {
      :remove_alias(id)
    } else {
      continue
    }

    before = draft.checkpoint()
    make(edit draft, trial)
    lines = u64.of(before.cost.lines - draft.cost.lines) else 0
    match excess(draft.cost.bytes(), before.cost.bytes()).div_rem(Nat.from_u64(lines)) {
      some(each) => priced.push((trial, each.quotient))
      none => freeing_none.push(trial)
    }

    draft.go_back(before)
  }

  priced.sort_with((a, b) => a.1.compare(b.1) < 0)
  priced.map(((trial, _)) => trial) + freeing_none
}
