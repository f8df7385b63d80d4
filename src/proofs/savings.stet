// Why the savings that `costliest` is given are the real ones, so that its choice is the best.
part of plan

// The bytes of a place's line in the table.
spec fn line_at(layout: Layout, id: Int) -> Int {
  place = layout.places.get(id) else return 0
  home = (layout.homes.get(place.node) else none) else return 0
  target = layout.places.get(home) else return 0
  line_bytes(place.path, target.path)
}

// The bytes of the lines for the first `count` places.
spec fn lines_bytes(layout: Layout, is_aliased: [Bool], count: Int) -> Int {
  range_list(0, count)
    .sum(id => if is_aliased.get(id) is some(true) { line_at(layout, id) } else { 0 })
}

spec fn written_bytes(places: [Place], is_aliased: [Bool], tree: Tree, sizes: [Totals?]) -> Int {
  places.sum(place => if is_written(place, is_aliased) {
    place_bytes(place, tree, sizes)
  } else {
    0
  })
}

spec fn place_bytes(place: Place, tree: Tree, sizes: [Totals?]) -> Int {
  if not place.is_kept() { return full_bytes(sizes, place.node) }
  if tree.nodes.get(place.node) is some(:file(bytes)) { bytes } else { 0 }
}

spec fn full_bytes(sizes: [Totals?], node: Int) -> Int {
  (sizes.get(node) else none)?.bytes.value() else 0
}

// An alias at `branch` would leave this place out.
spec fn is_under(place: Place, branch: Int) -> Bool {
  not place.is_always_real() and place.branch == branch
}

spec fn bytes_under(places: [Place], sizes: [Totals?], branch: Int) -> Int {
  places.sum(place => if is_under(place, branch) { full_bytes(sizes, place.node) } else { 0 })
}

spec fn are_costs(costs: [Nat?], places: [Place], sizes: [Totals?]) -> Bool {
  every branch, cost in costs {
    (cost is none) == places.any(
      place => is_under(place, branch) and sizes.get(place.node) is not some(some(_))
    ) and (cost is not some(bytes) or bytes.value() == bytes_under(places, sizes, branch))
  }
}

// What an alias would save at a place that may be copied, which is negative if its line is longer.
spec fn saving(layout: Layout, costs: [Nat?], id: Int) -> Int {
  cost = (costs.get(id) else none) else return 0
  cost.value() - line_at(layout, id)
}

// They're all of the first `count` places that have a saving.
spec fn are_candidates(found: [Candidate], layout: Layout, costs: [Nat?], count: Int) -> Bool {
  (every each in found {
    each.place < count
      and each.saving.value() == saving(layout, costs, each.place)
      and each.saving.value() > 0
  })
    and found.all_distinct(each => each.place)
    and every picks: List<Bool> {
      saving_at(found, picks) == gain_at(layout, costs, picks, count)
        and count_at(found, picks) == gains_at(layout, costs, picks, count)
    }
}

spec fn gains(layout: Layout, costs: [Nat?], picks: [Bool], id: Int) -> Bool {
  picks.get(id) is some(true) and saving(layout, costs, id) > 0
}

spec fn gain_at(layout: Layout, costs: [Nat?], picks: [Bool], count: Int) -> Int {
  range_list(0, count)
    .sum(id => if gains(layout, costs, picks, id) { saving(layout, costs, id) } else { 0 })
}

spec fn gains_at(layout: Layout, costs: [Nat?], picks: [Bool], count: Int) -> Int {
  range_list(0, count).count(id => gains(layout, costs, picks, id))
}

spec fn adds_chosen(is_aliased: [Bool], before: [Bool], chosen: [Candidate]) -> Bool {
  is_aliased.size == before.size and every id, flag in is_aliased {
    flag == (before[id] or chosen.any(each => each.place == id))
  }
}

// What plain_plan knows once it has the costs.
spec fn is_costed(
  tree: Tree,
  sizes: [Totals?],
  layout: Layout,
  costs: [Nat?],
  is_endless: [Bool],
) -> Bool {
  expansion.are_full_sizes(sizes, tree)
    and is_finished(layout, tree, is_endless)
    and costs.size == is_endless.size
    and are_costs(costs, layout.places, sizes)
    and every id, flag in is_endless { flag == (costs[id] is none) }
}

spec fn includes(is_aliased: [Bool], least: [Bool]) -> Bool {
  is_aliased.size == least.size and every id, flag in least { is_aliased[id] or not flag }
}

// The choices are just those that alias every endless repeat.
proof fn endless_is_least(
  tree: Tree,
  sizes: [Totals?],
  layout: Layout,
  costs: [Nat?],
  is_endless: [Bool],
) {
  require is_costed(tree, sizes, layout, costs, is_endless)
  claim is_choice(is_endless, tree, layout)
  claim every other: List<Bool> {
    is_choice(other, tree, layout) == includes(other, is_endless)
  }

  claim every other: List<Bool> {
    if includes(other, is_endless) { is_endless.count(flag => flag) <= other.count(flag => flag) }
  }
}

// Aliasing one more place takes off exactly its saving.
proof fn one_more(
  tree: Tree,
  sizes: [Totals?],
  layout: Layout,
  costs: [Nat?],
  before: [Bool],
  id: Int,
) {
  require are_costs(costs, layout.places, sizes) and costs.size == before.size
  require 0 <= id < before.size and not before[id] and costs[id] is not none
  claim bytes_with(before.with_item_at(id, true), tree, sizes, layout)
    == bytes_with(before, tree, sizes, layout) - saving(layout, costs, id)

  after = before.with_item_at(id, true)
  prove every count in 0..=before.size {
    lines_bytes(layout, after, count)
      == lines_bytes(layout, before, count) + if id < count { line_at(layout, id) } else { 0 }
  }
}

// The other choice, made for the first `count` places only, saves no more than its gains there.
proof fn saves_at_most(
  tree: Tree,
  sizes: [Totals?],
  layout: Layout,
  costs: [Nat?],
  is_endless: [Bool],
  other: [Bool],
  count: Int,
) {
  require is_costed(tree, sizes, layout, costs, is_endless) and includes(other, is_endless)
  require 0 <= count <= other.size
  claim bytes_with(other[..count] + is_endless[count..], tree, sizes, layout)
    >= bytes_with(is_endless, tree, sizes, layout) - gain_at(layout, costs, other, count)
  decreases count

  if count == 0 { return }

  id = count - 1
  saves_at_most(tree, sizes, layout, costs, is_endless, other, id)
  before = other[..id] + is_endless[id..]
  if other[id] == is_endless[id] {
    prove other[..count] + is_endless[count..] == before
  } else {
    one_more(tree, sizes, layout, costs, before, id)
  }
}

// An endless repeat has no saving, so it isn't counted among the gains.
proof fn compare_places(
  layout: Layout,
  costs: [Nat?],
  is_endless: [Bool],
  other: [Bool],
  count: Int,
) {
  require includes(other, is_endless) and costs.size == other.size and 0 <= count <= other.size
  require every id, flag in is_endless { flag == (costs[id] is none) }
  claim other[..count].count(flag => flag)
    >= is_endless[..count].count(flag => flag) + gains_at(layout, costs, other, count)
  decreases count

  if count > 0 { compare_places(layout, costs, is_endless, other, count - 1) }
}

// Each chosen candidate adds one alias, and takes off its saving.
proof fn saves_exactly(
  tree: Tree,
  sizes: [Totals?],
  layout: Layout,
  costs: [Nat?],
  is_endless: [Bool],
  chosen: [Candidate],
  is_aliased: [Bool],
) {
  require is_costed(tree, sizes, layout, costs, is_endless)
    and adds_chosen(is_aliased, is_endless, chosen)
  require chosen.all_distinct(each => each.place)
  require every each in chosen {
    each.saving.value() == saving(layout, costs, each.place) and each.saving.value() > 0
  }

  claim bytes_with(is_aliased, tree, sizes, layout)
    == bytes_with(is_endless, tree, sizes, layout) - total_saving(chosen)
  claim is_aliased.count(flag => flag) == is_endless.count(flag => flag) + chosen.size
  decreases chosen.size

  last = chosen.last() else {
    prove is_aliased == is_endless
    return
  }

  before = is_aliased.with_item_at(last.place, false)
  saves_exactly(tree, sizes, layout, costs, is_endless, chosen[..chosen.size - 1], before)
  one_more(tree, sizes, layout, costs, before, last.place)
}

// Restates the sizes and the counts of all choices in the terms that `costliest` uses.
proof fn chosen_are_best(
  tree: Tree,
  sizes: [Totals?],
  layout: Layout,
  costs: [Nat?],
  is_endless: [Bool],
  found: [Candidate],
  chosen: [Candidate],
  is_aliased: [Bool],
) {
  require is_costed(tree, sizes, layout, costs, is_endless)
    and adds_chosen(is_aliased, is_endless, chosen)
  require are_candidates(found, layout, costs, costs.size)
  require every each in chosen { chosen.count_of(each) <= found.count_of(each) }
  claim includes(is_aliased, is_endless)
  claim bytes_with(is_aliased, tree, sizes, layout)
    == bytes_with(is_endless, tree, sizes, layout) - total_saving(chosen)
  claim is_aliased.count(flag => flag) == is_endless.count(flag => flag) + chosen.size
  claim if is_permutation(chosen, found) { total_saving(chosen) == total_saving(found) }
  claim every other: List<Bool> {
    if includes(other, is_endless) {
      bytes_with(other, tree, sizes, layout)
          >= bytes_with(is_endless, tree, sizes, layout) - saving_at(found, other)
        and saving_at(found, other) <= total_saving(found)
        and other.count(flag => flag) >= is_endless.count(flag => flag) + count_at(found, other)
    }
  } by {
    saves_at_most(tree, sizes, layout, costs, is_endless, other, other.size)
    compare_places(layout, costs, is_endless, other, other.size)
    prove other[..other.size] + is_endless[other.size..] == other
  }

  prove every each in chosen { found.has(each) }
  prove chosen.all_distinct(each => each.place)

  saves_exactly(tree, sizes, layout, costs, is_endless, chosen, is_aliased)
}
