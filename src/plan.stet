// What a plan is, and what's claimed of it. This also makes the *plain* plan, which only decides
// which repeats are copied and which are aliased.
part proofs/plan, proofs/savings

import big { Nat }
import ./aliases { Alias, looked_up, line_bytes, line_for, redirected, stepped, table_bytes }
import ./choice { Candidate, count_at, saving_at, total_saving }
import ./expansion
import ./layout { Layout, Place, has_kept, is_marked, lay_out }
import ./totals { Totals }
import ./tree {
  Tree, is_name, is_within, joined, joined_all, last_name, last_step, parent_of_joined, parent_path,
  top,
}

// Something to write. If it's whole, a full copy of everything in it is written too.
pub data Item { path: Text, node: Size, is_whole: Bool }

// A folder's item comes before those in it. `size` includes the top folder and the table's file.
pub data Plan { items: List<Item>, table: List<Alias>, size: Totals }

pub spec fn item_at(items: [Item], path: [u8]) -> Item? {
  items.first_where(item => item.path == path)
}

// The node that's written at this path, which opens without the table.
pub spec fn Plan.node_at(self, tree: Tree, path: [u8]) -> Int? {
  if item_at(@items, path) is some(item) { item.node } else { @copied_at(tree, path) }
}

// The same, if the path is a whole item or is inside one.
pub spec fn Plan.copied_at(self, tree: Tree, path: [u8]) -> Int? {
  decreases path.size

  if item_at(@items, path) is some(item) {
    return if item.is_whole { item.node } else { none }
  }

  if path.size == 0 { return none }
  tree.child(try @copied_at(tree, parent_path(path)), last_name(path))
}

// The node that the app gets for these names, through the table.
pub spec fn Plan.finds(self, tree: Tree, names: [Text]) -> Int? {
  @node_at(tree, try looked_up(@table, names))
}

pub spec fn Plan.loses_no_path(self, tree: Tree) -> Bool {
  every names: List<Text> {
    if tree.reaches(top, names) is some(node) { @finds(tree, names) == node }
  }
}

// The same, except that a folder's path may lead to another folder. All that's in it is still
// right.
pub spec fn Plan.gives_same_files(self, tree: Tree) -> Bool {
  every names: List<Text> {
    if tree.reaches(top, names) is some(node) {
      @finds(tree, names) is some(found)
        and (found == node or (tree.is_folder(found) and tree.is_folder(node)))
    }
  }
}

// A path that leads to nothing in the source leads to no item, and to nothing inside one.
pub spec fn Plan.gains_no_path(self, tree: Tree) -> Bool {
  every names: List<Text> {
    if names.all(name => is_name(name)) and tree.reaches(top, names) is none {
      @finds(tree, names) is none
    }
  }
}

// So `find` reaches the right file or folder too, once it has read the plan's table.
pub proof fn resolve_loses_no_path(
  plan: Plan,
  tree: Tree,
  targets: Map<Text, Text?>,
  names: List<Text>,
) {
  require plan.loses_no_path(tree) and aliases.has_same_lines(targets, plan.table)
  claim if tree.reaches(top, names) is some(node) {
    aliases.resolve(targets, names) is some(path) and plan.node_at(tree, path) == node
  }
}

// The path and every path below it are written under their own names, as what they are in the
// source.
pub spec fn Plan.has_real(self, tree: Tree, names: [Text]) -> Bool {
  tree.reaches(top, names) is not none and every below: List<Text> {
    if tree.reaches(top, names + below) is some(node) {
      @node_at(tree, joined_all("", names + below)) == node
    }
  }
}

// The predicted size is that of the table's file and all the items.
pub spec fn Plan.adds_up(self, tree: Tree, sizes: [Totals?]) -> Bool {
  @items.all(item => not item.is_whole or sizes.get(item.node) is some(some(_)))
    and @size.bytes.value()
      == table_bytes(@table) + @items.sum(item => item.counts(tree, sizes).bytes)
    and @size.files.value() == 1 + @items.sum(item => item.counts(tree, sizes).files)
    and @size.folders.value() == @items.sum(item => item.counts(tree, sizes).folders)
}

spec data Counts { bytes: Int = 0, files: Int = 0, folders: Int = 0 }

spec fn Item.counts(self, tree: Tree, sizes: [Totals?]) -> Counts {
  if @is_whole {
    size = (sizes.get(@node) else none) else return Counts {}
    return Counts {
      bytes: size.bytes.value(),
      files: size.files.value(),
      folders: size.folders.value(),
    }
  }

  if tree.nodes.get(@node) is some(:file(bytes)) {
    Counts { bytes, files: 1 }
  } else {
    Counts { folders: 1 }
  }
}

// Nothing is counted twice, since no item has the path of another or of the table, or is inside a
// whole one. Each comes after its folder, and is what the source has at that path.
pub spec fn Plan.writes_each_path_once(self, tree: Tree) -> Bool {
  are_in_order(@items, tree) and @table.all_distinct(alias => alias.path)
}

pub spec fn are_in_order(items: [Item], tree: Tree) -> Bool {
  items.all_distinct(item => item.path) and every index, item in items {
    tree.node_at(item.path) == item.node
      and item.path != aliases.file_name
      and (item.path == "" or has_folder(items[..index], parent_path(item.path)))
  }
}

pub spec fn has_folder(items: [Item], path: [u8]) -> Bool {
  any item in items { item.path == path and not item.is_whole }
}

// What holds of every plan, however it was made and whether or not it meets the limit.
pub spec fn Plan.is_faithful(self, tree: Tree, sizes: [Totals?], startup: [List<Text>]) -> Bool {
  @gives_same_files(tree)
    and @gains_no_path(tree)
    and @adds_up(tree, sizes)
    and @writes_each_path_once(tree)
    and every names in startup { @has_real(tree, names) }
}

// `limit` is in bytes. A startup path is given by its names, and may be a folder.
pub data Request { limit: Nat? = none, startup: List<List<Text>> = [] }

pub type Refusal =
  | table_name_taken
  | startup_missing(path: Text)
  | startup_endless(path: Text)
  | over_limit(smallest: Nat)

// Nothing but its limit can make such a request be refused.
pub spec fn Request.is_valid(self, tree: Tree) -> Bool {
  tree.reaches(top, [aliases.file_name]) is none and every names in @startup {
    tree.reaches(top, names) is some(node) and not tree.leads_to_loop(node)
  }
}

pub spec fn Request.allows(self, bytes: Int) -> Bool {
  @limit is not some(limit) or bytes <= limit.value()
}

// `is_aliased` has a choice for each place, and no copy that it leaves would go on forever.
pub spec fn is_choice(is_aliased: [Bool], tree: Tree, layout: Layout) -> Bool {
  is_aliased.size == layout.places.size and every place in layout.places {
    if not place.is_always_real() and tree.leads_to_loop(place.node) {
      is_aliased.get(place.branch) is some(true)
    }
  }
}

// The bytes of the output that a choice gives, as `assemble` claims.
pub spec fn bytes_with(is_aliased: [Bool], tree: Tree, sizes: [Totals?], layout: Layout) -> Int {
  aliases.empty_table_bytes
    + lines_bytes(layout, is_aliased, is_aliased.size)
    + written_bytes(layout.places, is_aliased, tree, sizes)
}

// Some choice gives an output of these bytes, and none gives fewer.
pub spec fn is_smallest(bytes: Int, tree: Tree, sizes: [Totals?], layout: Layout) -> Bool {
  (any choice: List<Bool> {
    is_choice(choice, tree, layout) and bytes_with(choice, tree, sizes, layout) == bytes
  })
    and every other: List<Bool> {
      if is_choice(other, tree, layout) { bytes_with(other, tree, sizes, layout) >= bytes }
    }
}

// The plan with the fewest aliases that meets the limit, or else the smallest.
pub fn plain_plan(tree: Tree, sizes: [Totals?], request: Request) -> Plan {
  proved require expansion.are_full_sizes(sizes, tree)
  claim terminates
  claim never panics
  claim succeeds == request.is_valid(tree)
  claim never fails Refusal.over_limit(_)
  claim if succeeds {
    result.is_faithful(tree, sizes, request.startup) and result.loses_no_path(tree)
  }

  // If any choice of aliases meets the limit, the plan does, with no more aliases than that one.
  claim if succeeds {
    layout = lay_out(tree, sizes, request.startup)
    every other: List<Bool> {
      if is_choice(other, tree, layout) and request.allows(bytes_with(other, tree, sizes, layout)) {
        request.allows(result.size.bytes.value())
          and result.table.size <= other.count(is_aliased => is_aliased)
      }
    }
  }

  claim if succeeds and not request.allows(result.size.bytes.value()) {
    is_smallest(result.size.bytes.value(), tree, sizes, lay_out(tree, sizes, request.startup))
  }

  if tree.follow([aliases.file_name]) is not none { fail Refusal.table_name_taken }
  prove tree.node_at(aliases.file_name) is none

  for names in request.startup {
    node = tree.follow(names) else fail Refusal.startup_missing(names.join("/"))
    if sizes[node] is none { fail Refusal.startup_endless(names.join("/")) }
  }

  layout = lay_out(tree, sizes, request.startup)
  proof startup_has_sizes(tree, sizes, layout, request.startup)
  costs = copy_costs(layout, sizes)
  is_endless = costs.map(cost => cost is none)
  proof endless_is_least(tree, sizes, layout, costs, is_endless)
  largest = assemble(tree, sizes, layout, is_endless)
  allowed = request.limit else return largest
  excess = largest.size.bytes.checked_sub(allowed) else return largest

  found = candidates(layout, costs)
  chosen = choice.costliest(found, excess)
  is_aliased = with_chosen(is_endless, chosen)
  proof chosen_are_best(tree, sizes, layout, costs, is_endless, found, chosen, is_aliased)
  assemble(tree, sizes, layout, is_aliased)
}

fn with_chosen(before: [Bool], chosen: [Candidate]) -> List<Bool> {
  proved require chosen.all(candidate => candidate.place < before.size)
  claim adds_chosen(result, before, chosen)

  var is_aliased = copy before
  for candidate in chosen { is_aliased[candidate.place] = true }

  is_aliased
}

// For each place, the bytes that an alias there would leave out, or none if they never end.
fn copy_costs(layout: Layout, sizes: [Totals?]) -> List<Nat?> {
  proved require layout.places.all(
    place => place.node < sizes.size and place.branch < layout.places.size
  )
  claim are_costs(result, layout.places, sizes) and result.size == layout.places.size

  var costs = List.filled(layout.places.size, some(Nat.zero()))
  for place in layout.places {
    if place.is_always_real() { continue }
    costs[place.branch] = add_size(costs[place.branch], sizes[place.node])
  }

  costs
}

fn add_size(cost: Nat?, size: Totals?) -> Nat? { (try cost).add((try size).bytes) }

// The repeats that may be copied, but would be smaller as aliases.
fn candidates(layout: Layout, costs: [Nat?]) -> List<Candidate> {
  proved require has_homes(layout) and costs.size == layout.places.size
  claim are_candidates(result, layout, costs, costs.size)

  var found = List<Candidate>()
  for place, cost in costs {
    invariant are_candidates(found, layout, costs, place)

    copied = cost else continue
    saving = copied.checked_sub(Nat.from_u64(u64(alias_for(layout, place).bytes()))) else continue
    if not saving.is_zero() { found.push(Candidate { place, saving }) }
  }

  found
}

fn alias_for(layout: Layout, id: Size) -> Alias {
  proved require has_homes(layout) and id < layout.places.size
  claim is_alias_for(result, layout, id)
  claim line_bytes(result.path, result.target) == line_at(layout, id)

  Alias { path: layout.places[id].path, target: layout.places[layout.home(id)].path }
}

// Any choice of aliases gives a correct plan. It's for `plain_plan` to prove that its own is best.
fn assemble(tree: Tree, sizes: [Totals?], layout: Layout, is_aliased: [Bool]) -> Plan {
  proved require is_finished(layout, tree, is_aliased) and is_choice(is_aliased, tree, layout)
  proved require expansion.are_full_sizes(sizes, tree) and marks_have_sizes(layout, sizes)
  claim result.loses_no_path(tree)
  claim every names: List<Text> {
    if is_marked(layout.places, tree, names) { result.has_real(tree, names) }
  }

  claim result.adds_up(tree, sizes)
  claim result.size.bytes.value() == bytes_with(is_aliased, tree, sizes, layout)
  claim result.table.size == is_aliased.count(flag => flag)
  claim if tree.node_at(aliases.file_name) is none {
    result.writes_each_path_once(tree) and result.gains_no_path(tree)
  }

  items = items_for(tree, layout, is_aliased)
  plan = with_size(tree, sizes, items, table_for(tree, layout, is_aliased))
  prove every names: List<Text> {
    if tree.reaches(top, names) is some(node) { plan.finds(tree, names) == node }
  } by {
    finds_same(plan, tree, layout, is_aliased, names)
  }

  prove every names: List<Text> {
    if is_marked(layout.places, tree, names) { plan.has_real(tree, names) }
  } by {
    all_below_is_real(plan, tree, layout, is_aliased, names)
  }

  prove if plan.writes_each_path_once(tree) { plan.gains_no_path(tree) } by {
    gains_none(plan, tree)
  }

  plan
}

// Predicts the size of an output with these items and this table.
pub fn with_size(
  tree: Tree,
  sizes: [Totals?],
  take items: List<Item>,
  take table: List<Alias>,
) -> Plan {
  require items.all(item => not item.is_whole or sizes.get(item.node) is some(some(_)))
  claim result.items == items and result.table == table and result.adds_up(tree, sizes)

  var size = Totals.new(u64(aliases.encode(table).size), files: 1)
  for index, item in items {
    invariant Plan { items: items[..index], table, size }.adds_up(tree, sizes)

    size = size.plus(item.size(tree, sizes))
  }

  Plan { items, table, size }
}

fn items_for(tree: Tree, layout: Layout, is_aliased: [Bool]) -> List<Item> {
  proved require is_finished(layout, tree, is_aliased)
  claim has_items(result, layout, is_aliased)
  claim result.all_distinct(item => item.path)
  claim every sizes: List<Totals?> {
    result.sum(item => item.counts(tree, sizes).bytes)
      == written_bytes(layout.places, is_aliased, tree, sizes)
  }

  claim every index, item in result {
    item.path == "" or has_folder(result[..index], parent_path(item.path))
  }

  var items = List<Item>()
  for id, place in layout.places {
    invariant every item in items {
      any done in 0..id {
        is_item_for(item, layout.places[done]) and is_written(layout.places[done], is_aliased)
      }
    }

    invariant every sizes: List<Totals?> {
      items.sum(item => item.counts(tree, sizes).bytes)
        == written_bytes(layout.places[..id], is_aliased, tree, sizes)
    }

    invariant every done in 0..id {
      if is_written(layout.places[done], is_aliased) {
        any item in items { is_item_for(item, layout.places[done]) }
      }
    }

    if place.is_always_real() or not is_aliased[place.branch] {
      items.push(Item { path: place.path, node: place.node, is_whole: not place.is_kept() })
    }
  }

  items
}

fn table_for(tree: Tree, layout: Layout, is_aliased: [Bool]) -> List<Alias> {
  proved require is_finished(layout, tree, is_aliased)
  claim has_aliases(result, layout, is_aliased)
  claim result.all_distinct(alias => alias.path)
  claim result.size == is_aliased.count(flag => flag)
  claim table_bytes(result)
    == aliases.empty_table_bytes + lines_bytes(layout, is_aliased, is_aliased.size)

  var table = List<Alias>()
  for id in 0..layout.places.size {
    invariant table.all_distinct(alias => alias.path)
    invariant table.size == is_aliased[..id].count(flag => flag)
    invariant table_bytes(table) == aliases.empty_table_bytes + lines_bytes(layout, is_aliased, id)
    invariant every alias in table {
      any done in 0..id { is_aliased[done] and is_alias_for(alias, layout, done) }
    }

    if is_aliased[id] { table.push(alias_for(layout, id)) }
  }

  table.sort_by(alias => alias.path[..])
  table
}

fn Item.size(self, tree: Tree, sizes: [Totals?]) -> Totals {
  proved require not @is_whole or sizes.get(@node) is some(some(_))
  claim result.bytes.value() == @counts(tree, sizes).bytes
  claim result.files.value() == @counts(tree, sizes).files
  claim result.folders.value() == @counts(tree, sizes).folders

  if not @is_whole { return expansion.own_size(tree.nodes[@node]) }
  sizes[@node] else panic("a copy that never ends is always aliased")
}
