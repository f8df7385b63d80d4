// Decides which repeats are copied and which are aliased, and predicts the output's size.
import big { Nat }
import ./aliases { Alias }
import ./choice { Candidate }
import ./expansion
import ./layout { Layout, lay_out }
import ./totals { Totals }
import ./tree { Tree }

// Something to write. If it's whole, a full copy of everything in it is written too.
pub data Item { path: Text, node: Size, is_whole: Bool }

// A folder's item comes before those in it. `size` includes the top folder and the table's file.
pub data Plan { items: List<Item>, table: List<Alias>, size: Totals }

// `limit` is in bytes. A startup path is given by its names, and may be a folder.
pub data Request { limit: Nat? = none, startup: List<List<Text>> = [] }

pub type Refusal =
  | table_name_taken
  | startup_missing(path: Text)
  | startup_endless(path: Text)
  | over_limit(smallest: Nat)

// `sizes` are the tree's full sizes.
pub fn make_plan(tree: Tree, sizes: [Totals?], request: Request) -> Plan {
  if tree.follow([aliases.file_name]) is not none { fail Refusal.table_name_taken }
  for names in request.startup {
    node = tree.follow(names) else fail Refusal.startup_missing(names.join("/"))
    if sizes[node] is none { fail Refusal.startup_endless(names.join("/")) }
  }

  layout = lay_out(tree, request.startup)
  costs = copy_costs(layout, sizes)
  var is_aliased = costs.map(cost => cost is none)
  largest = assemble(tree, sizes, layout, is_aliased)
  allowed = request.limit else return largest
  excess = largest.size.bytes.checked_sub(allowed) else return largest

  for chosen in choice.costliest(candidates(layout, costs), excess) {
    is_aliased[chosen.place] = true
  }

  plan = assemble(tree, sizes, layout, is_aliased)
  if plan.size.bytes.compare(allowed) > 0 { fail Refusal.over_limit(plan.size.bytes) }
  plan
}

// For each place, the bytes that an alias there would leave out, or none if they never end.
fn copy_costs(layout: Layout, sizes: [Totals?]) -> List<Nat?> {
  var costs = List.filled(layout.places.size, some(Nat.zero()))
  for place in layout.places {
    if place.is_always_real() { continue }
    costs[place.branch] = add_size(costs[place.branch], sizes[place.node])
  }

  costs
}

fn add_size(cost: Nat?, size: Totals?) -> Nat? { (try cost).add((try size).bytes) }

// The repeats that may be copied, but would be smaller as aliases.
fn candidates(layout: Layout, costs: [Nat?]) -> List<Candidate> {
  var found = List<Candidate>()
  for place, cost in costs {
    copied = cost else continue
    saving = copied.checked_sub(Nat.from_u64(u64(alias_for(layout, place).bytes()))) else continue
    if not saving.is_zero() { found.push(Candidate { place, saving }) }
  }

  found
}

fn alias_for(layout: Layout, id: Size) -> Alias {
  Alias { path: layout.places[id].path, target: layout.places[layout.home(id)].path }
}

fn assemble(tree: Tree, sizes: [Totals?], layout: Layout, is_aliased: [Bool]) -> Plan {
  var items = List<Item>(), table = List<Alias>()
  for id, place in layout.places {
    if is_aliased[id] { table.push(alias_for(layout, id)) }
    if place.is_always_real() or not is_aliased[place.branch] {
      items.push(Item { path: place.path, node: place.node, is_whole: not place.is_kept() })
    }
  }

  table.sort_by(alias => alias.path[..])
  var size = Totals.new(u64(aliases.encode(table).size), files: 1)
  for item in items { size = size.plus(item.size(tree, sizes)) }
  Plan { items, table, size }
}

fn Item.size(self, tree: Tree, sizes: [Totals?]) -> Totals {
  if not @is_whole { return expansion.own_size(tree.nodes[@node]) }
  sizes[@node] else panic("a copy that never ends is always aliased")
}
