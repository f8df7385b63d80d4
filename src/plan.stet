// Decides which repeats are copied and which are aliased, and predicts the output's size.
import big { Nat }
import ./aliases { Alias }
import ./choice { Candidate }
import ./expansion
import ./layout { Layout, lay_out }
import ./totals { Totals }
import ./tree { Tree, top }

// Something to write. If it's whole, a full copy of everything in it is written too.
pub data Item { path: Text, node: Size, is_whole: Bool }

// A folder's item comes before those in it. `size` includes the top folder and the table's file.
pub data Plan { items: List<Item>, table: List<Alias>, size: Totals }

pub type Refusal = table_name_taken | over_limit(smallest: Nat)

// `sizes` are the tree's full sizes, and `limit` is in bytes.
pub fn make_plan(tree: Tree, sizes: [Totals?], limit: Nat? = none) -> Plan {
  if tree.nodes[top].entries().any(entry => entry.name == aliases.file_name) {
    fail Refusal.table_name_taken
  }

  layout = lay_out(tree)
  costs = copy_costs(layout, sizes)
  var is_aliased = costs.map(cost => cost is none)
  largest = assemble(tree, sizes, layout, is_aliased)
  allowed = limit else return largest
  excess = largest.size.bytes.checked_sub(allowed) else return largest

  for chosen in choice.costliest(candidates(layout, costs), excess) {
    is_aliased[chosen.place] = true
  }

  plan = assemble(tree, sizes, layout, is_aliased)
  if plan.size.bytes.compare(allowed) > 0 { fail Refusal.over_limit(plan.size.bytes) }
  plan
}

// For each place, the bytes that an alias there would leave out, or none if they never end.
fn copy_costs(layout: Layout, sizes: [Totals?]) -> List<Nat?> {
  layout.places.map(place => if place.is_kept() {
    some(Nat.zero())
  } else {
    sizes[place.node]?.bytes
  })
}

// The repeats that may be copied, but would be smaller as aliases.
fn candidates(layout: Layout, costs: [Nat?]) -> List<Candidate> {
  var found = List<Candidate>()
  for place, cost in costs {
    copied = cost else continue
    saving = copied.checked_sub(Nat.from_u64(u64(alias_for(layout, place).bytes()))) else continue
    if not saving.is_zero() { found.push(Candidate { place, saving }) }
  }

  found
}

fn alias_for(layout: Layout, id: Size) -> Alias {
  Alias { path: layout.places[id].path, target: layout.places[layout.home(id)].path }
}

fn assemble(tree: Tree, sizes: [Totals?], layout: Layout, is_aliased: [Bool]) -> Plan {
  var items = List<Item>(), table = List<Alias>()
  for id, place in layout.places {
    if is_aliased[id] {
      table.push(alias_for(layout, id))
    } else {
      items.push(Item { path: place.path, node: place.node, is_whole: not place.is_kept() })
    }
  }

  table.sort_by(alias => alias.path[..])
  var size = Totals.new(u64(aliases.encode(table).size), files: 1)
  for item in items { size = size.plus(item.size(tree, sizes)) }
  Plan { items, table, size }
}

fn Item.size(self, tree: Tree, sizes: [Totals?]) -> Totals {
  if not @is_whole { return expansion.own_size(tree.nodes[@node]) }
  sizes[@node] else panic("a copy that never ends is always aliased")
}
