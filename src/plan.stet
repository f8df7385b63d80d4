// Decides which repeats are copied and which are aliased, and predicts the output's size.
import ./aliases { Alias }
import ./expansion
import ./layout { Layout, lay_out }
import ./totals { Totals }
import ./tree { Tree, top }

// Something to write. If it's whole, a full copy of everything in it is written too.
pub data Item { path: Text, node: Size, is_whole: Bool }

// A folder's item comes before those in it. `size` includes the top folder and the table's file.
pub data Plan { items: List<Item>, table: List<Alias>, size: Totals }

pub type Refusal = table_name_taken

// `sizes` are the tree's full sizes.
pub fn make_plan(tree: Tree, sizes: [Totals?]) -> Plan {
  if tree.nodes[top].entries().any(entry => entry.name == aliases.file_name) {
    fail Refusal.table_name_taken
  }

  layout = lay_out(tree)
  is_aliased = layout.places.map(place => not place.is_kept() and sizes[place.node] is none)
  assemble(tree, sizes, layout, is_aliased)
}

fn alias_for(layout: Layout, id: Size) -> Alias {
  Alias { path: layout.places[id].path, target: layout.places[layout.home(id)].path }
}

fn assemble(tree: Tree, sizes: [Totals?], layout: Layout, is_aliased: [Bool]) -> Plan {
  var items = List<Item>(), table = List<Alias>()
  for id, place in layout.places {
    if is_aliased[id] {
      table.push(alias_for(layout, id))
    } else {
      items.push(Item { path: place.path, node: place.node, is_whole: not place.is_kept() })
    }
  }

  table.sort_by(alias => alias.path[..])
  var size = Totals.new(u64(aliases.encode(table).size), files: 1)
  for item in items { size = size.plus(item.size(tree, sizes)) }
  Plan { items, table, size }
}

fn Item.size(self, tree: Tree, sizes: [Totals?]) -> Totals {
  if not @is_whole { return expansion.own_size(tree.nodes[@node]) }
  sizes[@node] else panic("a copy that never ends is always aliased")
}
