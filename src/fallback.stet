// Works out the one fallback that each folder may have, and what it would take.
import json
import ./aliases { Alias, fallback_key, release_key }
import ./layout { Layout }
import ./tree { Tree, child_path, top }

// `target` is the home to fall back on. `is_same` says of each of the folder's entries whether the
// target has it too. The lines are the fallback's own and its nulls, which no other choice changes.
pub data Fallback { target: Size, is_same: List<Bool>, lines: Int, table_bytes: Int }

// Returns each place's fallback. Only a home has one, since any other folder is copied or aliased
// as a whole. The layout may be of the tree or of its merged form.
pub fn permitted(tree: Tree, kinds: [Size], layout: Layout) -> List<Fallback?> {
  proved require layout.places.all(place => layout.homes.get(place.node) is some(some(_)))

  targets = layout.targets()

  // Many small folders may fall back on a huge one, so their nulls are priced without being listed.
  all_names_bytes = tree.nodes.map(node => node.entries().sum(entry => name_bytes(entry.name)))

  List.filled_by(layout.places.size, id => {
    target = try main_holder(tree, layout, targets, id)
    (place, other) = (layout.places[id], layout.places[target])
    theirs = tree.nodes[other.node]

    var is_same = List<Bool>()
    var absent = theirs.entries().size, absent_bytes = all_names_bytes[other.node]
    for entry in tree.nodes[place.node].entries() {
      index = theirs.find(entry.name)
      is_same.push(index is some(at) and kinds[theirs.entries()[at].node] == kinds[entry.node])
      if index is not none {
        absent -= 1
        absent_bytes -= name_bytes(entry.name)
      }
    }

    nameless = Alias { path: child_path(place.path, ""), target: none }
    table_bytes = line_to(place.path, other.path).bytes() + absent * nameless.bytes() + absent_bytes
    some(Fallback { target, is_same, lines: 1 + absent, table_bytes })
  })
}

// A release's entry takes the place of the top's null for its key, and is paid for already. So if
// the top's fallback has that null, this takes it off the price.
pub fn waive_release_null(edit offers: List<Fallback?>, tree: Tree, layout: Layout) {
  edit offer = offers[0] else return
  theirs = layout.places[offer.target].node
  if tree.entry_named(top, release_key) is none
      and tree.entry_named(theirs, release_key) is not none {
    offer.lines -= 1
    offer.table_bytes -= Alias { path: release_key, target: none }.bytes()
  }
}

fn name_bytes(name: Str) -> Int { json.quote(name).size - 2 }

fn line_to(folder: Str, target: Str) -> Alias { Alias { path: fallback_key(folder), target } }

// The lines that `Fallback` counts for the folder at this place, and any that a release replaces.
pub fn lines_for(tree: Tree, layout: Layout, id: Size, target: Size) -> List<Alias> {
  (place, other) = (layout.places[id], layout.places[target])
  var lines: List<Alias> = [line_to(place.path, other.path)]
  for entry in tree.nodes[other.node].entries() {
    if tree.nodes[place.node].find(entry.name) is none {
      lines.push(Alias { path: child_path(place.path, entry.name), target: none })
    }
  }

  lines
}

// The other folder that holds the most of this home's targets under the same names.
fn main_holder(tree: Tree, layout: Layout, targets: [Size], id: Size) -> Size? {
  if targets[id] != id { return none }

  var held = Map<Size, Int>()
  for child in layout.children(tree, id) {
    target = targets[child]
    if target == 0 or name_at(tree, layout, target) != name_at(tree, layout, child) { continue }

    // The target may be in a folder that has only its startup paths. That folder's home has the
    // rest.
    holder = targets[layout.places[target].parent]
    if holder != id { held.increment(holder) }
  }

  (try held.entry_list().min_by(each => (-each.value, layout.places[each.key].path[..]))).key
}

fn name_at(tree: Tree, layout: Layout, id: Size) -> Str {
  folder = layout.places[layout.places[id].parent].node
  tree.nodes[folder].entries()[layout.position(id)].name
}
