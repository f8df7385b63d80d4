// Decides which paths are real whatever the size limit is. Those are the startup paths, and one
// path for each file and folder, its *home*, which aliases can point to. Any other entry of a home
// folder is a *repeat*.
//
// A repeat with startup paths in it can still be aliased. It's then a real folder that holds just
// those, and one line of the table covers the rest, however much that is.
part proofs/layout

import ./tree {
  Tree, child_by_index, child_path, joined, joined_all, parent_of_joined, parent_path, top,
}

// A path of the output.
pub data Place {
  path: Text,
  node: Size,
  is_link: Bool = false,
  // Whether it's needed at startup, along with all that's in it.
  is_startup: Bool = false,
  // The nearest place, here or above, that's an entry of a home. An alias there covers this place.
  branch: Size = 0,
  // Set once the place is kept, which makes it real. The places of its entries start here.
  first_child: Size? = none,
}

pub fn Place.is_kept(self) -> Bool { @first_child is not none }

pub fn Place.is_always_real(self) -> Bool { @is_kept() or @is_startup }

// A place comes after its parent. `homes` has each node's place.
pub type Layout { pub readonly places: List<Place>, pub readonly homes: List<Size?> }

// Each startup path has to be in the tree.
pub fn lay_out(tree: Tree, startup: [List<Text>]) -> Layout {
  claim result.mirrors(tree)
  claim every place in result.places { result.homes[place.node] is not none }
  claim every names in startup { is_marked(result.places, tree, names) }

  var layout = Layout { places: [Place { path: "", node: top }], homes: tree.nodes.map(_ => none) }

  // In this order, a folder is marked before its entries get places, so they inherit the mark.
  for names in startup.sorted() { layout.mark_startup(tree, names) }
  prove every names in startup { is_marked(layout.places, tree, names) }

  // What has to be real anyway makes the best home, since then nothing is stored twice. Other
  // things stay where the source has them.
  layout.keep_startup(tree)
  layout.find_homes(tree, place => not place.is_link)

  // Only links reach what's outside the source.
  layout.find_homes(tree, _ => true)
  layout
}

pub fn Layout.home(self, id: Size) -> Size {
  @homes[@places[id].node] else panic("lay_out gives every place's node a home")
}

fn Layout.mark_startup(edit self, tree: Tree, names: [Text]) {
  proved require @mirrors(tree)
  claim @mirrors(tree) and extends(@places, old @places)
  claim is_marked(@places, tree, names)

  var id: Size = 0
  for depth, name in names {
    invariant joined_all(@places[id].path, names[depth..]) == joined_all("", names)
    invariant tree.reaches(@places[id].node, names[depth..]) == tree.reaches(top, names)

    index = tree.nodes[@places[id].node].find(name) else panic("a startup path isn't in the tree")
    proof child_by_index(tree, @places[id].node, index)
    id = @keep(tree, id) + index
  }

  @places[id].is_startup = true
}

// Keeps each node's first startup place. A folder's is kept even if it has a home already, since
// the things in it may not.
fn Layout.keep_startup(edit self, tree: Tree) {
  proved require @mirrors(tree)
  claim @mirrors(tree) and extends(@places, old @places)

  var id: Size = 0, is_seen = tree.nodes.map(_ => false)
  while id < @places.size {
    node = @places[id].node
    if @places[id].is_startup and not is_seen[node] {
      is_seen[node] = true
      _ = @keep(tree, id)
    }

    id += 1
  }
}

// Keeps the first suitable place of each node that has no home yet.
fn Layout.find_homes(edit self, tree: Tree, is_suitable: pure fn(Place) -> Bool) {
  proved require @mirrors(tree)
  claim @mirrors(tree) and extends(@places, old @places)
  claim every place in @places {
    if is_suitable(place) { @homes[place.node] is not none }
  }

  var id: Size = 0
  while id < @places.size {
    if @homes[@places[id].node] is none and is_suitable(@places[id]) { _ = @keep(tree, id) }
    id += 1
  }
}

// Makes a place real, and its node's home if that has none. Returns its first child.
fn Layout.keep(edit self, tree: Tree, id: Size) -> Size {
  proved require @mirrors(tree) and id < @places.size
  claim @mirrors(tree)
  claim @places.size >= old @places.size
  claim every other, place in old @places {
    @places[other] == if other == id { Place { ..place, first_child: result } } else { place }
  }

  claim every node, home in old @homes {
    if home is not none { @homes[node] == home }
  }

  place = @places[id]
  if place.first_child is some(first) { return first }

  is_home = @homes[place.node] is none
  if is_home { @homes[place.node] = id }

  first = @places.size
  entries = tree.nodes[place.node].entries()
  children = List.filled_by(entries.size, index => Place {
    path: child_path(place.path, entries[index].name),
    node: entries[index].node,
    is_link: entries[index].is_link,
    is_startup: place.is_startup,
    branch: if is_home { first + index } else { place.branch },
  })

  // The new paths differ from all the others, because no other place has this one as its parent.
  prove every i in 0..entries.size {
    parent_path(children[i].path) == place.path
      and children[i].path != ""
      and tree.node_at(children[i].path) == children[i].node
  } by {
    parent_of_joined(place.path, entries[i].name)
    child_by_index(tree, place.node, i)
  }

  @places[id].first_child = first
  @places.append(children)
  first
}
