// Decides which paths are real whatever the size limit is. Those are the startup paths, and one
// path for each file and folder, its *home*, which aliases can point to. Any other entry of a home
// folder is a *repeat*.
//
// A repeat with startup paths in it can still be aliased. It's then a real folder that holds just
// those, and one line of the table covers the rest, however much that is.
import ./tree { Tree, child_path, top }

// A path of the output.
pub data Place {
  path: Text,
  node: Size,
  is_link: Bool = false,
  // Whether it's needed at startup, along with all that's in it.
  is_startup: Bool = false,
  // The nearest place, here or above, that's an entry of a home. An alias there covers this place.
  branch: Size = 0,
  // Set once the place is kept, which makes it real. The places of its entries start here.
  first_child: Size? = none,
}

pub fn Place.is_kept(self) -> Bool { @first_child is not none }

pub fn Place.is_always_real(self) -> Bool { @is_kept() or @is_startup }

// A place comes after its parent. `homes` has each node's place.
pub type Layout { pub readonly places: List<Place>, homes: List<Size?> }

// Each startup path has to be in the tree.
pub fn lay_out(tree: Tree, startup: [List<Text>]) -> Layout {
  var layout = Layout { places: [Place { path: "", node: top }], homes: tree.nodes.map(_ => none) }

  // In this order, a folder is marked before its entries get places, so they inherit the mark.
  for names in startup.sorted() { layout.mark_startup(tree, names) }

  // What has to be real anyway makes the best home, since then nothing is stored twice. Other
  // things stay where the source has them.
  layout.find_homes(tree, place => place.is_startup)
  layout.find_homes(tree, place => not place.is_link)

  // Only links reach what's outside the source.
  layout.find_homes(tree, _ => true)
  layout
}

pub fn Layout.home(self, id: Size) -> Size {
  @homes[@places[id].node] else panic("lay_out gives every place's node a home")
}

fn Layout.mark_startup(edit self, tree: Tree, names: [Text]) {
  var id: Size = 0
  for name in names {
    index = tree.nodes[@places[id].node].find(name) else panic("a startup path isn't in the tree")
    id = @keep(tree, id) + index
  }

  @places[id].is_startup = true
}

// Keeps the first suitable place of each node that has no home yet.
fn Layout.find_homes(edit self, tree: Tree, is_suitable: fn(Place) -> Bool) {
  var id: Size = 0
  while id < @places.size {
    if @homes[@places[id].node] is none and is_suitable(@places[id]) { _ = @keep(tree, id) }
    id += 1
  }
}

// Makes a place real, and its node's home if that has none. Returns its first child.
fn Layout.keep(edit self, tree: Tree, id: Size) -> Size {
  place = @places[id]
  if place.first_child is some(first) { return first }

  is_home = @homes[place.node] is none
  if is_home { @homes[place.node] = id }

  first = @places.size
  @places[id].first_child = first
  for entry in tree.nodes[place.node].entries() {
    @places.push(Place {
      path: child_path(place.path, entry.name),
      node: entry.node,
      is_link: entry.is_link,
      is_startup: place.is_startup,
      branch: if is_home { @places.size } else { place.branch },
    })
  }

  first
}
