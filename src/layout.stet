// Decides which paths are real whatever the size limit is. Each file and folder gets one such path,
// its *home*, which aliases can point to. Any other path to it from a home is a *repeat*.
import ./tree { Tree, child_path, top }

// A path of the output.
pub data Place {
  path: Text,
  node: Size,
  is_link: Bool = false,
  // Set once the place is kept, which makes it real. The places of its entries start here.
  first_child: Size? = none,
}

pub fn Place.is_kept(self) -> Bool { @first_child is not none }

// A place comes after its parent. `homes` has each node's place.
pub type Layout { pub readonly places: List<Place>, homes: List<Size?> }

pub fn lay_out(tree: Tree) -> Layout {
  var layout = Layout { places: [Place { path: "", node: top }], homes: tree.nodes.map(_ => none) }

  // Things stay where the source has them.
  layout.find_homes(tree, place => not place.is_link)
  layout
}

pub fn Layout.home(self, id: Size) -> Size {
  @homes[@places[id].node] else panic("lay_out gives every place's node a home")
}

// Keeps the first suitable place of each node that has no home yet.
fn Layout.find_homes(edit self, tree: Tree, is_suitable: fn(Place) -> Bool) {
  var id: Size = 0
  while id < @places.size {
    if @homes[@places[id].node] is none and is_suitable(@places[id]) { @keep(tree, id) }
    id += 1
  }
}

fn Layout.keep(edit self, tree: Tree, id: Size) {
  place = @places[id]
  @homes[place.node] = id
  @places[id].first_child = @places.size
  for entry in tree.nodes[place.node].entries() {
    path = child_path(place.path, entry.name)
    @places.push(Place { path, node: entry.node, is_link: entry.is_link })
  }
}
