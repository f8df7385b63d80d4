// Decides which paths are real whatever the size limit is. Those are the startup paths, and one
// path for each file and folder, its *home*, which aliases can point to. Any other entry of a home
// folder is a *repeat*.
//
// A repeat with startup paths in it can still be aliased. It's then a real folder that holds just
// those, and one line of the table covers the rest, however much that is.
part proofs/layout

import ./tree {
  Tree, child_by_index, child_path, joined, joined_all, parent_of_joined, parent_path, top,
  is_within, last_step, way_sorts_first,
}

// A path of the output.
pub data Place {
  path: Text,
  node: Size,
  is_link: Bool = false,
  // Whether it's needed at startup, along with all that's in it.
  is_startup: Bool = false,
  // The nearest place, here or above, that's an entry of a home. An alias there covers this place.
  branch: Size = 0,
  // Set once the place is kept, which makes it real. The places of its entries start here.
  first_child: Size? = none,
}

pub fn Place.is_kept(self) -> Bool { @first_child is not none }

pub fn Place.is_always_real(self) -> Bool { @is_kept() or @is_startup }

// The startup paths, for the steps whose claims mention them.
type Startup = ProofOnly<[List<Text>]>

// A place comes after its parent. `homes` has each node's place.
pub type Layout { pub readonly places: List<Place>, pub readonly homes: List<Size?> }

pub fn lay_out(tree: Tree, startup: [List<Text>]) -> Layout {
  proved require every names in startup { tree.reaches(top, names) is not none }
  claim result.keeps_no_more(tree, startup)
  claim result.mirrors(tree)
  claim every place in result.places { result.homes[place.node] is not none }
  claim every names in startup { is_marked(result.places, tree, names) }

  var layout = Layout { places: [Place { path: "", node: top }], homes: tree.nodes.map(_ => none) }

  // In this order, a folder is marked before its entries get places, so they inherit the mark.
  sorted = in_order(startup)
  for count, names in sorted {
    invariant marks_no_more(layout.places, startup)
    invariant keeps_only_ways(layout.places, tree, sorted[..count])

    prove every done in sorted[..count] { not tree.is_on_way(joined_all("", names), done) } by {
      way_sorts_first(tree, names, done)
    }

    layout.mark_startup(tree, names, proof_only(startup))
  }

  prove layout.keeps_no_more(tree, startup)
  prove every names in startup { is_marked(layout.places, tree, names) }

  // What has to be real anyway makes the best home, since then nothing is stored twice. Other
  // things stay where the source has them.
  layout.keep_startup(tree, proof_only(startup))
  layout.find_homes(tree, proof_only(startup), place => not place.is_link)

  // Only links reach what's outside the source.
  layout.find_homes(tree, proof_only(startup), _ => true)
  layout
}

fn in_order(paths: [List<Text>]) -> List<List<Text>> {
  claim is_permutation(result, paths)
  claim every j in 0..result.size {
    every i in 0..j { not (result[j] < result[i]) }
  }

  paths.sorted()
}

pub fn Layout.home(self, id: Size) -> Size {
  proved require @places.get(id) is some(place) and @homes.get(place.node) is some(some(_))

  @homes[@places[id].node] else panic("lay_out gives every place's node a home")
}

fn Layout.mark_startup(edit self, tree: Tree, names: List<Text>, startup: Startup) {
  proved require @mirrors(tree) and marks_no_more(@places, startup)
  proved require startup.has(names) and tree.reaches(top, names) is not none
  proved require not has_kept(@places, joined_all("", names))
  claim marks_no_more(@places, startup)
  claim every place in @places {
    if place.is_kept() {
      has_kept(old @places, place.path) or tree.is_on_way(place.path, names)
    }
  }

  claim @mirrors(tree) and extends(@places, old @places)
  claim is_marked(@places, tree, names)

  var id: Size = 0
  for depth, name in names {
    invariant @mirrors(tree) and extends(@places, old @places) and id < @places.size
    invariant marks_no_more(@places, startup)
    invariant every place in @places {
      if place.is_kept() {
        has_kept(old @places, place.path) or tree.is_on_way(place.path, names)
      }
    }

    invariant @places[id].path == joined_all("", names[..depth])
    invariant tree.reaches(top, names[..depth]) == @places[id].node
    invariant tree.reaches(@places[id].node, names[depth..]) == tree.reaches(top, names)

    index = tree.nodes[@places[id].node].find(name) else panic("a startup path isn't in the tree")
    proof child_by_index(tree, @places[id].node, index)
    proof last_step(tree, top, "", names[..depth + 1])
    prove tree.is_on_way(@places[id].path, names)
    id = @keep(tree, id, startup) + index
  }

  proof way_sorts_first(tree, names, names)
  prove not @places[id].is_kept()
  @places[id].is_startup = true
}

// Keeps each node's first startup place. A folder's is kept even if it has a home already, since
// the things in it may not.
fn Layout.keep_startup(edit self, tree: Tree, startup: Startup) {
  proved require @mirrors(tree) and @keeps_no_more(tree, startup)
  claim @keeps_no_more(tree, startup)
  claim @mirrors(tree) and extends(@places, old @places)

  var id: Size = 0, is_seen = tree.nodes.map(_ => false)
  while id < @places.size {
    decreases (is_seen.count(flag => not flag), @places.size - id)

    node = @places[id].node
    if @places[id].is_startup and not is_seen[node] {
      is_seen[node] = true
      _ = @keep(tree, id, startup)
    }

    id += 1
  }
}

// Keeps the first suitable place of each node that has no home yet.
fn Layout.find_homes(edit self, tree: Tree, startup: Startup, is_suitable: pure fn(Place) -> Bool) {
  proved require @mirrors(tree) and @keeps_no_more(tree, startup)
  claim @keeps_no_more(tree, startup)
  claim @mirrors(tree) and extends(@places, old @places)
  claim every place in @places {
    if is_suitable(place) { @homes[place.node] is not none }
  }

  var id: Size = 0
  while id < @places.size {
    decreases (@homes.count(home => home is none), @places.size - id)

    if @homes[@places[id].node] is none and is_suitable(@places[id]) {
      _ = @keep(tree, id, startup)
    }

    id += 1
  }
}

// Makes a place real, and its node's home if that has none. Returns its first child.
fn Layout.keep(edit self, tree: Tree, id: Size, startup: Startup) -> Size {
  proved require @mirrors(tree) and id < @places.size and marks_no_more(@places, startup)
  claim marks_no_more(@places, startup)
  claim every new in old @places.size..@places.size { not @places[new].is_kept() }
  claim @mirrors(tree)
  claim @places.size >= old @places.size
  claim every other, place in old @places {
    @places[other] == if other == id { Place { ..place, first_child: result } } else { place }
  }

  claim @homes
    == (old @homes).with_item_at(@places[id].node, (old @homes)[@places[id].node] else id)

  place = @places[id]
  if place.first_child is some(first) { return first }

  is_home = @homes[place.node] is none
  if is_home { @homes[place.node] = id }

  first = @places.size
  entries = tree.nodes[place.node].entries()
  children = List.filled_by(entries.size, index => Place {
    path: child_path(place.path, entries[index].name),
    node: entries[index].node,
    is_link: entries[index].is_link,
    is_startup: place.is_startup,
    branch: if is_home { first + index } else { place.branch },
  })

  // The new paths differ from all the others, because no other place has this one as its parent.
  prove every i in 0..entries.size {
    parent_path(children[i].path) == place.path
      and children[i].path != ""
      and tree.node_at(children[i].path) == children[i].node
  } by {
    parent_of_joined(place.path, entries[i].name)
  }

  // A place only gets children by being kept, and this one wasn't until now.
  prove every other in @places { other.path == "" or parent_path(other.path) != place.path }
  prove has_unique_paths(children)

  @places[id].first_child = first
  @places.append(children)
  first
}
