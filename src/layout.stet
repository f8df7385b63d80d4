// Decides which paths are real whatever the size limit is. Those are the startup paths, and one
// path for each file and folder, its *home*, which aliases can point to. Any other entry of a home
// folder is a *repeat*.
//
// A repeat with startup paths in it can still be aliased. It's then a real folder that holds just
// those, and one line of the table covers the rest, however much that is.
part proofs/layout

import ./totals { Totals }
import ./tree {
  Tree, child_by_index, child_path, joined, joined_all, parent_of_joined, parent_path, top,
  is_within, last_step, way_sorts_first,
}

// A path of the output.
pub data Place {
  path: Text,
  node: Size,
  parent: Size = 0,
  is_link: Bool = false,
  // Whether it's needed at startup, along with all that's in it.
  is_startup: Bool = false,
  // The nearest place, here or above, that's an entry of a home. An alias there covers this place.
  branch: Size = 0,
  // Set once the place is kept, which makes it real. The places of its entries start here.
  first_child: Size? = none,
}

pub fn Place.is_kept(self) -> Bool { @first_child is not none }

pub fn Place.is_always_real(self) -> Bool { @is_kept() or @is_startup }

// The startup paths, for the steps whose claims mention them.
type Startup = ProofOnly<[List<Text>]>

// A place comes after its parent. `homes` has each node's place.
pub type Layout { pub readonly places: List<Place>, pub readonly homes: List<Size?> }

pub fn lay_out(tree: Tree, sizes: [Totals?], startup: [List<Text>]) -> Layout {
  proved require sizes.size == tree.nodes.size
  proved require every names in startup { tree.reaches(top, names) is not none }
  claim result.keeps_no_more(tree, startup)
  claim result.mirrors(tree)
  claim every place in result.places { result.homes[place.node] is not none }
  claim every names in startup { is_marked(result.places, tree, names) }

  var layout = Layout { places: [Place { path: "", node: top }], homes: tree.nodes.map(_ => none) }

  // In this order, a folder is marked before its entries get places, so they inherit the mark.
  sorted = in_order(startup)
  for count, names in sorted {
    invariant marks_no_more(layout.places, startup)
    invariant keeps_only_ways(layout.places, tree, sorted[..count])

    prove every done in sorted[..count] { not tree.is_on_way(joined_all("", names), done) } by {
      way_sorts_first(tree, names, done)
    }

    layout.mark_startup(tree, names, proof_only(startup))
  }

  prove keeps_only_startup(layout.places, tree, startup)
  prove every names in startup { is_marked(layout.places, tree, names) }

  // What has to be real anyway makes the best home, since then nothing is stored twice. Other
  // things stay where the source has them.
  layout.keep_startup(tree, proof_only(startup))
  layout.move_homes(tree, sizes, proof_only(startup))
  layout.find_homes(tree, proof_only(startup), place => not place.is_link)

  // Only links reach what's outside the source.
  layout.find_homes(tree, proof_only(startup), _ => true)
  proof all_have_homes(layout, tree)
  layout
}

fn in_order(paths: [List<Text>]) -> List<List<Text>> {
  claim is_permutation(result, paths)
  claim every j in 0..result.size {
    every i in 0..j { not (result[j] < result[i]) }
  }

  paths.sorted()
}

pub fn Layout.home(self, id: Size) -> Size {
  proved require @places.get(id) is some(place) and @homes.get(place.node) is some(some(_))

  @homes[@places[id].node] else panic("lay_out gives every place's node a home")
}

// Each place's home, which is where an alias there would point.
pub fn Layout.targets(self) -> List<Size> {
  proved require @places.all(place => @homes.get(place.node) is some(some(_)))

  List.filled_by(@places.size, id => @home(id))
}

// The places of a kept folder's entries, in the order of their names.
pub fn Layout.children(self, tree: Tree, id: Size) -> List<Size> {
  first = @places[id].first_child else return []
  List.filled_by(tree.nodes[@places[id].node].entries().size, index => Size(first + index))
}

// A place's position among its folder's entries. The top has none.
pub fn Layout.position(self, id: Size) -> Size {
  id - (@places[@places[id].parent].first_child else panic("a place's folder is kept"))
}

fn Layout.mark_startup(edit self, tree: Tree, names: List<Text>, startup: Startup) {
  proved require @mirrors(tree) and marks_no_more(@places, startup)
  proved require startup.has(names) and tree.reaches(top, names) is not none
  proved require not has_kept(@places, joined_all("", names))
  claim marks_no_more(@places, startup)
  claim every place in @places {
    if place.is_kept() {
      has_kept(old @places, place.path) or tree.is_on_way(place.path, names)
    }
  }

  claim @mirrors(tree) and extends(@places, old @places)
  claim is_marked(@places, tree, names)

  var id: Size = 0
  for depth, name in names {
    invariant @mirrors(tree) and extends(@places, old @places) and id < @places.size
    invariant marks_no_more(@places, startup)
    invariant every place in @places {
      if place.is_kept() {
        has_kept(old @places, place.path) or tree.is_on_way(place.path, names)
      }
    }

    invariant @places[id].path == joined_all("", names[..depth])
    invariant tree.reaches(top, names[..depth]) == @places[id].node
    invariant tree.reaches(@places[id].node, names[depth..]) == tree.reaches(top, names)

    index = tree.nodes[@places[id].node].find(name) else panic("a startup path isn't in the tree")
    proof child_by_index(tree, @places[id].node, index)
    proof last_step(tree, top, "", names[..depth + 1])
    prove tree.is_on_way(@places[id].path, names)
    id = @keep(tree, id, startup) + index
  }

  proof way_sorts_first(tree, names, names)
  prove not @places[id].is_kept()
  @places[id].is_startup = true
}

// Keeps each node's first startup place. A folder's is kept even if it has a home already, since
// the things in it may not.
fn Layout.keep_startup(edit self, tree: Tree, startup: Startup) {
  proved require @mirrors(tree) and keeps_only_startup(@places, tree, startup)
  claim keeps_only_startup(@places, tree, startup)
  claim @mirrors(tree) and extends(@places, old @places)

  var id: Size = 0, is_seen = tree.nodes.map(_ => false)
  while id < @places.size {
    decreases (is_seen.count(flag => not flag), @places.size - id)

    node = @places[id].node
    if @places[id].is_startup and not is_seen[node] {
      is_seen[node] = true
      _ = @keep(tree, id, startup)
    }

    id += 1
  }
}

// Startup paths can make a folder real in several places. Its home should be the one that lacks the
// least, since each entry that's real only elsewhere takes an alias.
fn Layout.move_homes(edit self, tree: Tree, sizes: [Totals?], startup: Startup) {
  proved require sizes.size == tree.nodes.size
  proved require @mirrors(tree) and keeps_only_startup(@places, tree, startup)
  claim keeps_only_startup(@places, tree, startup)
  claim @mirrors(tree) and extends(@places, old @places)

  @homes = @best_homes(tree, sizes)
  for id in 1..@places.size {
    invariant @places.size == old @places.size and @places[0] == (old @places)[0]
    invariant every other, place in @places {
      place == Place { ..(old @places)[other], branch: place.branch }
        and place.branch < @places.size
    }

    invariant every done in 1..id { @places[done].branch == branch_of(@places, @homes, done) }

    @places[id].branch = branch_of(@places, @homes, id)
  }
}

fn Layout.best_homes(self, tree: Tree, sizes: [Totals?]) -> List<Size?> {
  proved require @mirrors(tree) and sizes.size == tree.nodes.size
  claim are_other_homes(result, self)

  ready = @ready_entries(tree, sizes)
  var homes = copy @homes
  for id, place in @places {
    invariant are_other_homes(homes, self)

    // Every lookup starts at the top, so that stays.
    if not place.is_kept() or place.node == top { continue }

    // Of two equals, the one that's in a home saves an alias.
    home = homes[place.node] else panic("a kept place's node has a home")
    rank = (ready[id], is_in_home(@places, homes, id))
    if rank > (ready[home], is_in_home(@places, homes, home)) { homes[place.node] = id }
  }

  homes
}

// For each kept place, how many of its entries would need no alias if it were the home. Those are
// the startup paths, and the folders that would make as good a home as any.
fn Layout.ready_entries(self, tree: Tree, sizes: [Totals?]) -> List<Size> {
  proved require @mirrors(tree) and sizes.size == tree.nodes.size
  claim result.size == @places.size

  var ready = @places.map(_ => Size(0)), most = tree.nodes.map(_ => Size(0))
  for id in @kept_innermost_first(sizes) {
    first = @places[id].first_child else panic("the place is kept")
    node = @places[id].node
    var count: Size = 0
    for index, entry in tree.nodes[node].entries() {
      child = @places[first + index]
      is_best = child.is_kept() and ready[first + index] == most[entry.node]
      if child.is_startup or is_best { count += 1 }
    }

    ready[id] = count
    most[node] = max(most[node], count)
  }

  ready
}

// A folder has more folders than anything in it. Of those that never end, the last found go first.
fn Layout.kept_innermost_first(self, sizes: [Totals?]) -> List<Size> {
  proved require @places.all(place => place.node < sizes.size)
  claim result.all(id => id < @places.size and @places[id].is_kept())

  var kept = List<Size>()
  for id, place in @places {
    if place.is_kept() { kept.push(id) }
  }

  kept.sort_with((a, b) => match (sizes[@places[a].node], sizes[@places[b].node]) {
    (some(one), some(other)) => one.folders.compare(other.folders) < 0
    (none, none) => @places[a].node > @places[b].node
    (one, _) => one is not none
  })

  kept
}

fn is_in_home(places: [Place], homes: [Size?], id: Size) -> Bool {
  parent = places[id].parent
  homes[places[parent].node] == some(parent)
}

fn branch_of(places: [Place], homes: [Size?], id: Size) -> Size {
  if is_in_home(places, homes, id) { id } else { places[places[id].parent].branch }
}

// Gives each node that has no home yet its first suitable place in a home.
fn Layout.find_homes(edit self, tree: Tree, startup: Startup, is_suitable: pure fn(Place) -> Bool) {
  proved require @mirrors(tree) and @keeps_no_more(tree, startup)
  claim @keeps_no_more(tree, startup)
  claim @mirrors(tree) and extends(@places, old @places)
  claim every id, place in @places {
    if place.branch == id and is_suitable(place) { @homes[place.node] is not none }
  }

  var id: Size = 0
  while id < @places.size {
    decreases (@homes.count(home => home is none), @places.size - id)

    if @homes[@places[id].node] is none and @places[id].branch == id and is_suitable(@places[id]) {
      _ = @keep(tree, id, startup)
    }

    id += 1
  }
}

// Makes a place real, and its node's home if that has none. Returns its first child.
fn Layout.keep(edit self, tree: Tree, id: Size, startup: Startup) -> Size {
  proved require @mirrors(tree) and id < @places.size and marks_no_more(@places, startup)
  claim marks_no_more(@places, startup)
  claim every new in old @places.size..@places.size { not @places[new].is_kept() }
  claim @mirrors(tree)
  claim @places.size >= old @places.size
  claim every other, place in old @places {
    @places[other] == if other == id { Place { ..place, first_child: result } } else { place }
  }

  claim @homes
    == (old @homes).with_item_at(@places[id].node, (old @homes)[@places[id].node] else id)

  place = @places[id]
  if place.first_child is some(first) { return first }

  is_home = @homes[place.node] is none
  if is_home { @homes[place.node] = id }

  first = @places.size
  entries = tree.nodes[place.node].entries()
  children = List.filled_by(entries.size, index => Place {
    path: child_path(place.path, entries[index].name),
    node: entries[index].node,
    parent: id,
    is_link: entries[index].is_link,
    is_startup: place.is_startup,
    branch: if is_home { first + index } else { place.branch },
  })

  // The new paths differ from all the others, because no other place has this one as its parent.
  prove every i in 0..entries.size {
    parent_path(children[i].path) == place.path
      and children[i].path != ""
      and tree.node_at(children[i].path) == children[i].node
  } by {
    parent_of_joined(place.path, entries[i].name)
  }

  // A place only gets children by being kept, and this one wasn't until now.
  prove every other in @places { other.path == "" or parent_path(other.path) != place.path }
  prove has_unique_paths(children)

  @places[id].first_child = first
  @places.append(children)
  first
}
