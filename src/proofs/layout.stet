// What the claims about a layout mean.
part of layout

// The entries of a kept place have places, which stand for the same nodes as in the source.
pub spec fn Layout.has_children(self, tree: Tree, id: Int) -> Bool {
  place = @places.get(id) else return false
  first = place.first_child else return true
  node = tree.nodes.get(place.node) else return false
  home = (@homes.get(place.node) else none) else return false
  id < first and every index, entry in node.entries() {
    @places.get(first + index) is some(child)
      and child.node == entry.node
      and child.parent == id
      and child.path == joined(place.path, entry.name)
      and (child.is_startup or not place.is_startup)
      and child.branch == if home == id { first + index } else { place.branch }
  }
}

spec fn Layout.has_parent(self, tree: Tree, id: Int) -> Bool {
  place = @places.get(id) else return false
  parent = @places.get(place.parent) else return false
  place.parent < id and parent.is_kept() and tree.has_entry(parent.node, place.node)
}

pub spec fn has_unique_paths(places: [Place]) -> Bool {
  every j in 0..places.size {
    every i in 0..j { places[i].path != places[j].path }
  }
}

pub spec fn has_kept(places: [Place], path: [u8]) -> Bool {
  any place in places { place.is_kept() and place.path == path }
}

// What holds after each step of building a layout.
pub spec fn Layout.mirrors(self, tree: Tree) -> Bool {
  @homes.size == tree.nodes.size
    and @places.size > 0
    and @places[0].path == ""
    and @places[0].node == top
    and (@homes[top] == some(0) or (@places.size == 1 and not @places[0].is_kept()))
    and (every place in @places { place.node < @homes.size and place.branch < @places.size })
    and (every id in 0..@places.size { @has_children(tree, id) })
    and (every node, home in @homes {
      if home is some(id) {
        id < @places.size and @places[id].node == node and @places[id].is_kept()
      }
    })
    and @places[0].parent == 0
    and @places[0].branch == 0
    and (every id in 1..@places.size { @has_parent(tree, id) })
    and has_unique_paths(@places)
    and (every id in 1..@places.size { has_kept(@places[..id], parent_path(@places[id].path)) })
    and (every place in @places { tree.node_at(place.path) == place.node })
}

// The path has a place that's marked for startup, and stands for the same node as in the source.
pub spec fn is_marked(places: [Place], tree: Tree, names: [Text]) -> Bool {
  any place in places {
    place.is_startup
      and place.path == joined_all("", names)
      and tree.reaches(top, names) == place.node
  }
}

// A place is always real only if it's a home, or if one of these startup paths needs it.
pub spec fn Layout.keeps_no_more(self, tree: Tree, startup: [List<Text>]) -> Bool {
  marks_no_more(@places, startup) and every id, place in @places {
    if place.is_kept() {
      @homes.get(place.node) == some(some(id))
        or place.is_startup
        or leads_to_any(tree, place.path, startup)
    }
  }
}

spec fn marks_no_more(places: [Place], startup: [List<Text>]) -> Bool {
  every place in places {
    if place.is_startup { is_within_any(place.path, startup) }
  }
}

spec fn is_within_any(path: [u8], startup: [List<Text>]) -> Bool {
  any names in startup { is_within(path, joined_all("", names)) }
}

spec fn leads_to_any(tree: Tree, path: [u8], startup: [List<Text>]) -> Bool {
  any names in startup { tree.is_on_way(path, names) }
}

// What holds until the startup paths are all marked.
spec fn keeps_only_ways(places: [Place], tree: Tree, startup: [List<Text>]) -> Bool {
  every place in places {
    if place.is_kept() { leads_to_any(tree, place.path, startup) }
  }
}

// What holds until things that startup doesn't need get their homes.
spec fn keeps_only_startup(places: [Place], tree: Tree, startup: [List<Text>]) -> Bool {
  marks_no_more(places, startup) and every place in places {
    if place.is_kept() { place.is_startup or leads_to_any(tree, place.path, startup) }
  }
}

// The same nodes have homes as in the layout, at any of their kept places. The top's is the same.
spec fn are_other_homes(homes: [Size?], layout: Layout) -> Bool {
  homes.size == layout.homes.size
    and homes.get(top) == layout.homes.get(top)
    and every node, home in homes {
      match home {
        some(id) => layout.places.get(id) is some(place) and place.node == node and place.is_kept()
        none => layout.homes[node] is none
      }
    }
}

// Each place stands for the same node as an entry of its folder's home.
proof fn all_have_homes(layout: Layout, tree: Tree) {
  require layout.mirrors(tree)
  require every id, place in layout.places {
    if place.branch == id { layout.homes[place.node] is not none }
  }

  claim every place in layout.places { layout.homes[place.node] is not none }

  prove every id in 1..layout.places.size { layout.homes[layout.places[id].node] is not none } by {
    has_home(layout, tree, id)
  }
}

proof fn has_home(layout: Layout, tree: Tree, id: Int) {
  require layout.mirrors(tree) and 1 <= id < layout.places.size
  claim any twin, place in layout.places {
    place.branch == twin and place.node == layout.places[id].node
  }
}

// No place is lost or changed, other than by being kept or marked.
spec fn extends(places: [Place], before: [Place]) -> Bool {
  every id, place in before {
    places.get(id) is some(now)
      and now.path == place.path
      and now.node == place.node
      and (now.is_startup or not place.is_startup)
  }
}
