// What the claims about a layout mean.
part of layout

// The entries of a kept place have places, which stand for the same nodes as in the source.
pub spec fn Layout.has_children(self, tree: Tree, id: Int) -> Bool {
  place = @places.get(id) else return false
  first = place.first_child else return true
  node = tree.nodes.get(place.node) else return false
  home = (@homes.get(place.node) else none) else return false
  every index, entry in node.entries() {
    @places.get(first + index) is some(child)
      and child.node == entry.node
      and child.path == joined(place.path, entry.name)
      and (child.is_startup or not place.is_startup)
      and child.branch == if home == id { first + index } else { place.branch }
  }
}

pub spec fn has_unique_paths(places: [Place]) -> Bool {
  every j in 0..places.size {
    every i in 0..j { places[i].path != places[j].path }
  }
}

pub spec fn has_kept(places: [Place], path: [u8]) -> Bool {
  any place in places { place.is_kept() and place.path == path }
}

// What holds after each step of building a layout.
pub spec fn Layout.mirrors(self, tree: Tree) -> Bool {
  @homes.size == tree.nodes.size
    and @places.size > 0
    and @places[0].path == ""
    and @places[0].node == top
    and (@homes[top] == some(0) or (@places.size == 1 and not @places[0].is_kept()))
    and (every place in @places { place.node < @homes.size and place.branch < @places.size })
    and (every id in 0..@places.size { @has_children(tree, id) })
    and (every node, home in @homes {
      if home is some(id) {
        id < @places.size and @places[id].node == node and @places[id].is_kept()
      }
    })
    and has_unique_paths(@places)
    and (every id in 1..@places.size { has_kept(@places[..id], parent_path(@places[id].path)) })
    and (every place in @places { tree.node_at(place.path) == place.node })
}

// The path has a place that's marked for startup, and stands for the same node as in the source.
pub spec fn is_marked(places: [Place], tree: Tree, names: [Text]) -> Bool {
  any place in places {
    place.is_startup
      and place.path == joined_all("", names)
      and tree.reaches(top, names) == place.node
  }
}

// A place is always real only if it's a home, or if one of these startup paths needs it.
pub spec fn Layout.keeps_no_more(self, tree: Tree, startup: [List<Text>]) -> Bool {
  marks_no_more(@places, startup) and every id, place in @places {
    if place.is_kept() {
      @homes.get(place.node) == some(some(id))
        or place.is_startup
        or leads_to_any(tree, place.path, startup)
    }
  }
}

spec fn marks_no_more(places: [Place], startup: [List<Text>]) -> Bool {
  every place in places {
    if place.is_startup { is_within_any(place.path, startup) }
  }
}

spec fn is_within_any(path: [u8], startup: [List<Text>]) -> Bool {
  any names in startup { is_within(path, joined_all("", names)) }
}

spec fn leads_to_any(tree: Tree, path: [u8], startup: [List<Text>]) -> Bool {
  any names in startup { tree.is_on_way(path, names) }
}

// What holds until the startup paths are all marked.
spec fn keeps_only_ways(places: [Place], tree: Tree, startup: [List<Text>]) -> Bool {
  every place in places {
    if place.is_kept() { leads_to_any(tree, place.path, startup) }
  }
}

// No place is lost or changed, other than by being kept or marked.
spec fn extends(places: [Place], before: [Place]) -> Bool {
  every id, place in before {
    places.get(id) is some(now)
      and now.path == place.path
      and now.node == place.node
      and (now.is_startup or not place.is_startup)
  }
}
