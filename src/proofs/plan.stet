// Why a plan loses no path, whichever places are aliased.
part of plan

spec fn is_finished(layout: Layout, tree: Tree, is_aliased: [Bool]) -> Bool {
  layout.mirrors(tree)
    and is_aliased.size == layout.places.size
    and every place in layout.places { layout.homes[place.node] is not none }
}

spec fn is_written(place: Place, is_aliased: [Bool]) -> Bool {
  place.is_always_real() or is_aliased.get(place.branch) is some(false)
}

spec fn is_item_for(item: Item, place: Place) -> Bool {
  item.path == place.path and item.node == place.node and item.is_whole == not place.is_kept()
}

spec fn has_items(items: [Item], layout: Layout, is_aliased: [Bool]) -> Bool {
  every place in layout.places {
    if is_written(place, is_aliased) {
      item_at(items, place.path) is some(item) and is_item_for(item, place)
    }
  }
}

spec fn is_alias_for(alias: Alias, layout: Layout, id: Int) -> Bool {
  place = layout.places.get(id) else return false
  home = (layout.homes.get(place.node) else none) else return false
  alias.path == place.path
    and layout.places.get(home) is some(target)
    and alias.target == target.path
}

spec fn has_aliases(table: [Alias], layout: Layout, is_aliased: [Bool]) -> Bool {
  (every alias in table {
    any id in 0..is_aliased.size { is_aliased[id] and is_alias_for(alias, layout, id) }
  })
    and every id in 0..is_aliased.size {
      if is_aliased[id] {
        any alias in table { is_alias_for(alias, layout, id) }
      }
    }
}

// A lookup only ever stands at a home, or in a repeat that isn't aliased. Every entry of such a
// place is written, or else is aliased to a home.
proof fn finds_same(
  plan: Plan,
  tree: Tree,
  layout: Layout,
  is_aliased: [Bool],
  id: Int,
  names: [Text],
) {
  require is_finished(layout, tree, is_aliased) and 0 <= id < layout.places.size
  require has_items(plan.items, layout, is_aliased) and has_aliases(plan.table, layout, is_aliased)
  require layout.homes[layout.places[id].node] == id or not is_aliased[layout.places[id].branch]
  claim if tree.reaches(layout.places[id].node, names) is some(node) {
    plan.finds(tree, layout.places[id].path, names) == node
  }

  decreases names.size

  place = layout.places[id]
  if names.size == 0 { return }
  first = place.first_child else {
    copy_has_no_alias(plan, tree, layout, is_aliased, place.path, place.node, names)
    return
  }

  index = tree.nodes[place.node].entries().find_where(entry => entry.name == names[0]) else return
  child = first + index
  home = layout.homes[layout.places[child].node] else return
  next = if is_aliased[child] { home } else { child }
  finds_same(plan, tree, layout, is_aliased, next, names[1..])
}

// Nothing below a place that isn't kept has a place, so it has no alias.
proof fn copy_has_no_alias(
  plan: Plan,
  tree: Tree,
  layout: Layout,
  is_aliased: [Bool],
  path: [u8],
  node: Int,
  names: [Text],
) {
  require is_finished(layout, tree, is_aliased) and has_aliases(plan.table, layout, is_aliased)
  require not has_kept(layout.places, path)
  claim if tree.reaches(node, names) is not none { not meets_alias(plan.table, path, names) }
  decreases names.size

  if names.size == 0 { return }
  child = tree.child(node, names[0]) else return
  parent_of_joined(path, names[0])
  copy_has_no_alias(plan, tree, layout, is_aliased, joined(path, names[0]), child, names[1..])
}
