// Why a plan loses no path and keeps the startup paths real, whichever places are aliased.
part of plan

spec fn is_finished(layout: Layout, tree: Tree, is_aliased: [Bool]) -> Bool {
  layout.mirrors(tree) and is_aliased.size == layout.places.size and has_homes(layout)
}

spec fn has_homes(layout: Layout) -> Bool {
  every place in layout.places {
    layout.homes.get(place.node) is some(some(home)) and home < layout.places.size
  }
}

spec fn is_written(place: Place, is_aliased: [Bool]) -> Bool {
  place.is_always_real() or is_aliased.get(place.branch) is some(false)
}

spec fn is_item_for(item: Item, place: Place) -> Bool {
  item.path == place.path and item.node == place.node and item.is_whole == not place.is_kept()
}

spec fn has_items(items: [Item], layout: Layout, is_aliased: [Bool]) -> Bool {
  (every item in items {
    any place in layout.places { is_item_for(item, place) and is_written(place, is_aliased) }
  })
    and every place in layout.places {
      if is_written(place, is_aliased) {
        item_at(items, place.path) is some(item) and is_item_for(item, place)
      }
    }
}

spec fn is_alias_for(alias: Alias, layout: Layout, id: Int) -> Bool {
  place = layout.places.get(id) else return false
  home = (layout.homes.get(place.node) else none) else return false
  alias.path == place.path
    and layout.places.get(home) is some(target)
    and alias.target == target.path
}

spec fn has_aliases(table: [Alias], layout: Layout, is_aliased: [Bool]) -> Bool {
  (every alias in table {
    any id in 0..is_aliased.size { is_aliased[id] and is_alias_for(alias, layout, id) }
  })
    and every id in 0..is_aliased.size {
      if is_aliased[id] {
        any alias in table { is_alias_for(alias, layout, id) }
      }
    }
}

spec fn is_plan_for(plan: Plan, tree: Tree, layout: Layout, is_aliased: [Bool]) -> Bool {
  is_finished(layout, tree, is_aliased)
    and has_items(plan.items, layout, is_aliased)
    and has_aliases(plan.table, layout, is_aliased)
}

// The path is in a full copy, so nothing below it has a place.
spec fn is_in_copy(plan: Plan, tree: Tree, layout: Layout, path: [u8], node: Int) -> Bool {
  plan.copied_at(tree, path) == node and not has_kept(layout.places, path)
}

// A lookup only ever stands at a home, or in a repeat that isn't aliased.
spec fn is_stop(layout: Layout, is_aliased: [Bool], id: Int, path: [u8], node: Int) -> Bool {
  layout.places.get(id) is some(place)
    and place.path == path
    and place.node == node
    and (layout.homes.get(node) == some(some(id)) or is_aliased.get(place.branch) is some(false))
}

proof fn finds_same(plan: Plan, tree: Tree, layout: Layout, is_aliased: [Bool], names: [Text]) {
  require is_plan_for(plan, tree, layout, is_aliased)
  claim if tree.reaches(top, names) is some(node) {
    looked_up(plan.table, names) is some(path)
      and plan.node_at(tree, path) == node
      and (is_in_copy(plan, tree, layout, path, node)
        or any id in 0..layout.places.size { is_stop(layout, is_aliased, id, path, node) })
  }

  decreases names.size

  name = names.last() else {
    prove is_stop(layout, is_aliased, 0, [], top)
    return
  }

  before = names[..names.size - 1]
  finds_same(plan, tree, layout, is_aliased, before)
  last_step(tree, top, [], names)
  folder = tree.reaches(top, before) else return
  node = tree.child(folder, name) else return
  path = looked_up(plan.table, before) else return
  no_fallback(plan, tree, layout, is_aliased, path)
  if is_in_copy(plan, tree, layout, path, folder) {
    step_in_copy(plan, tree, layout, is_aliased, path, folder, name)
    return
  }

  id = range_list(0, layout.places.size)
      .first_where(id => is_stop(layout, is_aliased, id, path, folder))
    else return
  first = layout.places[id].first_child else {
    prove is_in_copy(plan, tree, layout, path, folder)
    return
  }

  index = tree.nodes[folder].entries().find_where(entry => entry.name == name) else return
  child = first + index
  home = layout.homes[node] else return
  next = if is_aliased[child] { home } else { child }
  prove layout.places[child].path == joined(path, name) and layout.places[child].node == node
  prove redirected(plan.table, joined(path, name)) == some(layout.places[next].path.bytes)
  prove is_stop(layout, is_aliased, next, layout.places[next].path, node)
}

// No name is empty, so no place's path ends with a slash.
proof fn no_fallback(plan: Plan, tree: Tree, layout: Layout, is_aliased: [Bool], folder: [u8]) {
  require is_plan_for(plan, tree, layout, is_aliased)
  claim line_for(plan.table, folder + ['/']) is none

  prove tree.node_at(folder + ['/']) is none
}

// An entry of a full copy has no place, so it has neither an item nor an alias of its own.
proof fn step_in_copy(
  plan: Plan,
  tree: Tree,
  layout: Layout,
  is_aliased: [Bool],
  path: [u8],
  folder: Int,
  name: [u8],
) {
  require is_plan_for(plan, tree, layout, is_aliased)
    and is_in_copy(plan, tree, layout, path, folder)
  claim if tree.child(folder, name) is some(node) {
    redirected(plan.table, joined(path, name)) == joined(path, name)
      and plan.node_at(tree, joined(path, name)) == node
      and is_in_copy(plan, tree, layout, joined(path, name), node)
  }

  if tree.child(folder, name) is none { return }
  parent_of_joined(path, name)
}

proof fn all_below_is_real(
  plan: Plan,
  tree: Tree,
  layout: Layout,
  is_aliased: [Bool],
  names: [Text],
) {
  require is_plan_for(plan, tree, layout, is_aliased) and is_marked(layout.places, tree, names)
  claim plan.has_real(tree, names)

  prove every below: List<Text> {
    if tree.reaches(top, names + below) is some(node) {
      plan.node_at(tree, joined_all("", names + below)) == node
    }
  } by {
    stays_real(plan, tree, layout, is_aliased, names + below, names.size)
  }
}

// Below a marked place, each path is marked too, until it enters a full copy.
proof fn stays_real(
  plan: Plan,
  tree: Tree,
  layout: Layout,
  is_aliased: [Bool],
  names: [Text],
  depth: Int,
) {
  require is_plan_for(plan, tree, layout, is_aliased)
  require 0 <= depth <= names.size and is_marked(layout.places, tree, names[..depth])
  claim if tree.reaches(top, names) is some(node) {
    path = joined_all("", names)
    plan.node_at(tree, path) == node
      and (is_marked(layout.places, tree, names) or is_in_copy(plan, tree, layout, path, node))
  }

  decreases names.size

  if names.size == depth { return }
  (before, name) = (names[..names.size - 1], names[names.size - 1])
  stays_real(plan, tree, layout, is_aliased, before, depth)
  last_step(tree, top, "", names)
  folder = tree.reaches(top, before) else return
  path = joined_all("", before)
  if is_in_copy(plan, tree, layout, path, folder) {
    step_in_copy(plan, tree, layout, is_aliased, path, folder, name)
    return
  }

  id = layout.places.find_where(
    place => place.is_startup and place.path == path and place.node == folder
  ) else return
  first = layout.places[id].first_child else {
    prove is_in_copy(plan, tree, layout, path, folder)
    return
  }

  index = tree.nodes[folder].entries().find_where(entry => entry.name == name) else return
  child = layout.places[first + index]
  prove child.is_startup
    and child.path == joined_all("", names)
    and tree.reaches(top, names) == child.node
}

spec fn marks_have_sizes(layout: Layout, sizes: [Totals?]) -> Bool {
  every place in layout.places {
    if place.is_startup { sizes.get(place.node) is some(some(_)) }
  }
}

// A marked place is within a startup path, which was refused if it had no size.
proof fn startup_has_sizes(tree: Tree, sizes: [Totals?], layout: Layout, startup: [List<Text>]) {
  require expansion.are_full_sizes(sizes, tree)
  require layout.mirrors(tree) and layout.keeps_no_more(tree, startup)
  require every names in startup {
    is_marked(layout.places, tree, names)
      and tree.reaches(top, names) is some(node)
      and sizes.get(node) is some(some(_))
  }

  claim marks_have_sizes(layout, sizes)

  prove every place in layout.places {
    if place.is_startup { sizes.get(place.node) is some(some(_)) }
  } by {
    if startup.first_where(names => is_within(place.path, joined_all("", names))) is some(names) {
      expansion.sized_within(tree, sizes, place.path, joined_all("", names))
    }
  }
}

// Whatever is written at a path, as an item or inside one, is what the source has there.
pub proof fn has_only_source(plan: Plan, tree: Tree, path: [u8]) {
  require plan.writes_each_path_once(tree)
  claim if plan.node_at(tree, path) is some(node) { tree.node_at(path) == node }
  claim if plan.copied_at(tree, path) is some(node) { plan.node_at(tree, path) == node }
  decreases path.size

  if path.size > 0 { has_only_source(plan, tree, parent_path(path)) }
}

// Every line is for a path of the source. So once a lookup leaves those, it meets no more lines.
proof fn stays_lost(plan: Plan, tree: Tree, names: [Text]) {
  require plan.loses_no_path(tree) and plan.writes_each_path_once(tree)
  require plan.table.all(line => tree.node_at(line.path) is not none)
  require names.all(name => is_name(name))
  claim looked_up(plan.table, names) is some(path)
    and tree.node_at(path) == tree.reaches(top, names)
  claim if tree.reaches(top, names) is none { plan.finds(tree, names) is none }
  decreases names.size

  if looked_up(plan.table, names) is some(path) { has_only_source(plan, tree, path) }
  if tree.reaches(top, names) is not none { return }
  (before, name) = (names[..names.size - 1], names[names.size - 1])
  stays_lost(plan, tree, before)
  last_step(tree, top, [], names)
  path = looked_up(plan.table, before) else return
  parent_of_joined(path, name)
  prove tree.node_at(path + ['/']) is none
}

proof fn gains_none(plan: Plan, tree: Tree) {
  require plan.loses_no_path(tree) and plan.writes_each_path_once(tree)
  require plan.table.all(line => tree.node_at(line.path) is not none)
  claim plan.gains_no_path(tree)

  prove every names: List<Text> {
    if names.all(name => is_name(name)) and tree.reaches(top, names) is none {
      plan.finds(tree, names) is none
    }
  } by {
    if names.all(name => is_name(name)) { stays_lost(plan, tree, names) }
  }
}
