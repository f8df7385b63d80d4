// A choice of aliases and fallbacks that knows its exact cost after each change, and can undo it.
//
// Savings don't just add up here. A home whose name falls back is written only while some line
// points to it. Only a place that a lookup can get to, which is *visited*, costs anything, apart
// from the startup paths.
//
// The search may make thousands of changes that each visit the same huge folder. So a change has to
// take time for the lines that come and go, and not for the files. A place that a lookup gets to
// just by its own path is *carried* by its folder, which keeps a total for all that it carries.
import big { Nat }
import ./aliases { Alias }
import ./audit { Evidence }
import ./fallback { Fallback }
import ./layout { Layout }
import ./plan { Item }
import ./totals { Totals }
import ./tree { Tree, top }

// `lines` counts the table's lines of all kinds.
pub data Cost { file_bytes: Nat, table_bytes: Int, lines: Int, fallbacks: Int, aliases: Int }

pub fn Cost.bytes(self) -> Nat { @file_bytes.add(Nat.from_u64(u64(@table_bytes))) }

fn Cost.add_lines(edit self, lines: Int, bytes: Int, sign: Int) {
  @lines += sign * lines
  @table_bytes += sign * bytes
}

// What's known of a place before anything is chosen.
data Facts {
  children: List<Size>,
  // The lengths of its line as an alias, and as its own path.
  alias_bytes: Int,
  own_bytes: Int,
  // It's an endless repeat, so it's aliased unless its name falls back.
  is_endless: Bool = false,
}

type Change = flip_alias(Size) | flip_fallback(Size) | add_pointers(place: Size, count: Int)

// The change that undoes this one. A flip undoes itself.
fn Change.inverse(self) -> Change {
  if self is :add_pointers(id, count) { :add_pointers(id, -count) } else { self }
}

pub type Draft {
  pub readonly layout: Layout,
  pub readonly cost: Cost,
  pub readonly permitted: List<Fallback?>,
  pub readonly is_aliased: List<Bool>,
  pub readonly falls_back: List<Bool>,
  facts: List<Facts>,
  // For each place, the home of its node, which is where an alias there would point.
  targets: List<Size>,
  // How many folders fall back on it.
  dependents: List<Int>,
  // Whether a lookup gets to it whatever is chosen.
  is_always_visited: List<Bool>,
  // How many lines of visited folders lead to it.
  pointers: List<Int>,
  // What a visit adds to the files' bytes, for the place and all that it carries.
  loads: List<Nat>,
  // Its entries that have a line, or that it carries and that have lines in them.
  with_lines: List<Set<Size>>,
  // The pointers that a change has yet to add or take away.
  pending: List<(Size, Int)> = [],
  history: List<Change> = [],
}

// The layout may be of the tree or of its merged form, and `permitted` has each place's fallback.
// `table` has the aliases to start with.
pub fn Draft.new(
  tree: Tree,
  sizes: [Totals?],
  take layout: Layout,
  take permitted: List<Fallback?>,
  table: [Alias],
) -> Draft {
  proved require layout.places.all(place => layout.homes.get(place.node) is some(some(_)))

  targets = layout.targets()
  var facts = List.filled_by(targets.size, id => facts_of(tree, layout, id, targets[id]))
  var file_bytes = Nat.zero(), loads = facts.map(_ => Nat.zero())
  for id, place in layout.places {
    if place.is_kept() and tree.nodes[place.node] is :folder(_) { continue }
    size = sizes[place.node]
    if place.is_startup {
      file_bytes = file_bytes.add(size?.bytes else panic("a startup path has no loop"))
    } else if size is some(totals) {
      loads[id] = totals.bytes
    } else {
      facts[place.branch].is_endless = true
    }
  }

  aliased = Set.of(table.map(alias => alias.path))
  table_bytes = aliases.empty_table_bytes
  var draft = Draft {
    cost: Cost { file_bytes, table_bytes, lines: 0, fallbacks: 0, aliases: 0 },
    is_always_visited: always_visited(layout, targets, permitted),
    is_aliased: layout.places.map(place => aliased.has(place.path)),
    falls_back: facts.map(_ => false),
    dependents: facts.map(_ => 0),
    pointers: facts.map(_ => 0),
    loads,
    with_lines: facts.map(_ => Set<Size>()),
    layout,
    permitted,
    targets,
    facts,
  }

  draft.price_start()
  draft
}

// No choice keeps a lookup from a home unless a name on its way can fall back. Only the top has to
// be marked, but a home that's marked isn't carried, so a change has fewer folders above it to
// update.
fn always_visited(layout: Layout, targets: [Size], permitted: [Fallback?]) -> List<Bool> {
  var is_marked = List.filled_by(targets.size, id => id == 0)
  for id in 1..targets.size {
    folder = layout.places[id].parent
    may_fall_back = permitted[folder] is some(offer) and offer.is_same[layout.position(id)]
    is_marked[id] = targets[id] == id and is_marked[folder] and not may_fall_back
  }

  is_marked
}

// Works out what each folder carries, and what the draft costs before any change.
fn Draft.price_start(edit self) {
  for id in reverse 1..@facts.size {
    folder = @layout.places[id].parent
    if @is_carried(id) { @loads[folder] = @loads[folder].add(@loads[id]) }
    @update_with_lines(id)
  }

  for id in 0..@facts.size {
    if @is_always_visited[id] { @charge_visit(id, 1) }
  }

  @settle()
}

fn facts_of(tree: Tree, layout: Layout, id: Size, target: Size) -> Facts {
  Facts {
    children: layout.children(tree, id),
    alias_bytes: line_from(layout, id, target).bytes(),
    own_bytes: line_from(layout, id, id).bytes(),
  }
}

fn line_from(layout: Layout, id: Size, target: Size) -> Alias {
  Alias { path: layout.places[id].path, target: layout.places[target].path }
}

pub fn Draft.children(self, id: Size) -> [Size] { @facts[id].children }

pub fn Draft.is_home(self, id: Size) -> Bool { @targets[id] == id }

// How a lookup gets past a name in a folder.
type Route = direct | own_line | alias | fallback

fn Draft.route(self, id: Size) -> Route {
  folder = @layout.places[id].parent
  falls_back = @falls_back[folder]
  if falls_back and @fallback_of(folder).is_same[@layout.position(id)] { return :fallback }
  if @is_aliased[id] { :alias } else if falls_back { :own_line } else { :direct }
}

// Whether it's visited without being carried.
fn Draft.stands_alone(self, id: Size) -> Bool { @is_always_visited[id] or @pointers[id] > 0 }

fn Draft.is_carried(self, id: Size) -> Bool {
  not @stands_alone(id) and @route(id) is :direct | :own_line
}

fn Draft.is_visited(self, id: Size) -> Bool {
  var carrier = id
  while @is_carried(carrier) { carrier = @layout.places[carrier].parent }
  @stands_alone(carrier)
}

fn Draft.fallback_of(self, id: Size) -> read Fallback {
  @permitted[id] else panic("a folder only has the fallback that's permitted")
}

// Whether it's a repeat that a lookup asks for by its own path, and that may be copied or aliased.
pub fn Draft.may_switch_alias(self, id: Size) -> Bool {
  place = @layout.places[id]
  place.branch == id
    and not @is_home(id)
    and not place.is_startup
    and not @facts[id].is_endless
    and @is_asked_for(id)
}

fn Draft.is_asked_for(self, id: Size) -> Bool {
  @is_visited(@layout.places[id].parent) and @route(id) is not :fallback
}

// A folder that others fall back on has no fallback itself.
pub fn Draft.may_switch_fallback(self, id: Size) -> Bool {
  @permitted[id] is some(offer)
    and @is_visited(id)
    and @dependents[id] == 0
    and not @falls_back[offer.target]
}

// Aliases a repeat that's copied, or copies one that's aliased.
pub fn Draft.switch_alias(edit self, id: Size) {
  require @may_switch_alias(id)

  @charge_repeat(id, -1)
  @record(:flip_alias(id))
  @charge_repeat(id, 1)
  @settle()
}

// Gives a folder its fallback, or takes it away.
pub fn Draft.switch_fallback(edit self, id: Size) {
  require @may_switch_fallback(id)

  @charge_visit(id, -1)
  @record(:flip_fallback(id))
  @charge_visit(id, 1)
  @settle()
}

// Each `charge_` method adds something to the cost if `sign` is 1, and takes it off if that's -1.

// A visit costs the files and the lines of the place, and of all that it carries.
fn Draft.charge_visit(edit self, id: Size, sign: Int) {
  @cost.file_bytes = shifted(@cost.file_bytes, @loads[id], sign)
  @charge_lines_below(id, sign)
}

// A repeat costs its route, and a visit too if it's copied.
fn Draft.charge_repeat(edit self, id: Size, sign: Int) {
  @charge_route(id, sign)
  if @is_carried(id) { @charge_visit(id, sign) }
}

// A folder's fallback, its entries' routes, and the same for each folder that it carries.
fn Draft.charge_lines_below(edit self, id: Size, sign: Int) {
  if @falls_back[id] {
    Fallback { target, lines, table_bytes, .. } = @fallback_of(id)
    @pending.push((target, sign))
    @cost.fallbacks += sign
    @cost.add_lines(lines, table_bytes, sign)
  }

  for index in 0..@with_lines[id].size {
    entry = @with_lines[id].key_at(index)
    @charge_route(entry, sign)
    if @is_carried(entry) { @charge_lines_below(entry, sign) }
  }
}

// The one line, if any, that gets a lookup past this place's name.
fn Draft.charge_route(edit self, id: Size, sign: Int) {
  match @route(id) {
    :own_line => @cost.add_lines(1, @facts[id].own_bytes, sign)
    :alias => {
      @pending.push((@targets[id], sign))
      @cost.aliases += sign
      @cost.add_lines(1, @facts[id].alias_bytes, sign)
    }
    :direct | :fallback => {}
  }
}

fn shifted(total: Nat, bytes: Nat, sign: Int) -> Nat {
  if sign > 0 { total.add(bytes) } else { total.checked_sub(bytes) else panic("they were counted") }
}

// Applies the pending pointers, and charges for each place that they bring into or out of reach.
// The new pointers go first, so a place that keeps one isn't counted out and in again.
fn Draft.settle(edit self) {
  while @pending.pop() is some((id, sign)) {
    was_visited = @is_visited(id)
    @record(:add_pointers(id, sign))
    if @is_visited(id) != was_visited { @charge_visit(id, sign) }
  }
}

fn Draft.record(edit self, change: Change) {
  @apply(change)
  @history.push(change)
}

// This keeps `loads` and `with_lines` right, but leaves the cost to the caller.
fn Draft.apply(edit self, change: Change) {
  match change {
    :flip_alias(id) => {
      @unload(id)
      @is_aliased[id] = not @is_aliased[id]
      @reload(id)
    }
    :flip_fallback(id) => {
      entries = copy @children(id)
      for entry in entries { @unload(entry) }
      @falls_back[id] = not @falls_back[id]
      @dependents[@fallback_of(id).target] += if @falls_back[id] { 1 } else { -1 }
      for entry in entries { @reload(entry) }
      @update_with_lines(id)
    }
    :add_pointers(id, count) => {
      @unload(id)
      @pointers[id] += count
      @reload(id)
    }
  }
}

// These two go around whatever may change a place's line, or whether it's carried.
fn Draft.unload(edit self, id: Size) { @shift_loads_above(id, -1) }

fn Draft.reload(edit self, id: Size) {
  @shift_loads_above(id, 1)
  @update_with_lines(id)
}

fn Draft.shift_loads_above(edit self, id: Size, sign: Int) {
  var carrier = id
  while @is_carried(carrier) {
    carrier = @layout.places[carrier].parent
    @loads[carrier] = shifted(@loads[carrier], @loads[id], sign)
  }
}

fn Draft.update_with_lines(edit self, id: Size) {
  var entry = id
  while entry != 0 {
    has_lines = @route(entry) is :own_line | :alias
      or (@is_carried(entry) and (@falls_back[entry] or not @with_lines[entry].is_empty()))
    folder = @layout.places[entry].parent
    edit listed = @with_lines[folder]
    has_changed = if has_lines { listed.add(entry) } else { listed.swap_remove(entry) }
    if not has_changed { return }
    entry = folder
  }
}

pub type Checkpoint { pub readonly cost: Cost, changes: Size }

pub fn Draft.checkpoint(self) -> Checkpoint { Checkpoint { cost: @cost, changes: @history.size } }

pub fn Draft.go_back(edit self, to: Checkpoint) {
  while @history.size > to.changes and @history.pop() is some(change) { @apply(change.inverse()) }
  @cost = to.cost
}

// Drops the choices that no lookup meets, so that they don't come back as lines when a fallback is
// taken away. That leaves the cost as it is, and makes the earlier checkpoints useless.
pub fn Draft.forget_unused(edit self) {
  for id in 0..@facts.size {
    is_chosen = @is_aliased[id] and not @facts[id].is_endless
    if is_chosen and not @is_asked_for(id) { @apply(:flip_alias(id)) }
    if @falls_back[id] and not @is_visited(id) { @apply(:flip_fallback(id)) }
  }

  @history.clear()
}

// What's written is what's visited, the startup paths and the folders above those.
pub fn Draft.items(self, tree: Tree) -> List<Item> {
  var is_written = List.filled_by(@facts.size, id => @is_visited(id))
  for id, place in reverse @layout.places {
    if place.is_startup or is_written[id] {
      is_written[id] = true
      is_written[place.parent] = true
    }
  }

  // An item has the source's own node and not its kind, since matching folders can differ in mode.
  var items = List<Item>(), nodes = List<Size>()
  for id, place in @layout.places {
    nodes.push(
      if id == 0 {
        top
      } else {
        tree.nodes[nodes[place.parent]].entries()[@layout.position(id)].node
      }
    )

    if is_written[id] {
      items.push(Item { path: place.path, node: nodes[id], is_whole: not place.is_kept() })
    }
  }

  items
}

pub fn Draft.evidence(self, kinds: [Size]) -> Evidence {
  var evidence = Evidence { kinds, visited: Set(), startup: Set() }
  for id, place in @layout.places {
    if @is_visited(id) { evidence.visited.add(place.path) }
    if place.is_startup { evidence.startup.add(place.path) }
  }

  evidence
}

pub fn Draft.table(self, tree: Tree) -> List<Alias> {
  var table = List<Alias>()
  for folder in 0..@facts.size {
    if not @is_visited(folder) { continue }
    if @falls_back[folder] {
      table.append(fallback.lines_for(tree, @layout, folder, @fallback_of(folder).target))
    }

    for id in @facts[folder].children {
      match @route(id) {
        :own_line => table.push(line_from(@layout, id, id))
        :alias => table.push(line_from(@layout, id, @targets[id]))
        :direct | :fallback => {}
      }
    }
  }

  table.sort_by(alias => alias.path[..])
  table
}
