// A choice of aliases and fallbacks that knows its exact cost after each change, and can undo it.
//
// Savings don't just add up here. A home whose name falls back is written only while some line
// points to it. So each place counts the ways that a lookup can get to it, its *visits*, and only
// what has a visit costs anything, apart from the startup paths.
import big { Nat }
import ./aliases { Alias }
import ./audit { Evidence }
import ./fallback { Fallback }
import ./layout { Layout }
import ./plan { Item }
import ./totals { Totals }
import ./tree { Tree, top }

// `lines` counts the table's lines of all kinds.
pub data Cost { file_bytes: Nat, table_bytes: Int, lines: Int, fallbacks: Int, aliases: Int }

pub fn Cost.bytes(self) -> Nat { @file_bytes.add(Nat.from_u64(u64(@table_bytes))) }

// What's known of a place before anything is chosen.
data Facts {
  children: List<Size>,
  // What a visit adds to the files' bytes, or none if its copy would never end.
  copy_bytes: Nat?,
  // The lengths of its line as an alias, and as its own path.
  alias_bytes: Int,
  own_bytes: Int,
  // It's an endless repeat, so it's aliased unless its name falls back.
  is_endless: Bool = false,
}

type Change = alias(Size) | fallback(Size) | visit(place: Size, count: Int)

pub type Draft {
  pub readonly layout: Layout,
  pub readonly homes: List<Size>,
  pub readonly cost: Cost,
  pub readonly permitted: List<Fallback?>,
  pub readonly is_aliased: List<Bool>,
  pub readonly falls_back: List<Bool>,
  facts: List<Facts>,
  // For each place, how many folders fall back on it.
  dependents: List<Int>,
  visits: List<Int>,
  // The visits that a change has yet to add or take away.
  pending: List<(Size, Int)> = [],
  history: List<Change> = [],
}

// The layout may be of the tree or of its merged form. `table` has the aliases to start with.
pub fn Draft.new(
  tree: Tree,
  sizes: [Totals?],
  kinds: [Size],
  take layout: Layout,
  table: [Alias],
  has_release: Bool = false,
) -> Draft {
  proved require layout.places.all(place => layout.homes.get(place.node) is some(some(_)))

  homes = layout.targets()
  var facts = List.filled_by(homes.size, id => facts_of(tree, sizes, layout, id, homes[id]))
  var file_bytes = Nat.zero()
  for id, place in layout.places {
    bytes = facts[id].copy_bytes
    if place.is_startup {
      file_bytes = file_bytes.add(bytes else panic("a startup path has no loop"))
      facts[id].copy_bytes = Nat.zero()
    } else if bytes is none {
      facts[place.branch].is_endless = true
    }
  }

  aliased = Set.of(table.map(alias => alias.path))
  table_bytes = aliases.empty_table_bytes
  var draft = Draft {
    cost: Cost { file_bytes, table_bytes, lines: 0, fallbacks: 0, aliases: 0 },
    permitted: fallback.permitted(tree, kinds, layout, has_release),
    is_aliased: layout.places.map(place => aliased.has(place.path)),
    falls_back: facts.map(_ => false),
    dependents: facts.map(_ => 0),
    visits: facts.map(_ => 0),
    pending: [(0, 1)],
    layout,
    homes,
    facts,
  }

  draft.settle()
  draft
}

fn facts_of(tree: Tree, sizes: [Totals?], layout: Layout, id: Size, home: Size) -> Facts {
  place = layout.places[id]
  is_whole = not place.is_kept() or tree.nodes[place.node] is :file(_)
  Facts {
    children: layout.children(tree, id),
    copy_bytes: if is_whole { sizes[place.node]?.bytes } else { Nat.zero() },
    alias_bytes: line_from(layout, id, home).bytes(),
    own_bytes: line_from(layout, id, id).bytes(),
  }
}

fn line_from(layout: Layout, id: Size, target: Size) -> Alias {
  Alias { path: layout.places[id].path, target: layout.places[target].path }
}

pub fn Draft.children(self, id: Size) -> [Size] { @facts[id].children }

// How a lookup gets past a name in a folder.
type Route = direct | own_line | alias | fallback

fn Draft.route(self, id: Size) -> Route {
  folder = @layout.places[id].parent
  falls_back = @falls_back[folder]
  if falls_back and @fallback_of(folder).is_same[@layout.position(id)] { return :fallback }
  if @is_aliased[id] { :alias } else if falls_back { :own_line } else { :direct }
}

fn Draft.fallback_of(self, id: Size) -> read Fallback {
  @permitted[id] else panic("a folder only has the fallback that's permitted")
}

// Whether it's a repeat that a lookup asks for by its own path, and that may be copied or aliased.
pub fn Draft.may_switch_alias(self, id: Size) -> Bool {
  place = @layout.places[id]
  place.branch == id
    and @homes[id] != id
    and not place.is_startup
    and not @facts[id].is_endless
    and @is_asked_for(id)
}

fn Draft.is_asked_for(self, id: Size) -> Bool {
  @visits[@layout.places[id].parent] > 0 and @route(id) is not :fallback
}

// A folder that others fall back on has no fallback itself.
pub fn Draft.may_switch_fallback(self, id: Size) -> Bool {
  @permitted[id] is some(offer)
    and @visits[id] > 0
    and @dependents[id] == 0
    and not @falls_back[offer.target]
}

// Aliases a repeat that's copied, or copies one that's aliased.
pub fn Draft.switch_alias(edit self, id: Size) {
  require @may_switch_alias(id)

  @count_entry(id, -1)
  @record(:alias(id))
  @count_entry(id, 1)
  @settle()
}

// Gives a folder its fallback, or takes it away.
pub fn Draft.switch_fallback(edit self, id: Size) {
  require @may_switch_fallback(id)

  @count_place(id, -1)
  @record(:fallback(id))
  @count_place(id, 1)
  @settle()
}

// Adds the cost of a visited place if `sign` is 1, and takes it off if that's -1.
fn Draft.count_place(edit self, id: Size, sign: Int) {
  bytes = @facts[id].copy_bytes else panic("a repeat that never ends isn't copied")
  @cost.file_bytes = if sign > 0 {
    @cost.file_bytes.add(bytes)
  } else {
    @cost.file_bytes.checked_sub(bytes) else panic("these bytes were counted")
  }

  if @falls_back[id] {
    Fallback { target, lines, table_bytes, .. } = @fallback_of(id)
    @pending.push((target, sign))
    @cost.fallbacks += sign
    @count_lines(lines, table_bytes, sign)
  }

  for index in 0..@facts[id].children.size { @count_entry(@facts[id].children[index], sign) }
}

fn Draft.count_entry(edit self, id: Size, sign: Int) {
  match @route(id) {
    :direct => @pending.push((id, sign))
    :own_line => {
      @pending.push((id, sign))
      @count_lines(1, @facts[id].own_bytes, sign)
    }
    :alias => {
      @pending.push((@homes[id], sign))
      @cost.aliases += sign
      @count_lines(1, @facts[id].alias_bytes, sign)
    }
    :fallback => {}
  }
}

fn Draft.count_lines(edit self, lines: Int, bytes: Int, sign: Int) {
  @cost.lines += sign * lines
  @cost.table_bytes += sign * bytes
}

// The new visits go first, so a place that stays visited isn't counted out and in again.
fn Draft.settle(edit self) {
  while @pending.pop() is some((id, sign)) {
    was_visited = @visits[id] > 0
    @record(:visit(id, sign))
    if (@visits[id] > 0) != was_visited { @count_place(id, sign) }
  }
}

fn Draft.record(edit self, change: Change) {
  @apply(change, 1)
  @history.push(change)
}

// With a `sign` of -1, it undoes the change.
fn Draft.apply(edit self, change: Change, sign: Int) {
  match change {
    :alias(id) => @is_aliased[id] = not @is_aliased[id]
    :fallback(id) => {
      @falls_back[id] = not @falls_back[id]
      @dependents[@fallback_of(id).target] += if @falls_back[id] { 1 } else { -1 }
    }
    :visit(id, count) => @visits[id] += sign * count
  }
}

pub type Checkpoint { pub readonly cost: Cost, changes: Size }

pub fn Draft.checkpoint(self) -> Checkpoint { Checkpoint { cost: @cost, changes: @history.size } }

pub fn Draft.go_back(edit self, to: Checkpoint) {
  while @history.size > to.changes and @history.pop() is some(change) { @apply(change, -1) }
  @cost = to.cost
}

// Drops the choices that no lookup meets, so that they don't come back as lines when a fallback is
// taken away. That leaves the cost as it is, and makes the earlier checkpoints useless.
pub fn Draft.forget_unused(edit self) {
  for id in 0..@facts.size {
    if @is_aliased[id] and not @is_asked_for(id) { @is_aliased[id] = @facts[id].is_endless }
    if @falls_back[id] and @visits[id] == 0 { @apply(:fallback(id), 1) }
  }

  @history.clear()
}

// What's written is what's visited, the startup paths and the folders above those.
pub fn Draft.items(self, tree: Tree) -> List<Item> {
  var is_written = @visits.map(count => count > 0)
  for id, place in reverse @layout.places {
    if place.is_startup or is_written[id] {
      is_written[id] = true
      is_written[place.parent] = true
    }
  }

  // An item has the source's own node and not its kind, since matching folders can differ in mode.
  var items = List<Item>(), nodes = List<Size>()
  for id, place in @layout.places {
    nodes.push(
      if id == 0 {
        top
      } else {
        tree.nodes[nodes[place.parent]].entries()[@layout.position(id)].node
      }
    )

    if is_written[id] {
      items.push(Item { path: place.path, node: nodes[id], is_whole: not place.is_kept() })
    }
  }

  items
}

pub fn Draft.evidence(self, kinds: [Size]) -> Evidence {
  var evidence = Evidence { kinds, visited: Set(), startup: Set() }
  for id, place in @layout.places {
    if @visits[id] > 0 { evidence.visited.add(place.path) }
    if place.is_startup { evidence.startup.add(place.path) }
  }

  evidence
}

pub fn Draft.table(self, tree: Tree) -> List<Alias> {
  var table = List<Alias>()
  for folder, count in @visits {
    if count == 0 { continue }
    if @falls_back[folder] {
      table.append(fallback.lines_for(tree, @layout, folder, @fallback_of(folder).target))
    }

    for id in @facts[folder].children {
      match @route(id) {
        :own_line => table.push(line_from(@layout, id, id))
        :alias => table.push(line_from(@layout, id, @homes[id]))
        :direct | :fallback => {}
      }
    }
  }

  table.sort_by(alias => alias.path[..])
  table
}
