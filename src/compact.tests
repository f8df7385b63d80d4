import random
import ./aliases { Alias }
import ./cases { Case }
import ./fixtures { TreeOfLookalikes, do_match, doubling_chain, link, renamed, stored }
import ./outcome {
  bytes_of, check_searched_plan, join, needed_at_startup, next_path, parent_of, pick_startup,
}
import ./plan { Refusal }
import ./release
import ./tree { Entry, Node, parse_path }

// The plan without the option, or none if that's over the limit.
fn Case.plain_within(self, limit: u64) -> Plan? {
  @plan(limit) catch Refusal.over_limit(_) { none }
}

// What a refusal of this limit gives, or none if it's met.
fn Case.refusal(self, limit: u64) -> u64? {
  _ = @search_alone(limit) catch Refusal.over_limit(smallest) { return smallest.to_u64() }
  none
}

fn Case.node_at(self, path: Str) -> Size {
  @tree.follow(parse_path(path)) else panic("{path} isn't in the source")
}

type Table = Map<Text, Text?>

// A plain model of the output for any table: the startup paths, and all that a lookup gets to.
// Returns its bytes, or none if it never ends.
fn Case.bytes_with(self, table: Table) -> u64? {
  var written = Set<Text>(), waiting: List<Text> = [""]
  while waiting.pop() is some(real) {
    if not written.add(real) { continue }
    if real.count("/") > 2 * @tree.nodes.size + 200 or written.size > 2000 { return none }
    if table.get("{real}/") is some(some(other)) { waiting.push(other) }
    for entry in @tree.nodes[@node_at(real)].entries() {
      waiting.push(next_path(table, real, entry.name) else panic("a path is lost"))
    }
  }

  written.extend(needed_at_startup(@tree, @startup).keys())
  var bytes = u64(aliases.encode(table.map((path, target) => Alias { path, target })).size)
  for path in written {
    if @tree.nodes[@node_at(path)] is :file(size) { bytes += size }
  }

  bytes
}

fn Case.fits(self, table: Table, limit: u64) -> Bool {
  @bytes_with(table) is some(bytes) and bytes <= limit
}

fn is_alias(key: Str, target: Text?) -> Bool {
  not key.ends_with("/") and target is some(other) and other != key
}

// The table once this folder falls back on the other, by README.md's words. Its aliases stay for
// the names that differ.
fn Case.with_fallback(self, table: Table, folder: Str, other: Str) -> Table {
  sizes = expansion.full_sizes(@tree)
  (mine, theirs) = (@tree.nodes[@node_at(folder)].entries(), @tree.nodes[@node_at(other)].entries())
  var changed = table.filter((key, _) => parent_of(key) != folder)
  changed["{folder}/"] = other
  for entry in theirs {
    if not mine.any(own => own.name == entry.name) { changed[join(folder, entry.name)] = none }
  }

  for own in mine {
    if theirs.any(
      entry => entry.name == own.name and do_match(@tree, sizes, entry.node, own.node)
    ) {
      continue
    }

    path = join(folder, own.name)
    changed[path] = if table.get(path) is some(target) and is_alias(path, target) {
      target
    } else {
      path
    }
  }

  @with_release(changed)
}

fn Case.with_release(self, take table: Table) -> Table {
  if @version is some(name) { table["version"] = name }
  table
}

fn Case.check_choice(self, chosen: Plan, limit: u64) {
  table: Table = Map.of(chosen.table, line => (line.path, line.target))
  expect @bytes_with(table) == bytes_of(chosen)

  bases = table.filter_map((key, target) => if key.ends_with("/") { target } else { none })
  for key, target in table {
    if @version is not none and key == "version" { continue }
    folder = parent_of(key)
    if key.ends_with("/") {
      // It has just the lines that it needs, isn't part of a chain, and can't be done without.
      expect @with_fallback(table, folder, target else panic("it has no target")) == table
      expect not bases.has(folder)
      copied = table.filter((other, to) => parent_of(other) != folder or is_alias(other, to))
      expect not @fits(copied, limit)
    } else if is_alias(key, target) {
      var copied = copy table
      if table.has("{folder}/") { copied[key] = key } else { copied.swap_remove(key) }
      expect not @fits(copied, limit)
    } else {
      expect table.has("{folder}/")
    }
  }

  // No permitted fallback would take fewer lines within the limit.
  sizes = expansion.full_sizes(@tree)
  room = limit - (@version.map(name => u64("\n\"version\": \"{name}\",".size)) else 0)
  kinds = matching.kinds_of(@tree, sizes)
  goal = Goal { startup: @startup, limit: Nat.from_u64(room), has_release: @version is not none }
  best = best_draft(@tree, sizes, kinds, goal)
  for id, permitted in best.permitted {
    offer = permitted else continue
    (folder, other) = (best.layout.places[id].path, best.layout.places[offer.target].path)
    if table.has("{folder}/") { expect table["{folder}/"] == other }
    if bases.has(folder) or table.has("{other}/") { continue }
    changed = @with_fallback(table, folder, other)
    expect changed.size >= table.size or not @fits(changed, limit)
  }
}

test "the rules hold at each limit from the smallest up" (
  recipe: TreeOfLookalikes,
  picks: List<u8>,
  extras: (u8, u16),
) {
  check_limits(recipe.tree(), picks, extras)
}

// Generated recipes are mostly short, and the rules only get in each other's way in a crowded tree.
test "the rules hold in crowded trees" (seed: u64) {
  var rng = random.new(seed)
  recipe = TreeOfLookalikes.drawn(edit rng)
  picks = rng.bytes(Size(rng.below(4)))
  check_limits(recipe.tree(), picks, (u8(rng.below(256)), u16(rng.below(65536))))
}

// Moves the tree into the folder shared. The top links to all that's in there but `version`, which
// takes a null if the top falls back.
fn with_links_at_top(inner: Tree) -> Tree {
  moved = inner.nodes.map(node => {
    :folder(entries) = node else return node
    Node.folder(entries.map(entry => Entry { ..entry, node: entry.node + 1 }))
  })

  var names = moved[0].entries().filter(entry => entry.name != "version")
  for edit entry in names { entry.is_link = true }
  names.push(stored("shared", 1))
  Tree { nodes: [Node.folder(names)] + moved }
}

test "the rules hold with a release, where folders below the top have a version" (seed: u64) {
  var rng = random.new(seed)
  tree = with_links_at_top(renamed(TreeOfLookalikes.drawn(edit rng).tree(), "a", "version"))
  picks = rng.bytes(Size(rng.below(4)))
  check_limits(tree, picks, (u8(rng.below(256)), u16(rng.below(65536))), "4.2.0")
}

fn check_limits(tree: Tree, picks: [u8], extras: (u8, u16), name: release.Name? = none) {
  case = Case { tree, startup: pick_startup(tree, picks), version: name }
  largest = case.plan(has_fallbacks: true)
  expect case.plan() == largest

  smallest = case.refusal(0) else panic("even the empty table has 3 bytes")
  expect case.refusal(smallest - 1) == smallest and case.plain_within(smallest - 1) is none
  expect bytes_of(case.search_alone(smallest)) == smallest

  between = smallest + u64(extras.1) * 97 % (bytes_of(largest) - smallest + 1)
  for limit in [smallest, smallest + u64(extras.0), between, bytes_of(largest)] {
    chosen = case.search_alone(limit)
    expect bytes_of(chosen) <= limit
    check_searched_plan(tree, chosen, case.startup, name)
    case.check_choice(chosen, limit)

    // The plan without the option is hardest to equal where it has no room to spare.
    plain = case.plain_within(limit) else continue
    expect chosen.table.size <= plain.table.size
    expect case.search_alone(bytes_of(plain)).table.size <= plain.table.size
  }
}

fn lines_of(chosen: Plan) -> List<Text> {
  chosen.table.map(line => "{line.path} {line.target else "null"}")
}

// hi stores d, and shared links to it. If `has_other` is set, so does a link at the top.
fn with_file_in_language(has_other: Bool) -> Case {
  var names: List<Entry> = [stored("hi", 1), stored("shared", 2)]
  if has_other { names.push(link("z", 6)) }
  hi: List<Entry> = [link("a", 3), link("b", 4), link("c", 5), stored("d", 6), stored("e", 7)]
  shared: List<Entry> = [stored("a", 3), stored("b", 4), stored("c", 5), link("d", 6)]
  folders: List<Node> = [:folder(names), :folder(hi), :folder(shared)]
  Case { tree: Tree { nodes: folders + List.filled(5, Node.file(1000)) } }
}

test "a name that falls back is written only if an alias needs it there" {
  alone = with_file_in_language(false).search_alone(5100)
  expect lines_of(alone) == ["hi/ shared", "hi/e hi/e"]
  expect not alone.items.any(item => item.path == "hi/d")

  needed = with_file_in_language(true).search_alone(5100)
  expect lines_of(needed) == ["hi/ shared", "hi/e hi/e", "shared/d hi/d", "z hi/d"]
  expect needed.items.any(item => item.path == "hi/d")
}

test "a limit is met that only the targets without the option meet" {
  // Merging would point the three links to the long name.
  long = "s".repeat(100)
  names: List<Entry> = [stored("a", 1), link("b", 1), link("c", 1), link("d", 1), stored(long, 2)]
  case = Case {
    tree: Tree {
      nodes: [:folder(names), :folder([link("x", 3)]), :folder([stored("x", 3)]), :file(500)],
    },
  }

  expect case.refusal(0) == 643
  expect lines_of(case.search_alone(643)) == ["a/ {long}", "b a", "c a", "d a"]
}

test "a huge blowup is brought under the limit, or refused with its exact size" {
  tree = doubling_chain(70, bytes: 1000)
  expect Case { tree }.search_alone(20_000).table.size == 67
  smallest = Nat.parse_decimal("1180591620717411303424003") else panic("it's a number")
  _ = Case { tree, startup: [[]] }.search_alone(20_000) catch Refusal(reason) {
    expect reason == :over_limit(smallest)
    return
  }

  panic("it should have been refused")
}
