import ./cases { Case }
import ./fixtures { TreeOfLookalikes, do_match, renamed }
import ./outcome { carry_out, next_path, pick_startup, size_on_disk }
import ./plan { Refusal }
import ./privacy { ShutOut }
import ./expansion

// Whether the path `version`, or one below it, leads to something else than it does in the source.
fn misleads(tree: Tree, table: Map<Text, Text?>, output: Map<Text, Size>, name: Str) -> Bool {
  start = tree.follow(["version"]) else return output.has(name)
  sizes = expansion.full_sizes(tree)
  var seen = Set<(Text, Size)>(), waiting: List<(Text, Size)> = [(name, start)]
  while waiting.pop() is some((real, node)) {
    if not seen.add((real, node)) { continue }
    if not do_match(tree, sizes, output.get(real) else return true, node) { return true }
    for entry in tree.nodes[node].entries() {
      waiting.push((next_path(table, real, entry.name) else return true, entry.node))
    }
  }

  false
}

// The trees have few names, so `version` and the release's are often at the top.
test "a release adds its entry to the plan without it, unless that would mislead a lookup" (
  recipe: TreeOfLookalikes,
  picks: List<u8>,
  limit: u16?,
) {
  tree = renamed(recipe.tree(), each("a", "c"), "version")
  startup = pick_startup(tree, picks)
  name = each("4.2.0", "version", "b", "c")
  room = limit.map(bytes => u64(bytes % 4000))
  unnamed = Case { tree, startup }.unfinished_plain(room)
  others = unnamed.table.filter(line => line.path != "version")
  output = carry_out(tree, unnamed)
  table: List<Alias> = [Alias { path: "version", target: name }] + others
  size = size_on_disk(tree, Plan { ..unnamed, table }, output)
  is_misleading = misleads(tree, Map.of(table, line => (line.path, line.target)), output, name)

  allowed = room.map(bytes => bytes + u64("\n\"version\": \"{name}\",".size))
  chosen = Case { tree, startup, version: name }.plan(allowed) catch failure {
    match failure {
      Clash(_) => expect is_misleading
      Refusal(reason) => {
        expect not is_misleading and reason == :over_limit(size.bytes)
        expect allowed is some(bytes) and size.bytes.compare(Nat.from_u64(bytes)) > 0
      }
      ShutOut(_) => panic("no folder is private")
    }

    return
  }

  expect not is_misleading and chosen == Plan { items: unnamed.items, table, size }
  expect allowed is not some(bytes) or size.bytes.compare(Nat.from_u64(bytes)) <= 0
}
