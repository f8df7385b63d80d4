// Makes the plan for `--release`, whose table starts with the release's name.
//
// The apps' lookup can't tell that entry from an alias, so it sends the path `version` to the path
// NAME. In most sources neither exists. A plan in which that would mislead a lookup is refused.
import big { Nat }
import ./aliases { Alias, release_key }
import ./audit
import ./compact
import ./expansion
import ./matching
import ./plan { Plan, Refusal, Request }
import ./totals { Totals }
import ./tree { Tree, top }

pub type Name = Text
  where is_name(it),
    "must be 1 to 64 ASCII letters, digits, dots and hyphens, and start with a letter or a digit"

fn is_name(text: Str) -> Bool {
  1 <= text.size <= 64
    and text[0] is not '.' | '-'
    and text.bytes.all(byte => byte.is_letter() or byte.is_digit() or byte is '.' | '-')
}

// How the entry would mislead a lookup.
pub type Clash = hides_path(name: Text) | adds_path(name: Text)

pub fn make_plan(
  tree: Tree,
  sizes: [Totals?],
  request: Request,
  name: Name,
  has_fallbacks: Bool,
) -> Plan {
  proved require expansion.are_full_sizes(sizes, tree)
  claim if succeeds {
    result.table.first() == Alias { path: "version", target: name }
  }

  claim if succeeds { result.gives_same_files(tree) and result.gains_no_path(tree) }
  claim if succeeds {
    result.adds_up(tree, sizes) and result.writes_each_path_once(tree)
  }

  claim if succeeds {
    every names in request.startup { result.has_real(tree, names) }
  }

  claim if succeeds { request.allows(result.size.bytes.value()) }

  // A source with neither name at its top is never refused for a clash.
  claim if fails Clash.hides_path(_) { tree.reaches(top, ["version"]) is not none }
  claim if fails Clash.adds_path(_) { tree.reaches(top, [name]) is not none }

  entry = Alias { path: release_key, target: name }
  entry_bytes = Nat.from_u64(u64(entry.bytes()))
  room = request.limit.map(limit => limit.checked_sub(entry_bytes) else Nat.zero())
  unnamed = if has_fallbacks and room is some(bytes) {
    compact.closest_plan(tree, sizes, compact.Goal {
      startup: request.startup,
      limit: bytes,
      has_release: true,
    })
  } else {
    plan.closest_plan(tree, sizes, Request { ..request, limit: room })
  }

  var table = unnamed.table.filter(line => line.path != release_key)
  table.insert(0, entry)
  chosen = plan.with_size(tree, sizes, unnamed.items, table)
  if not audit.passes_lookups(chosen, tree, matching.kinds_of(tree, sizes)) {
    if tree.entry_named(top, release_key) is not none { fail Clash.hides_path(name) }
    if tree.entry_named(top, name) is not none { fail Clash.adds_path(name) }
    panic("the plan differs from the source")
  }

  if request.limit is some(limit) and chosen.size.bytes.compare(limit) > 0 {
    fail Refusal.over_limit(chosen.size.bytes)
  }

  chosen
}
