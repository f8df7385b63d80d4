// The entry that `--release` puts first in the table, which gives the release's name.
//
// The apps' lookup can't tell that entry from an alias, so it sends the path `version` to the path
// NAME. In most sources neither exists. A plan in which that would mislead a lookup is refused.
import big { Nat }
import ./aliases { Alias, release_key }
import ./audit
import ./matching
import ./plan { Plan }
import ./totals { Totals }
import ./tree { Tree, top }

pub type Name = Text
  where is_name(it),
    "must be 1 to 64 ASCII letters, digits, dots and hyphens, and start with a letter or a digit"

fn is_name(text: Str) -> Bool {
  1 <= text.size <= 64
    and text[0] is not '.' | '-'
    and text.bytes.all(byte => byte.is_letter() or byte.is_digit() or byte is '.' | '-')
}

// How the entry would mislead a lookup.
pub type Clash = hides_path(name: Text) | adds_path(name: Text)

fn entry_for(name: Name) -> Alias { Alias { path: release_key, target: name } }

// What the entry leaves of the limit for the rest of the output.
pub fn room_left(limit: Nat, name: Name) -> Nat {
  limit.checked_sub(Nat.from_u64(u64(entry_for(name).bytes()))) else Nat.zero()
}

// The entry takes the place of any line that has its key.
pub fn with_entry(take unnamed: Plan, tree: Tree, sizes: [Totals?], name: Name) -> Plan {
  claim if succeeds {
    result.table.first() == Alias { path: "version", target: name }
  }

  claim every startup: List<List<Text>> {
    if succeeds and (old unnamed).is_faithful(tree, sizes, startup) {
      result.is_faithful(tree, sizes, startup)
    }
  }

  // A source with neither name at its top is never refused for a clash.
  claim if fails Clash.hides_path(_) { tree.reaches(top, ["version"]) is not none }
  claim if fails Clash.adds_path(_) { tree.reaches(top, [name]) is not none }

  var table = unnamed.table.filter(line => line.path != release_key)
  table.insert(0, entry_for(name))
  named = plan.with_size(tree, sizes, take unnamed.items, table)
  if not audit.passes_lookups(named, tree, matching.kinds_of(tree, sizes)) {
    if tree.entry_named(top, release_key) is not none { fail Clash.hides_path(name) }
    if tree.entry_named(top, name) is not none { fail Clash.adds_path(name) }
    panic("the plan differs from the source")
  }

  named
}
