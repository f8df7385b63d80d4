// The alias table that the app reads: a JSON object from each aliased path to the real one.
import json
import ./tree { child_path, joined }

pub const file_name = "aliases.json"

// The key of the entry that names the release.
pub const release_key = "version"

// A line of the table. With no target, it says that there's nothing at this path.
pub data Alias { path: Text, target: Text? }

// The line with this path names the folder that has whatever this one has no line for.
pub fn fallback_key(folder: Str) -> Text { "{folder}/" }

// A table's size is this plus its entries' sizes, so each alias can be priced by itself.
pub const empty_table_bytes = 3

pub spec fn line_bytes(path: [u8], target: Text?) -> Int {
  json.quoted(path).size + 4 + if target is some(real) { json.quoted(real).size } else { 4 }
}

pub spec fn table_bytes(table: [Alias]) -> Int {
  empty_table_bytes + table.sum(alias => line_bytes(alias.path, alias.target))
}

pub fn Alias.bytes(self) -> Int {
  claim result == line_bytes(@path, @target)

  json.quote(@path).size + @encoded_target().size + 4
}

fn Alias.encoded_target(self) -> Text {
  if @target is some(real) { json.quote(real) } else { "null" }
}

pub fn encode(table: [Alias]) -> Text {
  claim result.size == table_bytes(table)

  var text = "\{"
  for index, alias in table {
    text += "\n{json.quote(alias.path)}: {alias.encoded_target()}"
    text += if index + 1 < table.size { "," } else { "\n" }
  }

  text + "}\n"
}

pub fn decode(text: [u8]) -> Map<Text, Text?> { json.decode<Map<Text, Text?>>(text) }

// The lookup that README.md gives for the app, which is none if it meets a null. A target is always
// a real path, so it isn't looked up again, and even a loop takes one step for each name.
pub spec fn looked_up(table: [Alias], names: [Text]) -> [u8]? {
  name = names.last() else return some([])
  stepped(table, try looked_up(table, names[..names.size - 1]), name)
}

pub spec fn stepped(table: [Alias], folder: [u8], name: [u8]) -> [u8]? {
  if line_for(table, joined(folder, name)) is none
      and line_for(table, folder + ['/']) is some(line) {
    return redirected(table, joined(try line.target, name))
  }

  redirected(table, joined(folder, name))
}

pub spec fn redirected(table: [Alias], path: [u8]) -> [u8]? {
  line = line_for(table, path) else return path
  (try line.target).bytes
}

pub spec fn line_for(table: [Alias], path: [u8]) -> Alias? {
  table[try table.find_where(alias => alias.path == path)]
}

// The map has the table's lines and no others, in any order.
pub spec fn has_same_lines(targets: Map<Text, Text?>, table: [Alias]) -> Bool {
  (every alias in table { targets.get(alias.path) == some(alias.target) })
    and every path, _ in targets { table.any(alias => alias.path == path) }
}

// Returns where the path with these names is in the output, or none if the table withholds it.
pub fn resolve(targets: Map<Text, Text?>, names: [Text]) -> Text? {
  claim every table: List<Alias> {
    if has_same_lines(targets, table) { is_same_path(result, looked_up(table, names)) }
  }

  var path: Text? = ""
  for name in names {
    if path is some(folder) { path = step(targets, folder, name) }
  }

  path
}

// One step of the lookup, from a real folder.
pub fn step(targets: Map<Text, Text?>, folder: Str, name: Str) -> Text? {
  claim every table: List<Alias> {
    if has_same_lines(targets, table) { is_same_path(result, stepped(table, folder, name)) }
  }

  var path = child_path(folder, name)
  if not targets.has(path) and targets.get(fallback_key(folder)) is some(other) {
    path = child_path(try other, name)
  }

  if targets.get(path) is some(target) { target } else { path }
}

pub spec fn is_same_path(found: Text?, path: [u8]?) -> Bool {
  if found is some(text) { path is some(bytes) and text == bytes } else { path is none }
}
