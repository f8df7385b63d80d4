// The alias table that the app reads: a JSON object from each aliased path to the real one.
import json
import ./tree { child_path, joined }

pub const file_name = "aliases.json"

pub data Alias { path: Text, target: Text }

// A table's size is this plus its entries' sizes, so each alias can be priced by itself.
pub const empty_table_bytes = 3

pub spec fn line_bytes(path: [u8], target: [u8]) -> Int {
  json.quoted(path).size + json.quoted(target).size + 4
}

pub spec fn table_bytes(table: [Alias]) -> Int {
  empty_table_bytes + table.sum(alias => line_bytes(alias.path, alias.target))
}

pub fn Alias.bytes(self) -> Int {
  claim result == line_bytes(@path, @target)

  json.quote(@path).size + json.quote(@target).size + 4
}

pub fn encode(table: [Alias]) -> Text {
  claim result.size == table_bytes(table)

  var text = "\{"
  for index, alias in table {
    text += "\n{json.quote(alias.path)}: {json.quote(alias.target)}"
    text += if index + 1 < table.size { "," } else { "\n" }
  }

  text + "}\n"
}

pub fn decode(text: [u8]) -> Map<Text, Text> { json.decode<Map<Text, Text>>(text) }

// The lookup that README.md gives for the app. A target is always a real path, so it isn't looked
// up again, and even a loop takes one step for each name.
pub spec fn looked_up(table: [Alias], names: [Text]) -> [u8] {
  name = names.last() else return []
  redirected(table, joined(looked_up(table, names[..names.size - 1]), name))
}

pub spec fn redirected(table: [Alias], path: [u8]) -> [u8] {
  if table.find_where(alias => alias.path == path) is some(index) {
    table[index].target
  } else {
    path
  }
}

// The map has the table's lines and no others, in any order.
pub spec fn has_same_lines(targets: Map<Text, Text>, table: [Alias]) -> Bool {
  (every alias in table { targets.get(alias.path) == alias.target })
    and every path, _ in targets { table.any(alias => alias.path == path) }
}

// Returns where the path with these names is in the output.
pub fn resolve(targets: Map<Text, Text>, names: [Text]) -> Text {
  claim every table: List<Alias> {
    if has_same_lines(targets, table) { result == looked_up(table, names) }
  }

  var path = ""
  for name in names {
    path = child_path(path, name)
    if targets.get(path) is some(target) { path = target }
  }

  path
}
