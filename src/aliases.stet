// The alias table that the app reads: a JSON object from each aliased path to the real one.
import json
import ./tree { child_path }

pub const file_name = "aliases.json"

pub data Alias { path: Text, target: Text }

// A table's size is this plus its entries' sizes, so each alias can be priced by itself.
pub const empty_table_bytes = 3

pub fn Alias.bytes(self) -> Int { json.quote(@path).size + json.quote(@target).size + 4 }

pub fn encode(table: [Alias]) -> Text {
  claim result.size == empty_table_bytes + table.sum(alias => alias.bytes())

  var text = "\{"
  for index, alias in table {
    text += "\n{json.quote(alias.path)}: {json.quote(alias.target)}"
    text += if index + 1 < table.size { "," } else { "\n" }
  }

  text + "}\n"
}

pub fn decode(text: [u8]) -> Map<Text, Text> { json.decode<Map<Text, Text>>(text) }

// Returns where the path with these names is in the output. The app has to do the same. A target is
// always a real path, so it isn't looked up again, and even a loop takes one step for each name.
pub fn resolve(targets: Map<Text, Text>, names: [Text]) -> Text {
  var path = ""
  for name in names {
    path = child_path(path, name)
    if targets.get(path) is some(target) { path = target }
  }

  path
}
