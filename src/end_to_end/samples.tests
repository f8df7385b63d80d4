// Sources that several subjects' tests use, as lines for `with_source`.

// One link to a folder, and one loop.
pub const shop: List<Text> = ["shared/logo = 12345", "hi/pictures -> ../shared", "hi/home -> .."]

// Repeats of 1,000 bytes, of 100 and of 1.
pub const catalog: List<Text> = [
  "banners/sale = {"s".repeat(1000)}",
  "icons/cart = {"c".repeat(100)}",
  "dot = .",
  "hi/banners -> ../banners",
  "hi/dot -> ../dot",
  "hi/icons -> ../icons",
]

// The first example in README.md.
pub const first_example: List<Text> = [
  "pictures/logo.png = {"l".repeat(1000)}",
  "pictures/sale.png = {"s".repeat(50_000)}",
  "hi/pictures -> ../pictures",
  "ta/pictures -> ../pictures",
]

// The example of `--fallbacks` in README.md. ta links to each shared file, and hi has its own g and
// no h.
pub fn languages() -> List<Text> {
  var lines: List<Text> = ["hi/g = {"G".repeat(1000)}"]
  for name in ["a", "b", "c", "d", "e", "f", "g", "h"] {
    lines.append(["shared/{name} = {name.repeat(1000)}", "ta/{name} -> ../shared/{name}"])
    if name < "g" { lines.push("hi/{name} -> ../shared/{name}") }
  }

  lines
}

// One file for each letter.
pub fn files_in(folder: Str, letters: Str, bytes: Size = 1000) -> List<Text> {
  letters.char_list().map(name => "{folder}/{name} = {"x".repeat(bytes)}")
}

// One link for each letter, to the file of that name in `target`.
pub fn links_in(folder: Str, target: Str, letters: Str) -> List<Text> {
  letters.char_list().map(name => "{folder}/{name} -> ../{target}/{name}")
}
