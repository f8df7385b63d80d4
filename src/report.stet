// Words what the program found and decided.
import printf
import ./source { Source }

// A file's name can hold a newline or a terminal's escape codes.
fn line(text: Str) -> Text { "{printf.replace_control_chars(text)}\n" }

pub fn findings(source: Source) -> Text {
  var report = ""
  for name in source.left_out {
    report += line("left out: {name.path} ({name.defect.message})")
  }

  nodes = source.tree.nodes
  files = nodes.count(node => node is :file(_)).with_noun("file", "files")
  folders = nodes.count(node => node is :folder(_)).with_noun("folder", "folders")
  links = nodes.sum(node => node.entries().count(entry => entry.is_link)).with_noun("link", "links")
  report + line("source: {files}, {folders}, {links}")
}
