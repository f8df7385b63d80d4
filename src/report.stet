// Words what the program found and decided.
import big { Nat }
import printf
import ./aliases { Alias }
import ./expansion
import ./plan { Plan, Refusal }
import ./privacy { ShutOut }
import ./release { Clash }
import ./source { Source }
import ./totals { Totals }
import ./tree { top }

// A file's name can hold a newline or a terminal's escape codes.
fn line(text: Str) -> Text { "{printf.replace_control_chars(text)}\n" }

pub fn shown(path: Str) -> Str {
  if path == "" { "." } else { path }
}

// Numbers have no separators, so that they can be compared with what wc prints.
fn counted(count: Nat, noun: Str) -> Text {
  if count.to_u64() is some(1) { "1 {noun}" } else { "{count.decimal()} {noun}s" }
}

fn describe(size: Totals) -> Text {
  [counted(size.files, "file"), counted(size.folders, "folder"), counted(size.bytes, "byte")].join(
    ", "
  )
}

pub fn findings(source: Source, full_size: Totals?) -> Text {
  var report = ""
  for name in source.left_out {
    report += line("left out: {name.path} ({name.defect.message})")
  }

  for link in expansion.loops(source.tree) {
    folder = if link.folder == top { "" } else { "{source.path_of(link.folder)}/" }
    report += line("loop: {folder}{link.name} -> {source.path_of(link.target)}")
  }

  var stored = Totals.new(), links: u64 = 0
  for node in source.tree.nodes {
    stored = stored.plus(expansion.own_size(node))
    links += u64(node.entries().count(entry => entry.is_link))
  }

  report += line("source: {describe(stored)}, {counted(Nat.from_u64(links), "link")}")
  report + line("full expansion: {full_size.map(describe) else "never ends"}")
}

fn explain(alias: Alias) -> Text {
  target = alias.target else return "absent: {alias.path}"
  if alias.path.strip_suffix("/") is some(folder) {
    return "fallback: {shown(folder)} -> {shown(target)}"
  }

  if target == alias.path { "own: {alias.path}" } else { "alias: {alias.path} -> {shown(target)}" }
}

expect explain(Alias { path: "hi/h", target: none }) == "absent: hi/h"
expect explain(Alias { path: "hi/g", target: "hi/g" }) == "own: hi/g"
expect explain(Alias { path: "/", target: "shared" }) == "fallback: . -> shared"
expect explain(Alias { path: "hi/", target: "" }) == "fallback: hi -> ."

// A release's entry is the table's first, and isn't counted as aliased.
pub fn decisions(plan: Plan, version: Text?) -> Text {
  var report = if version is some(name) { line("version: {name}") } else { "" }
  aliased = plan.table[Int(version is not none)..]
  for alias in aliased { report += line(explain(alias)) }

  report + line("output: {describe(plan.size)}, {aliased.size} aliased")
}

pub fn refusal(reason: Refusal) -> Text {
  match reason {
    :table_name_taken => "the source has its own {aliases.file_name}, where the table has to go"
    :startup_missing(path) => "the startup path {path} isn't in the source"
    :startup_endless(path) => "the startup folder {shown(path)} has a loop in it, so it never ends"
    :over_limit(smallest) => "it can't fit: the smallest output has {counted(smallest, "byte")}"
  }
}

pub fn clash(reason: Clash) -> Text {
  match reason {
    :hides_path(name) =>
      "--release would hide the source's own version: the app would look for it at {name}"
    :adds_path(name) => "--release would make the path version lead to the source's {name}"
  }
}

// A private folder may be the target of thousands of lines.
const most_paths_named = 5

pub fn shut_out(reason: ShutOut) -> Text {
  paths = reason.folders.keys().sorted()
  var named = paths.first_items(most_paths_named).map(path => {
    "{path} leads into the private folder {reason.folders[path]}"
  })

  if paths.size > named.size { named.push("and there are more") }
  "the table would keep the group or others from files that they could read as copies: "
    + named.join("; ")
}
