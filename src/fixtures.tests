// Sets up sources for the tests.
import file_details
import io
import system

// Makes a tree in the folder app. Each line is "folder/", "link -> target" or "file = contents".
pub fn make_source(lines: [Str]) {
  io.make_folders("app")
  for line in lines {
    if line.cut_text(" -> ") is (link, some(target)) {
      file_details.make_symlink(system.any_path(target), with_parents(link))
    } else if line.cut_text(" = ") is (file, some(contents)) {
      io.save(with_parents(file), contents)
    } else {
      _ = with_parents(line)
    }
  }
}

fn with_parents(path: Str) -> Path {
  if path.cut_last('/') is (parent, some(_)) { io.make_folders(system.any_path("app/{parent}")) }
  system.any_path("app/{path}")
}
