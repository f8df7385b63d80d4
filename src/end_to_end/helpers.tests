// The tests in this folder run the real main on a simulated machine, with a file for each subject.
// These are the helpers that they share, and samples.tests has the sources that they share.
import file_details
import io
import system
import server/scenarios { main_host, run_command }
import ../fixtures { make_source }
import ../main

// Runs the scene on a machine that has this source in the folder app. `make_source` explains the
// lines.
pub fn with_source(lines: [Text], scene: fn()) {
  scenarios.run(main.main, autostart: false, () => {
    main_host().run_function(() => make_source(lines))
    scene()
  })
}

pub fn set_mode(path: Str, mode: Int) {
  main_host().run_function(() => file_details.chmod(system.any_path(path), mode))
}

pub fn exists(path: Path) -> Bool { main_host().run_function(() => io.exists(path)) }

pub fn names_in(folder: Path) -> List<Text> {
  main_host().run_function(() => io.list_names(folder))
}

// Each path below out, with a file's contents.
pub fn listing() -> List<Text> {
  main_host().run_function(() => {
    folder = io.Folder.open_to_read("out")
    folder.walk(enter: _ => true).map(entry => {
      if entry.stat.kind is :folder {
        "{entry.name}/"
      } else {
        "{entry.name} = {folder.read_text(entry.name)}"
      }
    })
  })
}

// What plan prints after the source and its full expansion.
pub fn decisions(options: Str) -> List<Text> {
  result = run_command("plan app {options}")
  expect result.exit_code == 0
  result.stdout.lines()[2..].map(line => "{line}")
}

// The lines of the report that are about the table, with `--fallbacks` and this limit.
pub fn table_at(limit: Int) -> List<Text> {
  decisions("--fallbacks --limit {limit}").filter(line => not line.starts_with("output"))
}
