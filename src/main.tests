// Reading the command line. The other tests that run main are in end_to_end/, by subject.
import server/scenarios { CommandResult, run_command }
import ./end_to_end/helpers { exists, with_source }
import ./end_to_end/samples { first_example }

test "an option that has one value is malformed if it's given twice" with scenarios {
  (name, options) = each(
    ("--limit", "--limit 100 --limit 1MB"),
    ("--limit", "--limit 1MB --fallbacks --limit=1MB"),
    ("--release", "--release 4.2.0 --release 4.2.0"),
  )
  with_source(first_example, () => {
    stderr = "plaincopy: {name} was given twice (see --help)\n"
    for command in ["plan app", "write app out"] {
      expect run_command("{command} {options}") == CommandResult { exit_code: 2, stderr }
    }

    expect not exists("out")
  })
}
