import cli
import io
import system
import ./expansion
import ./report
import ./source
import ./tree { top }

// Copies a tree that's full of links as plain files and folders.
type Command =
  | plan(source: cli.File)  // say what the copy would hold, and write nothing

Command is cli.Cli

// The exit codes for a request that can't be met, and for a file that can't be read or written.
const refused = 1
const failed = 2

fn run(command: Command) {
  match command {
    :plan(folder) => {
      found = source.scan(folder.path())
      io.write_stdout(report.findings(found, expansion.full_sizes(found.tree)[top]))
    }
  }
}

fn stop(exit_code: u8, message: Str) -> u8 {
  io.report(exit_code, "plaincopy: {system.unquoted_line(message)}")
}

fn main() -> u8 {
  command = cli.read<Command>("plaincopy") catch e { return cli.report(e) }
  run(command) catch failure {
    return match failure {
      source.LinkLeadsOutside(e) => stop(refused, "the link {e.link} leads outside, to {e.target}")
      io.Error(e) => stop(failed, e.unquoted())
    }
  }

  0
}
