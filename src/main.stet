import cli
import io
import system
import ./expansion
import ./plan
import ./report
import ./source
import ./tree { top }

// Copies a tree that's full of links as plain files and folders.
type Command =
  | plan(source: cli.File)  // say what the copy would hold, and write nothing

Command is cli.Cli

// The exit codes for a request that can't be met, and for a file that can't be read or written.
const refused = 1
const failed = 2

fn run(command: Command) {
  match command {
    :plan(folder) => {
      found = source.scan(folder.path())
      sizes = expansion.full_sizes(found.tree)
      io.write_stdout(report.findings(found, sizes[top]))
      io.write_stdout(report.decisions(plan.make_plan(found.tree, sizes)))
    }
  }
}

fn stop(exit_code: u8, message: Str) -> u8 {
  io.report(exit_code, "plaincopy: {system.unquoted_line(message)}")
}

fn main() -> u8 {
  command = cli.read<Command>("plaincopy") catch e { return cli.report(e) }
  run(command) catch failure {
    return match failure {
      source.LinkLeadsOutside(e) => stop(refused, "the link {e.link} leads outside, to {e.target}")
      plan.Refusal(reason) => stop(refused, report.refusal(reason))
      io.Error(e) => stop(failed, e.unquoted())
    }
  }

  0
}
