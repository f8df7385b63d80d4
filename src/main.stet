import big { Nat }
import cli
import error
import file_trees
import io
import json
import settings
import sockets
import system
import ./access
import ./aliases
import ./expansion
import ./output
import ./plan { Plan }
import ./planner
import ./privacy
import ./release
import ./report
import ./source { Source }
import ./tree { InvalidPath, parse_path, top }

// All that a run does to the disk is to save one new tree of plain files and folders.
claim never uses files except [
  files.read,
  file_trees.save_tree_with,
  file_trees.TreeWriter.add_file,
  file_trees.TreeWriter.add_folder,
]

claim before file_trees.save_tree_with(_, options, _) {
  options.durable and not options.replace_target and not options.allow_empty_target
}

// No clock cuts the cleanup after a signal short, since it takes as long as the tree is large.
claim before sockets.until_signal(_, grace, _) { grace >= 365 * 24h }

// Copies a tree that's full of links as plain files and folders.
type Command =
  | plan(source: cli.File, Options)  // say what the copy would hold, and write nothing
  | write(source: cli.File, out: cli.File, Options)  // say the same, and make the copy
  | find(out: cli.File, path: Text)  // say where a path of the source is in a copy

data Options {
  limit: Limit?,            // the most bytes that the copy may have, such as 40MB or 38MiB
  startup: List<cli.File>,  // a list of the paths that have to be real, one on each line
  outside: List<cli.File>,  // another folder that links may lead into
  fallbacks: Bool,          // also alias matching folders, and let a folder fall back on another
  release: release.Name?,   // a name for the table to give as its version, such as 4.2.0
}

Command is cli.Cli

Options is cli.Cli {
  limit as "--limit SIZE",
  startup as "--startup FILE",
  outside as "--outside FOLDER",
  release as "--release NAME"
}

type Limit { bytes: u64 }

Limit is Shown, FromText {
  misfit = "must be a size, such as 5000, 40MB or 38MiB"
  fn text(self) -> Text { "{@bytes}" }
  fn read(text: Str) -> Limit? {
    Limit { bytes: u64(try settings.SizeBase.decimal.parse_size(text)) }
  }
}

// The exit codes for a request that can't be met, and for a file that can't be read or written.
const refused = 1
const failed = 2

fn read_startup(list: Path) -> List<List<Text>> {
  var paths = List<List<Text>>()
  reader = io.reader(list)
  reader.each_line(line => {
    if not line.is_empty() and not line.starts_with("#") {
      paths.push(parse_path(system.decode_file_name(line)))
    }
  })

  paths
}

fn scan(folder: Path, options: Options) -> Source {
  claim never uses files except [files.read]

  source.scan(folder, options.outside.map(other => other.path()))
}

// Prints the prediction before anything is written.
fn predict(found: Source, options: Options) -> Plan {
  claim never uses files except [files.read]

  request = plan.Request {
    limit: options.limit.map(limit => Nat.from_u64(limit.bytes)),
    startup: options.startup.flat_map(list => read_startup(list.path())),
  }

  sizes = expansion.full_sizes(found.tree)
  io.write_stdout(report.findings(found, sizes[top]))
  needs = planner.Needs { request, version: options.release, audiences: access.audiences(found) }
  chosen = planner.make_plan(found.tree, sizes, needs, options.fallbacks)
  io.write_stdout(report.decisions(chosen, options.release))
  chosen
}

data OutputInsideSource {}

fn write(folder: Path, out: cli.File, options: Options) {
  found = scan(folder, options)
  if found.would_hold(out.path()) { fail OutputInsideSource {} }
  chosen = predict(found, options)
  output.check_room("{out.setting().parent_folder()}", chosen.size)

  // Ctrl-C cancels the write, which then removes its unfinished tree. A second one ends it at once.
  grace = 365 * 24h
  (_, received) =
    sockets.until_signal([:int, :term, :hup], grace, () => output.write(found, chosen, out.path()))
  if received is some(signal) { Signals.exit_with_signal(signal) }
}

data NotFound { path: Text }

// Looks a path up as the app does.
fn find(out: Path, path: Str) {
  names = parse_path(path)
  folder = io.Folder.open_to_read(out)
  targets = aliases.decode(folder.read(aliases.file_name))
  real = aliases.resolve(targets, names) else fail NotFound { path }
  if folder.stat(real) is none { fail NotFound { path } }
  io.write_stdout(system.raw_name_bytes("{report.shown(real)}\n"))
}

fn run(command: Command) {
  claim if command is not :write(_, _, _) { file_trees.save_tree_with never called }

  match command {
    :plan(folder, options) => _ = predict(scan(folder.path(), options), options)
    :write(folder, out, options) => write(folder.path(), out, options)
    :find(out, path) => find(out.path(), path)
  }
}

fn stop(exit_code: u8, message: Str) -> u8 {
  io.report(exit_code, "plaincopy: {system.unquoted_line(message)}")
}

fn main() -> u8 {
  command = cli.read<Command>("plaincopy", reject_repeats: true) catch e { return cli.report(e) }
  run(command) catch failure {
    return match failure {
      source.LinkLeadsOutside(e) =>
        stop(refused, "the link {e.link} leads to {e.target}, which needs --outside")
      InvalidPath(e) => stop(failed, "{e.path}: a path has to be relative, with no .. in it")
      plan.Refusal(reason) => stop(refused, report.refusal(reason))
      release.Clash(reason) => stop(refused, report.clash(reason))
      privacy.ShutOut(e) => stop(refused, report.shut_out(e))
      OutputInsideSource(_) => stop(refused, "the output can't be inside the source")
      NotFound(e) => stop(refused, "{e.path} isn't in the copy")
      json.Error(e) => stop(failed, "{aliases.file_name}: {e}")
      error.Error(e) => stop(failed, e.operator_message())
      io.Error(e) => stop(failed, e.unquoted())
    }
  }

  0
}
