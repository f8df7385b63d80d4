// Carries out a plan. The tree is built under a hidden name, and is renamed into place only if it
// holds exactly what the plan predicted.
import big { Nat }
import file_details
import file_trees { TreeWriter }
import io
import system
import unix
import ./access
import ./aliases
import ./plan { Item, Plan }
import ./source { Source }
import ./totals { Totals }
import ./tree { child_path }

// A blowup is refused before it fills the disk. This can't promise that the rest will fit.
pub fn check_room(folder: Path, size: Totals) {
  match FileInfo.disk_space(folder) {
    :ok(space) => if is_too_large(size, space) { fail io.error(folder, :full) }
    :failed(reason) => fail io.error(folder, reason)
  }
}

// A disk gives 0 for a total that it doesn't know.
fn is_too_large(size: Totals, space: unix.DiskSpace) -> Bool {
  // Where inodes are made as they're needed, each still takes at least a byte.
  free_inodes = if space.files > 0 { space.files_free } else { space.free }
  space.total > 0
    and (exceeds(size.bytes, space.free) or exceeds(size.files.add(size.folders), free_inodes))
}

fn exceeds(count: Nat, room: Int) -> Bool { count.compare(Nat.from_u64(u64(room))) > 0 }

// Fails if there is already something at `out`.
pub fn write(source: Source, plan: Plan, out: Path) {
  options = system.TreeOptions {
    // The plan is the limit, and the source's names are the user's own.
    max_total_bytes: Size.largest(),
    max_entries: Size.largest(),
    max_name_bytes: Size.largest(),
    max_depth: Size.largest(),
    allow_control_chars: true,
    allow_executable: true,
    mode: access.mode_for_output(source),
  }

  file_trees.save_tree_with(out, options, writer => {
    table = aliases.encode(plan.table)
    writer.add_file(aliases.file_name, add => add(table))

    var written = Totals.new(u64(table.size), files: 1), waiting = plan.items.reversed()
    while waiting.pop() is some(item) {
      written = written.plus(write_one(edit writer, source, item))
      if not item.is_whole { continue }
      for entry in reverse source.tree.nodes[item.node].entries() {
        waiting.push(Item { ..item, path: child_path(item.path, entry.name), node: entry.node })
      }
    }

    if written != plan.size { panic("the output differs from its prediction") }
  })
}

// Writes a file or an empty folder, and returns what it wrote.
fn write_one(edit writer: TreeWriter, source: Source, item: Item) -> Totals {
  if source.tree.nodes[item.node] is :folder(_) {
    if item.path != "" {
      writer.add_folder(item.path, access.mode_for_copy(source, item.node))
    }

    return Totals.new(folders: 1)
  }

  var bytes: u64 = 0
  writer.add_file(item.path, access.mode_for_copy(source, item.node), add => {
    source.read_file(item.node, chunk => {
      bytes += u64(chunk.size)
      add(chunk)
    })
  })

  Totals.new(bytes, files: 1)
}
