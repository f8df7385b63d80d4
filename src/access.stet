// Decides who may read what: the mode that each original counts as having, who can get to it, and
// so the mode of its copy. No other module looks at a mode's bits. privacy.stet takes the audiences
// from here, and checks that a table shuts none of them out.
import file_details
import io
import system
import ./privacy { Audience }
import ./source { Source, disk_path, folder_of, is_within }
import ./tree { top }

// Those who aren't the owner. Each has three bits of a mode for its rights, and the owner keeps its
// own.
pub table Class | shift: Int {
  group         | 3
  others        | 0
}

const read_right = 0o4
const write_right = 0o2
const enter_right = 0o1
const all_rights = read_right | write_right | enter_right

fn Class.rights_in(self, mode: Int) -> Int { (mode >> @shift) & all_rights }

fn Class.has(self, right: Int, mode: Int) -> Bool { (@rights_in(mode) & right) != 0 }

// The mode, with this class left only those of its rights that are in `rights`.
fn Class.limited_to(self, rights: Int, mode: Int) -> Int {
  mode & ~((all_rights & ~rights) << @shift)
}

// A *mask* is a mode in which each class has all the rights or none, so it stands for a set of
// them.
const everyone = 0o777
const nobody = 0

fn who_may_enter(folder_mode: Int) -> Int {
  var mask = everyone
  for class in Class.all {
    if not class.has(enter_right, folder_mode) { mask = class.limited_to(0, mask) }
  }

  mask
}

// Who can get where in the source.
pub type Reach {
  // For each node, the mask of those who can get through the folders above it, by any of its hard
  // links.
  masks: List<Int>,
  // The mask of those who can get into every folder.
  everywhere: Int,
}

// Works out the Reach as the source is scanned. Its paths are absolute, and have no links in them.
pub type Survey {
  top_path: Text,
  pub readonly reach: Reach,
  mask_by_folder: Map<Text, Int> = Map(),
}

pub fn Survey.new(top_path: Str) -> Survey {
  Survey { top_path, reach: Reach { masks: [], everywhere: everyone } }
}

// Notes a folder that the scan has opened.
pub fn Survey.add_folder(edit self, folder: io.Folder, path: Str) {
  mode = counted_mode_of(folder.handle, file_details.metadata_of(folder).mode, disk_path(path))
  mask = who_may_enter(mode) & @mask_inside(folder_of(path))
  @mask_by_folder[path] = mask
  @reach.everywhere &= mask
}

// Notes a path at which the scan has found a node. New nodes come in the order of their numbers.
pub fn Survey.add_path(edit self, node: Size, path: Str) {
  if node == @reach.masks.size { @reach.masks.push(nobody) }
  mask = @mask_inside(folder_of(path))
  @reach.masks[node] |= mask
}

// Who can get into this folder from the source's top. The output has a top of its own to guard it.
fn Survey.mask_inside(edit self, folder: Str) -> Int {
  if is_within(@top_path, folder) { return everyone }
  if @mask_by_folder.get(folder) is some(known) { return known }

  mask = who_may_enter(counted_mode_at(disk_path(folder))) & @mask_inside(folder_of(folder))
  @mask_by_folder[folder] = mask
  mask
}

// The node's mode, less the rights of those who can't get to it, or into it. Its copy may be in a
// folder that's open to them.
pub fn mode_for_copy(source: Source, node: Size) -> Int {
  origin = source.origins[node]
  mode = counted_mode_at(disk_path(origin.path)) & source.reach.masks[node]
  if origin.stat.kind is :folder { mode & who_may_enter(mode) } else { mode }
}

// The most that anything in the output allows, which is what the source's top does. The library
// that saves the tree takes that as a file's mode: the owner has to be able to read and write, and
// nobody to run it. It lets those who may read enter the folders, so a top of 711 gives a private
// output.
pub fn mode_for_output(source: Source) -> Int {
  owner_reads_and_writes = 0o600
  var mode = owner_reads_and_writes
  top_mode = mode_for_copy(source, top)
  for class in Class.all {
    mode |= (class.rights_in(top_mode) & (read_right | write_right)) << class.shift
  }

  mode
}

// The classes that can get into the output but not into all of its folders. For anyone else it
// doesn't matter where a file is, and most sources need no more modes read.
pub fn audiences(source: Source) -> List<Audience> {
  top_mode = mode_for_copy(source, top)
  classes = Class.all.filter(class => {
    class.has(read_right, top_mode) and not class.has(enter_right, source.reach.everywhere)
  })

  if classes.is_empty() { return [] }

  modes = List.filled_by(source.origins.size, node => mode_for_copy(source, node))
  var found = classes.map(class => Audience {
    is_open: List.filled_by(modes.size, node => {
      needed = if source.origins[node].stat.kind is :folder { enter_right } else { read_right }
      class.has(needed, modes[node])
    }),
  })

  found.dedup()
  found
}

// The mode that a file or a folder counts as having, given any access list.
fn counted_mode_at(path: Path) -> Int {
  metadata = file_details.metadata(path, follow: false) else fail io.error(path, :missing)
  mode = metadata.mode
  if Class.group.rights_in(mode) == 0 or metadata.kind is not :file | :folder { return mode }

  // Only what's open can be asked for its list. A folder that can just be passed through may have
  // one.
  file = io.open(path) catch io.Error { reason: :denied, .. } { return with_list(mode, all_rights) }
  counted_mode_of(file.handle, mode, path)
}

// The same, for one that's open already.
fn counted_mode_of(handle: system.OpenFile, mode: Int, path: Path) -> Int {
  match FileInfo.get_attribute(handle, "system.posix_acl_access") {
    :ok(list) => with_list(mode, group_rights(list) else fail io.error(path, :invalid))
    :failed(:missing | :unsupported) => mode
    :failed(reason) => fail io.error(path, reason)
  }
}

// With an access list, a mode's group bits are only the most that the list gives to anyone. The
// group then counts as having those of its own rights that others have too.
fn with_list(mode: Int, own_rights: Int) -> Int {
  Class.group.limited_to(own_rights & Class.others.rights_in(mode), mode)
}

expect with_list(0o640, 0o4) == 0o600 and with_list(0o775, 0o7) == 0o755
expect with_list(0o644, 0o0) == 0o604 and with_list(0o604, 0o4) == 0o604

const group_tag = 4

// After a version of four bytes, each entry has a tag and rights of two bytes each, and an id.
fn group_rights(list: [u8]) -> Int? {
  for at in 4..list.size by 8 {
    if list.le16(at) == group_tag { return Int(try list.le16(at + 2)) }
  }

  none
}
