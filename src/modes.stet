// Reads the mode that a file or a folder counts as having.
//
// If it has an access list, its mode's group bits are only the most that the list gives to anyone.
// The group then counts as having those of its own rights that others have too.
import file_details
import io
import system

pub fn read(path: Path) -> Int {
  metadata = file_details.metadata(path, follow: false) else fail io.error(path, :missing)
  mode = metadata.mode
  if (mode & 0o070) == 0 or metadata.kind is not :file | :folder { return mode }

  // Only what's open can be asked for its list. A folder that can just be passed through may have
  // one.
  file = io.open(path) catch io.Error { reason: :denied, .. } { return with_list(mode, 0o7) }
  of_open(file.handle, mode, path)
}

// The same, for a folder that's open already.
pub fn of_folder(folder: io.Folder, path: Path) -> Int {
  of_open(folder.handle, file_details.metadata_of(folder).mode, path)
}

fn of_open(handle: system.OpenFile, mode: Int, path: Path) -> Int {
  match FileInfo.get_attribute(handle, "system.posix_acl_access") {
    :ok(list) => with_list(mode, group_rights(list) else fail io.error(path, :invalid))
    :failed(:missing | :unsupported) => mode
    :failed(reason) => fail io.error(path, reason)
  }
}

fn with_list(mode: Int, group: Int) -> Int { mode & (0o7707 | ((group & mode & 0o7) << 3)) }

expect with_list(0o640, 0o4) == 0o600 and with_list(0o775, 0o7) == 0o755
expect with_list(0o644, 0o0) == 0o604 and with_list(0o604, 0o4) == 0o604

const group_tag = 4

// After a version of four bytes, each entry has a tag and rights of two bytes each, and an id.
fn group_rights(list: [u8]) -> Int? {
  for at in 4..list.size by 8 {
    if list.le16(at) == group_tag { return Int(try list.le16(at + 2)) }
  }

  none
}
