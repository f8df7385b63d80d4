// The size of a tree. Seventy folders that each link twice to the next hold more than 2^64 files,
// so the counts have no upper limit.
import big { Nat }

pub data Totals { bytes: Nat, files: Nat, folders: Nat }

pub fn Totals.new(bytes: u64 = 0, files: u64 = 0, folders: u64 = 0) -> Totals {
  Totals { bytes: Nat.from_u64(bytes), files: Nat.from_u64(files), folders: Nat.from_u64(folders) }
}

pub fn Totals.plus(self, other: Totals) -> Totals {
  Totals {
    bytes: @bytes.add(other.bytes),
    files: @files.add(other.files),
    folders: @folders.add(other.folders),
  }
}
