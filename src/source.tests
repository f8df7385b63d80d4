import system { FakeDisk }
import ./fixtures { make_source }

with Fs, Disk, FileInfo, FileControl = FakeDisk.new()

fn origin_of(path: Str) -> Origin {
  Origin { path, stat: io.stat(disk_path(path)) else panic("the test made it") }
}

fn new_scan() -> Scan {
  Scan { top_path: "/here/app", allowed_folders: ["/here/app"], survey: Survey.new("/here/app") }
}

test "files on two disks aren't repeats, even if they have the same inode number" {
  make_source(["logo = 12345"])
  logo = origin_of("/here/app/logo")
  other = Origin { ..logo, stat: io.Stat { ..logo.stat, device: logo.stat.device + 1 } }
  var state = new_scan()
  expect [state.node_for(logo), state.node_for(other), state.node_for(logo)] == [0, 1, 0]
}

test "a folder that's swapped for a link during the scan isn't read" {
  make_source(["inner/", "../keys/key = secret"])
  inner = origin_of("/here/app/inner")
  io.rename("app/inner", "moved")
  file_details.make_symlink("../keys", "app/inner")
  var state = new_scan()
  expect state.read_folder(inner) fails io.Error { reason: :changed, .. }
}
