import sim
import system { FakeDisk }
import tasks
import ./access { Class }
import ./cases { Case }
import ./fixtures { can_read, file_modes, folder_modes, make_source, mode_at }
import ./source { scan }

with Fs, Disk, FileInfo, FileControl = FakeDisk.new(), Process = unix.FakeProcess.new()

fn write_after(change: fn()) {
  found = scan("app", ["."])
  plan = Case { tree: found.tree }.plan()
  change()
  write(found, plan, "out")
}

test "a file that changes after the prediction stops the write" {
  make_source(["logo = 12345", "link -> logo"])
  contents = each("1234", "54321", "123456")
  expect write_after(() => io.save("app/logo", contents)) fails io.Error { reason: :changed, .. }
  expect io.list_names(".") == ["app"]
}

test "a file that's swapped for a link after the scan isn't copied" {
  make_source(["logo = 12345", "../key = 54321"])
  expect write_after(() => {
    io.remove("app/logo")
    file_details.make_symlink("../key", "app/logo")
  }) fails io.Error { reason: :changed, .. }

  expect not io.exists("out")
}

test "an output that differs from its prediction is never put in place" {
  make_source(["inner/logo = 12345", "link -> inner"])
  found = scan("app")
  right = Case { tree: found.tree }.plan()
  expect right.size == Totals.new(13, 3, 3)

  (bytes, files, folders) =
    each((12, 3, 3), (14, 3, 3), (13, 2, 3), (13, 4, 3), (13, 3, 2), (13, 3, 4))
  wrong = Plan { ..right, size: Totals.new(u64(bytes), u64(files), u64(folders)) }
  sim.allow_panics(1)
  expect tasks.isolated(() => write(found, wrong, "out")) fails tasks.StopReport { .. }
  expect not io.exists("out")
}

test "what's private or executable stays so" {
  make_source(["run = x", "secret = x", "plain = x", "inner/", "link -> inner"])
  file_details.chmod("app/run", 0o755)
  file_details.chmod("app/secret", 0o600)
  file_details.chmod("app/inner", 0o700)
  write_after(() => {})
  for (name, mode) in [("run", 0o755), ("secret", 0o600), ("plain", 0o644), ("link", 0o700)] {
    expect mode_at("out/{name}") == mode
  }
}

test "the output is as private as the source's top folder" {
  make_source(["inner/logo = x"])
  (source_mode, mode, file_mode) = each(
    (0o700, 0o700, 0o600),
    (0o750, 0o750, 0o640),
    (0o705, 0o705, 0o604),
    (0o755, 0o755, 0o644),
    (0o555, 0o755, 0o644),
    (0o711, 0o700, 0o600),
    (0o744, 0o700, 0o600),  // Others can list this folder, but can't open anything in it.
    (0o754, 0o750, 0o640),
  )
  file_details.chmod("app", source_mode)
  write_after(() => {})
  expect mode_at("out") == mode and mode_at("out/inner") == mode
  expect mode_at("out/inner/logo") == file_mode and mode_at("out/aliases.json") == file_mode
}

test "a folder that others can't enter stays closed to them" {
  make_source(["inner/logo = x", "link -> inner"])
  (source_mode, mode) = each((0o744, 0o700), (0o754, 0o750), (0o745, 0o705), (0o711, 0o711))
  file_details.chmod("app/inner", source_mode)
  write_after(() => {})
  expect mode_at("out/inner") == mode and mode_at("out/link") == mode
}

test "a link doesn't open up what's in a private folder" {
  make_source(["drafts/sale = x", "hi/sale -> ../drafts/sale"])
  file_details.chmod("app/drafts", 0o700)
  write_after(() => {})
  expect mode_at("out/hi/sale") == 0o600
}

test "a copy can be read by just those who can read its original by some name" (picks: [u8; 8]) {
  make_source([
    "a/b/one = x",
    "c/",
    "../art/d/two = x",
    "to_one -> a/b/one",
    "to_b -> a/b",
    "to_two -> ../art/d/two",
    "to_d -> ../art/d",
  ])
  has_hard_link = picks[7] % 2 == 1
  if has_hard_link { file_details.make_hard_link("app/a/b/one", "app/c/one") }
  for index, folder in ["app/a", "app/a/b", "app/c", "art", "art/d"] {
    file_details.chmod(system.any_path(folder), folder_modes[picks[index] % 7])
  }

  file_details.chmod("app/a/b/one", file_modes[picks[5] % 4])
  file_details.chmod("art/d/two", file_modes[picks[6] % 4])
  write_after(() => {})
  for class in Class.all {
    (by_folders, two) = (can_read("app/a/b/one", class), can_read("art/d/two", class))
    one = by_folders or can_read("app/c/one", class)
    expect can_read("out/to_one", class) == one and can_read("out/to_two", class) == two
    expect can_read("out/a/b/one", class) == by_folders
      and can_read("out/to_b/one", class) == by_folders
    expect can_read("out/c/one", class) == can_read("app/c/one", class)
    expect can_read("out/to_d/two", class) == two
  }
}

test "a copy is too large if its bytes or its names don't fit" {
  space = unix.DiskSpace { total: 900, free: 100, available: 50, files: 90, files_free: 10 }
  expect not is_too_large(Totals.new(100, 5, 5), space)
  expect is_too_large(Totals.new(101, 5, 5), space) and is_too_large(Totals.new(0, 5, 6), space)

  uncounted = unix.DiskSpace { ..space, files: 0, files_free: 0 }
  expect not is_too_large(Totals.new(100, 50, 5), uncounted)
  expect is_too_large(Totals.new(0, 0, 1 << 60), uncounted)
  expect not is_too_large(Totals.new(1 << 60), unix.DiskSpace { ..uncounted, total: 0, free: 0 })
}
