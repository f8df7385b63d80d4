// These tests run the real main on a simulated machine.
import file_details
import io
import random
import system
import server/scenarios { CommandResult, main_host, read_file, run_command, write_file }
import ./fixtures { Mimicry, can_read, file_modes, folder_modes, has_right, make_source_of }
import ./outcome { needed_at_startup, pick_startup, short_paths }
import ./tree { Tree, child_path }
import ./end_to_end/helpers { decisions, exists, listing, set_mode, table_at, with_source }
import ./end_to_end/samples { catalog, files_in, first_example, languages, links_in, shop }

test "the costliest repeats are aliased first, and only as far as the limit needs" with scenarios {
  with_source(catalog, () => {
    expect decisions("--limit 2205") == ["output: 7 files, 6 folders, 2205 bytes, 0 aliased"]
    expect decisions("--limit 2.2KB")
      == ["alias: hi/banners -> banners", "output: 6 files, 5 folders, 1230 bytes, 1 aliased"]
    expect decisions("--limit 1229") == [
      "alias: hi/banners -> banners",
      "alias: hi/icons -> icons",
      "output: 5 files, 4 folders, 1151 bytes, 2 aliased",
    ]
  })
}

test "a limit that can't be met is refused, with the smallest that can" with scenarios {
  with_source(catalog, () => {
    result = run_command("write app out --limit 1150")
    expect result.stderr == "plaincopy: it can't fit: the smallest output has 1151 bytes\n"
    expect result.exit_code == 1 and not exists("out")
    expect run_command("plan app --limit lots").exit_code == 2
  })
}

test "startup files are real, and one alias covers the rest of their folder" with scenarios {
  (logo, sale) = ("l".repeat(100), "s".repeat(100))
  lines: List<Text> = [
    "shared/logo = {logo}",
    "shared/sale = {sale}",
    "hi -> shared",
    "ta -> shared",
  ]
  with_source(lines, () => {
    write_file("list", "# The splash screen\r\n./hi/logo\r\n\r\nta/logo")
    expect run_command("write app out --startup list --limit 400").exit_code == 0
    expect listing() == [
      "aliases.json = \{\n\"shared\": \"hi\",\n\"ta\": \"hi\"\n}\n",
      "hi/",
      "hi/logo = {logo}",
      "hi/sale = {sale}",
      "ta/",
      "ta/logo = {logo}",
    ]
  })
}

test "aliases point to the language that needs the most of a folder at startup" with scenarios {
  pictures = ["a", "b", "c", "logo"].map(name => "shared/{name} = {name.repeat(100)}")
  with_source(pictures + ["bn -> shared", "en -> shared"], () => {
    write_file("list", each("bn/logo\nen", "bn/logo\nen/a\nen/b\nen/c\nen/logo"))
    expect decisions("--startup list --limit 1131") == [
      "alias: bn -> en",
      "alias: shared -> en",
      "output: 6 files, 3 folders, 1131 bytes, 2 aliased",
    ]
  })
}

test "a second startup list adds to the first" with scenarios {
  with_source(first_example, () => {
    write_file("a", "hi/pictures/logo.png")
    write_file("b", "ta/pictures/logo.png")
    result = run_command("write app out --limit 60KB --startup a --startup b")
    expect result.stdout.ends_with("output: 4 files, 5 folders, 52060 bytes, 2 aliased\n")
    expect exists("out/hi/pictures/logo.png") and exists("out/ta/pictures/logo.png")
  })
}

test "a path that's in several startup lists is written once" with scenarios {
  with_source(["hi/logo = {"x".repeat(100)}", "ta/logo = {"y".repeat(50)}"], () => {
    write_file("a", "hi/logo")
    write_file("b", "ta\nhi/logo\n")
    result = run_command("write app out --limit 153 --startup a --startup b --startup a")
    expect result.stdout.ends_with("output: 3 files, 3 folders, 153 bytes, 0 aliased\n")
    expect run_command("find out hi/logo") == CommandResult { stdout: "hi/logo\n" }
  })
}

test "every path in every startup list is real, however they're shared out" (
  lists: List<List<u8>>,
  has_fallbacks: Bool,
) with scenarios {
  paths: List<Str> = ["hi/banners/sale", "hi/icons", "banners/sale", "icons/cart", "hi/dot"]
  with_source(catalog, () => {
    var options = "", all = List<Str>()
    for number, picks in lists.first_items(4) {
      listed = picks.first_items(2).map(pick => paths[Int(pick) % paths.size])
      write_file("list{number}", listed.join("\n"))
      options += " --startup list{number}"
      all.extend(listed)
    }

    write_file("joined", all.join("\n"))
    flags = if has_fallbacks { "--fallbacks --limit 2180" } else { "--limit 2180" }
    result = run_command("write app out {flags}{options}")
    expect result == run_command("plan app {flags} --startup joined")
    expect result.exit_code == 1 or all.all(path => exists(system.any_path("out/{path}")))
  })
}

test "a mistake in any startup list stops the run" with scenarios {
  with_source(first_example, () => {
    write_file("good", "ta/pictures")
    write_file("hi", "hi/font\n")
    write_file("ta", "ta/font\n")
    write_file("empty", "# nothing yet\n")
    for (lists, exit_code, message) in [
      ("hi --startup good", 1, "the startup path hi/font isn't in the source"),
      ("good --startup ta --startup empty", 1, "the startup path ta/font isn't in the source"),
      ("ta --startup hi", 1, "the startup path ta/font isn't in the source"),
      ("gone.txt --startup good", 2, "gone.txt: no such file or folder"),
    ] {
      result = run_command("write app out --fallbacks --limit 1MB --startup {lists}")
      expect (result.exit_code, result.stderr) == (exit_code, "plaincopy: {message}\n")
      expect result.stdout.lines().size == (if exit_code == 1 { 2 } else { 0 })
      expect not exists("out")
    }
  })
}

test "an option that has one value is malformed if it's given twice" with scenarios {
  (name, options) = each(
    ("--limit", "--limit 100 --limit 1MB"),
    ("--limit", "--limit 1MB --fallbacks --limit=1MB"),
    ("--release", "--release 4.2.0 --release 4.2.0"),
  )
  with_source(first_example, () => {
    stderr = "plaincopy: {name} was given twice (see --help)\n"
    for command in ["plan app", "write app out"] {
      expect run_command("{command} {options}") == CommandResult { exit_code: 2, stderr }
    }

    expect not exists("out")
  })
}

test "a language falls back on the shared folder, and one that matches it is aliased"
    with scenarios {
  with_source(languages(), () => {
    expect run_command("plan app --limit 9100").exit_code == 1
    stdout = """
      source: 9 files, 4 folders, 9000 bytes, 14 links
      full expansion: 23 files, 4 folders, 23000 bytes
      fallback: hi -> shared
      own: hi/g
      absent: hi/h
      alias: ta -> shared
      output: 10 files, 3 folders, 9066 bytes, 4 aliased

      """
    expect run_command("plan app --limit 9100 --fallbacks") == CommandResult { stdout }
    expect run_command("write app out --limit 9100 --fallbacks") == CommandResult { stdout }
    expect read_file("out/aliases.json")
      == "\{\n\"hi/\": \"shared\",\n\"hi/g\": \"hi/g\",\n\"hi/h\": null,\n\"ta\": \"shared\"\n}\n"
    expect run_command("find out hi/h").exit_code == 1
    expect run_command("find out ta/h").stdout == "shared/h\n"
  })
}

test "a folder falls back only as far as the limit needs" with scenarios {
  with_source(languages(), () => {
    expect decisions("--fallbacks --limit 23003")
      == ["output: 24 files, 4 folders, 23003 bytes, 0 aliased"]
    expect decisions("--fallbacks --limit 15100")
      == ["alias: ta -> shared", "output: 16 files, 3 folders, 15019 bytes, 1 aliased"]
    expect decisions("--fallbacks --limit 14100") == [
      "alias: hi/a -> shared/a",
      "alias: ta -> shared",
      "output: 15 files, 3 folders, 14039 bytes, 2 aliased",
    ]
    expect run_command("plan app --fallbacks --limit 9065").stderr
      == "plaincopy: it can't fit: the smallest output has 9066 bytes\n"
  })
}

test "with fallbacks, startup paths are real, and are what lines point to" with scenarios {
  with_source(languages(), () => {
    write_file("list", "ta/a\nhi/a")
    expect decisions("--fallbacks --startup list --limit 10100") == [
      "fallback: hi -> ta",
      "own: hi/g",
      "absent: hi/h",
      "alias: shared -> ta",
      "output: 11 files, 3 folders, 10062 bytes, 4 aliased",
    ]
  })
}

test "an alias takes the place of a fallback whose savings the limit hardly needs" with scenarios {
  lines = files_in("shared", "abcdef")
    + links_in("hi", "shared", "abcdef")
    + files_in("hi", "y")
    + links_in("ta", "shared", "abcdef")
    + files_in("ta", "z")
  with_source(lines, () => {
    expect table_at(13_100) == ["alias: hi/a -> shared/a", "fallback: ta -> shared", "own: ta/z"]
  })
}

test "one matching folder is aliased in place of a fallback that saves more" with scenarios {
  lines = files_in("shared", "abcdefghij")
    + files_in("icons", "klm")
    + links_in("hi", "shared", "abcdefghij")
    + files_in("hi", "z")
    + links_in("symbols", "icons", "klm")
  with_source(lines, () => { expect table_at(24_100) == ["alias: symbols -> icons"] })
}

test "the folder that languages fall back on gives up its own fallback" with scenarios {
  lines = files_in("base", "pqrstu")
    + files_in("shared", "abcd")
    + links_in("shared", "base", "pqrstu")
    + links_in("hi", "shared", "abcdpqr")
    + links_in("ta", "shared", "abcdstu")
  with_source(lines, () => {
    expect table_at(10_900).filter(line => line.starts_with("fallback"))
      == ["fallback: hi -> shared", "fallback: ta -> shared"]
  })
}

test "the top folder can fall back" with scenarios {
  lines = ["a", "b", "c"].flat_map(name => {
    ["shared/{name} = {name.repeat(100)}", "{name} -> shared/{name}"].map(line => line)
  })

  with_source(lines, () => {
    expect decisions("--fallbacks --limit 400") == [
      "fallback: . -> shared",
      "own: shared",
      "output: 4 files, 2 folders, 338 bytes, 2 aliased",
    ]
  })
}

test "with no limit, fallbacks change nothing" with scenarios {
  with_source(shop + ["shared/a -> ..", "shared/b -> ..", "hi/logo -> ../shared/logo"], () => {
    expect run_command("plan app --fallbacks") == run_command("plan app")
  })
}

test "folders don't match just because their files have the same bytes" with scenarios {
  lines: List<Text> = ["hi/a = {"x".repeat(100)}", "ta/a = {"x".repeat(100)}"]
  with_source(lines, () => {
    stdout = "source: 2 files, 3 folders, 200 bytes, 0 links\n"
      + "full expansion: 2 files, 3 folders, 200 bytes\n"
    stderr = "plaincopy: it can't fit: the smallest output has 203 bytes\n"
    expect run_command("plan app --fallbacks --limit 202")
      == CommandResult { exit_code: 1, stdout, stderr }
    expect run_command("write app out --fallbacks --limit 203")
      == CommandResult { stdout: stdout + "output: 3 files, 3 folders, 203 bytes, 0 aliased\n" }
  })
}

test "a copy of a matching folder keeps its own mode" with scenarios {
  with_source(languages(), () => {
    set_mode("app/ta", 0o700)
    expect run_command("write app out --fallbacks --limit 1MB").exit_code == 0
    main_host().run_function(() => {
      expect file_details.metadata("out/ta", follow: false)?.mode == 0o700
      expect file_details.metadata("out/shared", follow: false)?.mode == 0o755
    })
  })
}

// The private folder draft, and hi, each link to three of the four shared files.
fn with_private_draft(scene: fn()) {
  lines = files_in("shared", "abcd")
    + links_in("draft", "shared", "abc")
    + links_in("hi", "shared", "abc")
  with_source(lines, () => {
    set_mode("app/draft", 0o700)
    scene()
  })
}

test "an open folder isn't aliased to a private one that matches it" with scenarios {
  with_private_draft(() => {
    expect decisions("--limit 7100 {each("", "--fallbacks")}") == [
      "alias: hi/a -> shared/a",
      "alias: hi/b -> shared/b",
      "alias: hi/c -> shared/c",
      "output: 8 files, 4 folders, 7063 bytes, 3 aliased",
    ]
  })
}

test "a table that leads an open path into a private folder is refused" with scenarios {
  with_private_draft(() => {
    write_file("list", "draft/a")
    result = run_command("{each("plan app", "write app out")} --startup list --limit 4200")
    expect result.exit_code == 1 and result.stdout.lines().size == 2 and not exists("out")
    expect result.stderr
      == "plaincopy: the table would keep the group or others from files that "
        + "they could read as copies: hi/a leads into the private folder draft; "
        + "shared/a leads into the private folder draft\n"
  })
}

test "a lookup may pass through a private folder, if it ends in an open one" with scenarios {
  with_private_draft(() => {
    expect table_at(4100) == ["fallback: draft -> shared", "absent: draft/d", "alias: hi -> draft"]
  })
}

test "an alias into a private folder is fine if it takes a file from nobody" with scenarios {
  with_private_draft(() => {
    (path, mode) = each(("app/shared/a", 0o600), ("app", 0o700), ("app/draft", 0o711))
    set_mode(path, mode)
    write_file("list", "draft/a")
    expect decisions("--startup list --limit 4200").has("alias: shared/a -> draft/a")
  })
}

// Whoever has a right to each original on a file's path could read its copy. They have to be able
// to read what the app opens for that path.
fn check_readers(tree: Tree, originals: [Text], startup: [List<Text>]) {
  targets = aliases.decode(io.read("out/aliases.json"))
  direct = needed_at_startup(tree, startup)
  for (names, node) in short_paths(tree) {
    if tree.nodes[node] is :folder(_) { continue }
    path = names.join("/")
    real = if direct.has(path) { path } else { aliases.resolve(targets, names) else panic("lost") }
    for shift in [3, 0] {
      could_read = can_read("app", shift) and every depth in 1..=names.size {
        original = originals[tree.follow(names[..depth]) else panic("it's in the tree")]
        has_right(child_path("app", original), shift, if depth < names.size { 0o1 } else { 0o4 })
      }

      expect not could_read or can_read("out/{real}", shift)
    }
  }
}

test "the table takes no file from someone who could read its copy" (seed: u64) with scenarios {
  var rng = random.new(seed)
  tree = Mimicry.drawn(edit rng).tree()
  startup = pick_startup(tree, rng.bytes(Size(rng.below(3))))
  with_source([], () => {
    originals = main_host().run_function(() => make_source_of(tree))
    for node, path in originals {
      mode = if tree.nodes[node] is :file(_) {
        file_modes[rng.below(4)]
      } else {
        folder_modes[rng.below(if node == 0 { 4 } else { 7 })]
      }

      set_mode("app/{path}", mode)
    }

    write_file("list", startup.map(names => "./{names.join("/")}").join("\n"))
    stored = tree.nodes.sum(node => if node is :file(bytes) { Int(bytes) } else { 0 })
    options = "--startup list --limit {stored + rng.below(2000)}"
    var is_met = false
    for flag in ["", "--fallbacks"] {
      if run_command("write app out {options} {flag}").exit_code == 0 {
        is_met = true
        main_host().run_function(() => {
          check_readers(tree, originals, startup)
          io.remove_tree("out")
        })
      } else {
        expect not is_met and not exists("out")
      }
    }
  })
}

test "a release is named in the report and in the table, and its bytes count" with scenarios {
  (options, name, bytes) = each(
    ("", "4.2.0", 223),
    ("--limit 223", "4.2.0", 223),
    ("--fallbacks", "4.2.0", 223),
    ("--fallbacks --limit 229", "2027.01-rc1", 229),
  )
  with_source(["hi/a = {"x".repeat(100)}", "ta/a = {"y".repeat(100)}"], () => {
    findings = "source: 2 files, 3 folders, 200 bytes, 0 links\n"
      + "full expansion: 2 files, 3 folders, 200 bytes\n"
    stdout = findings + "version: {name}\noutput: 3 files, 3 folders, {bytes} bytes, 0 aliased\n"
    expect run_command("plan app --release {name} {options}") == CommandResult { stdout }
    expect run_command("write app out --release {name} {options}") == CommandResult { stdout }
    expect read_file("out/aliases.json") == "\{\n\"version\": \"{name}\"\n}\n"
    expect run_command("find out ta/a") == CommandResult { stdout: "ta/a\n" }
    expect run_command("find out version").exit_code == 1

    stderr = "plaincopy: it can't fit: the smallest output has {bytes} bytes\n"
    for limit in ["0", "{bytes - 1}", "{bytes - 1} --fallbacks"] {
      expect run_command("plan app --release {name} --limit {limit}")
        == CommandResult { exit_code: 1, stdout: findings, stderr }
    }
  })
}

test "a release's entry comes before the aliases, and isn't counted as one" with scenarios {
  with_source(first_example, () => {
    write_file("list", "hi/pictures/logo.png\nta/pictures/logo.png")
    stdout = """
      source: 2 files, 4 folders, 51000 bytes, 2 links
      full expansion: 6 files, 6 folders, 153000 bytes
      version: 4.2.0
      alias: pictures -> hi/pictures
      alias: ta/pictures -> hi/pictures
      output: 4 files, 5 folders, 52080 bytes, 2 aliased

      """
    expect run_command("write app out --limit 60KB --startup list --release 4.2.0")
      == CommandResult { stdout }
    expect read_file("out/aliases.json") == """
      \{
      "version": "4.2.0",
      "pictures": "hi/pictures",
      "ta/pictures": "hi/pictures"
      }

      """
    expect run_command("find out ta/pictures/sale.png")
      == CommandResult { stdout: "hi/pictures/sale.png\n" }
  })
}

test "a malformed release is an error, and nothing else is printed or written" with scenarios {
  with_source(catalog, () => {
    stderr = "plaincopy: --release: must be 1 to 64 ASCII letters, digits, dots and hyphens, "
      + "and start with a letter or a digit (see --help)\n"
    for name in ["4.2 beta", "", ".4", "-4", "4_2", "4/2", "४", "4\n", "4".repeat(65)] {
      expect run_command("write app out '--release={name}'")
        == CommandResult { exit_code: 2, stderr }
    }

    expect not exists("out")
    for name in ["4", "Az-09.", "4".repeat(64)] {
      expect decisions("--release {name}")[0] == "version: {name}"
    }
  })
}

test "a release is refused if its entry would hide a path or add one" with scenarios {
  hides = "--release would hide the source's own version: the app would look for it at 4.2.0"
  adds = "--release would make the path version lead to the source's 4.2.0"
  (lines, message) = each<(List<Text>, Str)>(
    (["version = 1"], hides),
    (["version/logo = 1"], hides),
    (["version -> logo", "logo = 1"], hides),
    (["version = 1", "4.2.0 = 2"], hides),
    (["4.2.0 = 1"], adds),
    (["4.2.0/logo = 1"], adds),
  )
  with_source(lines, () => {
    for options in ["", "--limit 0", "--fallbacks --limit 1MB"] {
      result = run_command("write app out --release 4.2.0 {options}")
      expect result.exit_code == 1 and result.stderr == "plaincopy: {message}\n"
      expect result.stdout.lines().size == 2 and not exists("out")
    }

    expect run_command("write app out").exit_code == 0
  })
}

test "a release isn't refused if its entry misleads no lookup" with scenarios {
  (lines, name, path, real) = each<(List<Text>, Str, Str, Str?)>(
    (["hi/version = 1", "hi/4.2.0 = 2"], "4.2.0", "hi/version", "hi/version"),
    (["version = 1"], "version", "version", "version"),
    (["version -> 4.2.0", "4.2.0/logo = 1"], "4.2.0", "version/logo", "4.2.0/logo"),
    (["version -> 4.2.0", "4.2.0/up -> .."], "4.2.0", "version/up/version", "4.2.0"),
    (["version -> gone"], "4.2.0", "version", none),
    (["4.2.0 -> .", "logo = 1"], "4.2.0", "version/logo", none),
    (["logo = 1"], "version", "version", none),
    (["logo = 1"], "aliases.json", "version", "aliases.json"),
  )
  with_source(lines, () => {
    expect run_command("write app out --release {name}").exit_code == 0
    expect read_file("out/aliases.json")?.count("\"version\":") == 1
    found = run_command("find out {path}")
    expect (found.exit_code, found.stdout) == if real is some(at) { (0, "{at}\n") } else { (1, "") }
  })
}

test "a release's entry takes the place of a null, which then costs nothing" with scenarios {
  lines = files_in("shared", "abc")
    + ["shared/version = 1"]
    + files_in("shared/icons", "x")
    + ["shared/icons/y -> x"]
    + ["a", "b", "c", "icons"].map(name => "{name} -> shared/{name}")
  with_source(lines, () => {
    expect table_at(5056) == ["fallback: . -> shared", "own: shared", "absent: version"]
    expect run_command("write app out --fallbacks --limit 5059 --release 4.2.0").exit_code == 0
    expect read_file("out/aliases.json")
      == "\{\n\"version\": \"4.2.0\",\n\"/\": \"shared\",\n\"shared\": \"shared\"\n}\n"
    expect run_command("find out version").exit_code == 1
    expect run_command("find out shared/version") == CommandResult { stdout: "shared/version\n" }
  })
}

test "with a release, fallbacks alias nothing where the plan without them doesn't" with scenarios {
  lines = files_in("shared", "abcdefgh", 10)
    + links_in("hi", "shared", "abcdefgh")
    + ["4.2.0 = {"x".repeat(100)}", "version -> 4.2.0"]
  with_source(lines, () => {
    expect decisions("--release 4.2.0 --limit 283 {each("", "--fallbacks")}")
      == ["version: 4.2.0", "output: 18 files, 3 folders, 283 bytes, 0 aliased"]
  })
}

test "a release that's met without fallbacks doesn't clash with them" with scenarios {
  lines = files_in("shared", "abcdefgh")
    + links_in("hi", "shared", "abcdefgh")
    + ["cur = {"x".repeat(100)}", "4.2.0 -> cur"]
  with_source(lines, () => {
    expect decisions("--release 4.2.0 --limit 8320 {each("", "--fallbacks")}").last()
      == "output: 10 files, 3 folders, 8299 bytes, 9 aliased"
  })
}

test "a refusal with fallbacks gives the smallest limit, even if it takes none" with scenarios {
  lines = files_in("shared", "ab")
    + ["a -> shared/a", "b -> shared/b", "shared/version -> ../4.2.0"]
    + ["4.2.0 = {"x".repeat(1000)}", "version -> 4.2.0"]
  with_source(lines, () => {
    expect run_command("plan app --release 4.2.0 --fallbacks --limit 3084").exit_code == 0
    expect run_command("plan app --release 4.2.0 --fallbacks --limit 3083").stderr
      == "plaincopy: it can't fit: the smallest output has 3084 bytes\n"
  })
}

test "a startup path that can't be made real is refused" with scenarios {
  with_source(shop, () => {
    for (path, exit_code, message) in [
      ("hi/typo", 1, "the startup path hi/typo isn't in the source"),
      ("hi/", 1, "the startup folder hi has a loop in it, so it never ends"),
      ("hi/../shared", 2, "hi/../shared: a path has to be relative, with no .. in it"),
    ] {
      write_file("list", path)
      result = run_command("write app out --startup list")
      expect result.exit_code == exit_code and result.stderr == "plaincopy: {message}\n"
      expect not exists("out")
    }
  })
}
