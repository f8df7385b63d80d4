// These tests run the real main on a simulated machine.
import file_details
import io
import random
import server/scenarios { CommandResult, main_host, read_file, run_command, write_file }
import ./fixtures { Mimicry, can_read, file_modes, folder_modes, has_right, make_source_of }
import ./outcome { needed_at_startup, pick_startup, short_paths }
import ./tree { Tree, child_path }
import ./end_to_end/helpers { decisions, exists, set_mode, table_at, with_source }
import ./end_to_end/samples { catalog, files_in, first_example, languages, links_in }

test "an option that has one value is malformed if it's given twice" with scenarios {
  (name, options) = each(
    ("--limit", "--limit 100 --limit 1MB"),
    ("--limit", "--limit 1MB --fallbacks --limit=1MB"),
    ("--release", "--release 4.2.0 --release 4.2.0"),
  )
  with_source(first_example, () => {
    stderr = "plaincopy: {name} was given twice (see --help)\n"
    for command in ["plan app", "write app out"] {
      expect run_command("{command} {options}") == CommandResult { exit_code: 2, stderr }
    }

    expect not exists("out")
  })
}

test "a copy of a matching folder keeps its own mode" with scenarios {
  with_source(languages(), () => {
    set_mode("app/ta", 0o700)
    expect run_command("write app out --fallbacks --limit 1MB").exit_code == 0
    main_host().run_function(() => {
      expect file_details.metadata("out/ta", follow: false)?.mode == 0o700
      expect file_details.metadata("out/shared", follow: false)?.mode == 0o755
    })
  })
}

// The private folder draft, and hi, each link to three of the four shared files.
fn with_private_draft(scene: fn()) {
  lines = files_in("shared", "abcd")
    + links_in("draft", "shared", "abc")
    + links_in("hi", "shared", "abc")
  with_source(lines, () => {
    set_mode("app/draft", 0o700)
    scene()
  })
}

test "an open folder isn't aliased to a private one that matches it" with scenarios {
  with_private_draft(() => {
    expect decisions("--limit 7100 {each("", "--fallbacks")}") == [
      "alias: hi/a -> shared/a",
      "alias: hi/b -> shared/b",
      "alias: hi/c -> shared/c",
      "output: 8 files, 4 folders, 7063 bytes, 3 aliased",
    ]
  })
}

test "a table that leads an open path into a private folder is refused" with scenarios {
  with_private_draft(() => {
    write_file("list", "draft/a")
    result = run_command("{each("plan app", "write app out")} --startup list --limit 4200")
    expect result.exit_code == 1 and result.stdout.lines().size == 2 and not exists("out")
    expect result.stderr
      == "plaincopy: the table would keep the group or others from files that "
        + "they could read as copies: hi/a leads into the private folder draft; "
        + "shared/a leads into the private folder draft\n"
  })
}

test "a lookup may pass through a private folder, if it ends in an open one" with scenarios {
  with_private_draft(() => {
    expect table_at(4100) == ["fallback: draft -> shared", "absent: draft/d", "alias: hi -> draft"]
  })
}

test "an alias into a private folder is fine if it takes a file from nobody" with scenarios {
  with_private_draft(() => {
    (path, mode) = each(("app/shared/a", 0o600), ("app", 0o700), ("app/draft", 0o711))
    set_mode(path, mode)
    write_file("list", "draft/a")
    expect decisions("--startup list --limit 4200").has("alias: shared/a -> draft/a")
  })
}

// Whoever has a right to each original on a file's path could read its copy. They have to be able
// to read what the app opens for that path.
fn check_readers(tree: Tree, originals: [Text], startup: [List<Text>]) {
  targets = aliases.decode(io.read("out/aliases.json"))
  direct = needed_at_startup(tree, startup)
  for (names, node) in short_paths(tree) {
    if tree.nodes[node] is :folder(_) { continue }
    path = names.join("/")
    real = if direct.has(path) { path } else { aliases.resolve(targets, names) else panic("lost") }
    for shift in [3, 0] {
      could_read = can_read("app", shift) and every depth in 1..=names.size {
        original = originals[tree.follow(names[..depth]) else panic("it's in the tree")]
        has_right(child_path("app", original), shift, if depth < names.size { 0o1 } else { 0o4 })
      }

      expect not could_read or can_read("out/{real}", shift)
    }
  }
}

test "the table takes no file from someone who could read its copy" (seed: u64) with scenarios {
  var rng = random.new(seed)
  tree = Mimicry.drawn(edit rng).tree()
  startup = pick_startup(tree, rng.bytes(Size(rng.below(3))))
  with_source([], () => {
    originals = main_host().run_function(() => make_source_of(tree))
    for node, path in originals {
      mode = if tree.nodes[node] is :file(_) {
        file_modes[rng.below(4)]
      } else {
        folder_modes[rng.below(if node == 0 { 4 } else { 7 })]
      }

      set_mode("app/{path}", mode)
    }

    write_file("list", startup.map(names => "./{names.join("/")}").join("\n"))
    stored = tree.nodes.sum(node => if node is :file(bytes) { Int(bytes) } else { 0 })
    options = "--startup list --limit {stored + rng.below(2000)}"
    var is_met = false
    for flag in ["", "--fallbacks"] {
      if run_command("write app out {options} {flag}").exit_code == 0 {
        is_met = true
        main_host().run_function(() => {
          check_readers(tree, originals, startup)
          io.remove_tree("out")
        })
      } else {
        expect not is_met and not exists("out")
      }
    }
  })
}

test "a release is named in the report and in the table, and its bytes count" with scenarios {
  (options, name, bytes) = each(
    ("", "4.2.0", 223),
    ("--limit 223", "4.2.0", 223),
    ("--fallbacks", "4.2.0", 223),
    ("--fallbacks --limit 229", "2027.01-rc1", 229),
  )
  with_source(["hi/a = {"x".repeat(100)}", "ta/a = {"y".repeat(100)}"], () => {
    findings = "source: 2 files, 3 folders, 200 bytes, 0 links\n"
      + "full expansion: 2 files, 3 folders, 200 bytes\n"
    stdout = findings + "version: {name}\noutput: 3 files, 3 folders, {bytes} bytes, 0 aliased\n"
    expect run_command("plan app --release {name} {options}") == CommandResult { stdout }
    expect run_command("write app out --release {name} {options}") == CommandResult { stdout }
    expect read_file("out/aliases.json") == "\{\n\"version\": \"{name}\"\n}\n"
    expect run_command("find out ta/a") == CommandResult { stdout: "ta/a\n" }
    expect run_command("find out version").exit_code == 1

    stderr = "plaincopy: it can't fit: the smallest output has {bytes} bytes\n"
    for limit in ["0", "{bytes - 1}", "{bytes - 1} --fallbacks"] {
      expect run_command("plan app --release {name} --limit {limit}")
        == CommandResult { exit_code: 1, stdout: findings, stderr }
    }
  })
}

test "a release's entry comes before the aliases, and isn't counted as one" with scenarios {
  with_source(first_example, () => {
    write_file("list", "hi/pictures/logo.png\nta/pictures/logo.png")
    stdout = """
      source: 2 files, 4 folders, 51000 bytes, 2 links
      full expansion: 6 files, 6 folders, 153000 bytes
      version: 4.2.0
      alias: pictures -> hi/pictures
      alias: ta/pictures -> hi/pictures
      output: 4 files, 5 folders, 52080 bytes, 2 aliased

      """
    expect run_command("write app out --limit 60KB --startup list --release 4.2.0")
      == CommandResult { stdout }
    expect read_file("out/aliases.json") == """
      \{
      "version": "4.2.0",
      "pictures": "hi/pictures",
      "ta/pictures": "hi/pictures"
      }

      """
    expect run_command("find out ta/pictures/sale.png")
      == CommandResult { stdout: "hi/pictures/sale.png\n" }
  })
}

test "a malformed release is an error, and nothing else is printed or written" with scenarios {
  with_source(catalog, () => {
    stderr = "plaincopy: --release: must be 1 to 64 ASCII letters, digits, dots and hyphens, "
      + "and start with a letter or a digit (see --help)\n"
    for name in ["4.2 beta", "", ".4", "-4", "4_2", "4/2", "४", "4\n", "4".repeat(65)] {
      expect run_command("write app out '--release={name}'")
        == CommandResult { exit_code: 2, stderr }
    }

    expect not exists("out")
    for name in ["4", "Az-09.", "4".repeat(64)] {
      expect decisions("--release {name}")[0] == "version: {name}"
    }
  })
}

test "a release is refused if its entry would hide a path or add one" with scenarios {
  hides = "--release would hide the source's own version: the app would look for it at 4.2.0"
  adds = "--release would make the path version lead to the source's 4.2.0"
  (lines, message) = each<(List<Text>, Str)>(
    (["version = 1"], hides),
    (["version/logo = 1"], hides),
    (["version -> logo", "logo = 1"], hides),
    (["version = 1", "4.2.0 = 2"], hides),
    (["4.2.0 = 1"], adds),
    (["4.2.0/logo = 1"], adds),
  )
  with_source(lines, () => {
    for options in ["", "--limit 0", "--fallbacks --limit 1MB"] {
      result = run_command("write app out --release 4.2.0 {options}")
      expect result.exit_code == 1 and result.stderr == "plaincopy: {message}\n"
      expect result.stdout.lines().size == 2 and not exists("out")
    }

    expect run_command("write app out").exit_code == 0
  })
}

test "a release isn't refused if its entry misleads no lookup" with scenarios {
  (lines, name, path, real) = each<(List<Text>, Str, Str, Str?)>(
    (["hi/version = 1", "hi/4.2.0 = 2"], "4.2.0", "hi/version", "hi/version"),
    (["version = 1"], "version", "version", "version"),
    (["version -> 4.2.0", "4.2.0/logo = 1"], "4.2.0", "version/logo", "4.2.0/logo"),
    (["version -> 4.2.0", "4.2.0/up -> .."], "4.2.0", "version/up/version", "4.2.0"),
    (["version -> gone"], "4.2.0", "version", none),
    (["4.2.0 -> .", "logo = 1"], "4.2.0", "version/logo", none),
    (["logo = 1"], "version", "version", none),
    (["logo = 1"], "aliases.json", "version", "aliases.json"),
  )
  with_source(lines, () => {
    expect run_command("write app out --release {name}").exit_code == 0
    expect read_file("out/aliases.json")?.count("\"version\":") == 1
    found = run_command("find out {path}")
    expect (found.exit_code, found.stdout) == if real is some(at) { (0, "{at}\n") } else { (1, "") }
  })
}

test "a release's entry takes the place of a null, which then costs nothing" with scenarios {
  lines = files_in("shared", "abc")
    + ["shared/version = 1"]
    + files_in("shared/icons", "x")
    + ["shared/icons/y -> x"]
    + ["a", "b", "c", "icons"].map(name => "{name} -> shared/{name}")
  with_source(lines, () => {
    expect table_at(5056) == ["fallback: . -> shared", "own: shared", "absent: version"]
    expect run_command("write app out --fallbacks --limit 5059 --release 4.2.0").exit_code == 0
    expect read_file("out/aliases.json")
      == "\{\n\"version\": \"4.2.0\",\n\"/\": \"shared\",\n\"shared\": \"shared\"\n}\n"
    expect run_command("find out version").exit_code == 1
    expect run_command("find out shared/version") == CommandResult { stdout: "shared/version\n" }
  })
}

test "with a release, fallbacks alias nothing where the plan without them doesn't" with scenarios {
  lines = files_in("shared", "abcdefgh", 10)
    + links_in("hi", "shared", "abcdefgh")
    + ["4.2.0 = {"x".repeat(100)}", "version -> 4.2.0"]
  with_source(lines, () => {
    expect decisions("--release 4.2.0 --limit 283 {each("", "--fallbacks")}")
      == ["version: 4.2.0", "output: 18 files, 3 folders, 283 bytes, 0 aliased"]
  })
}

test "a release that's met without fallbacks doesn't clash with them" with scenarios {
  lines = files_in("shared", "abcdefgh")
    + links_in("hi", "shared", "abcdefgh")
    + ["cur = {"x".repeat(100)}", "4.2.0 -> cur"]
  with_source(lines, () => {
    expect decisions("--release 4.2.0 --limit 8320 {each("", "--fallbacks")}").last()
      == "output: 10 files, 3 folders, 8299 bytes, 9 aliased"
  })
}

test "a refusal with fallbacks gives the smallest limit, even if it takes none" with scenarios {
  lines = files_in("shared", "ab")
    + ["a -> shared/a", "b -> shared/b", "shared/version -> ../4.2.0"]
    + ["4.2.0 = {"x".repeat(1000)}", "version -> 4.2.0"]
  with_source(lines, () => {
    expect run_command("plan app --release 4.2.0 --fallbacks --limit 3084").exit_code == 0
    expect run_command("plan app --release 4.2.0 --fallbacks --limit 3083").stderr
      == "plaincopy: it can't fit: the smallest output has 3084 bytes\n"
  })
}
