// The option `--release`.
import server/scenarios { CommandResult, read_file, run_command, write_file }
import ./helpers { decisions, exists, names_in, table_at, with_source }
import ./samples { catalog, files_in, first_example, links_in }

test "a release is named in the report and in the table, and its bytes count" with scenarios {
  (options, name, bytes) = each(
    ("", "4.2.0", 223),
    ("--limit 223", "4.2.0", 223),
    ("--fallbacks", "4.2.0", 223),
    ("--fallbacks --limit 229", "2027.01-rc1", 229),
  )
  with_source(["hi/a = {"x".repeat(100)}", "ta/a = {"y".repeat(100)}"], () => {
    findings = "source: 2 files, 3 folders, 200 bytes, 0 links\n"
      + "full expansion: 2 files, 3 folders, 200 bytes\n"
    stdout = findings + "version: {name}\noutput: 3 files, 3 folders, {bytes} bytes, 0 aliased\n"
    expect run_command("plan app --release {name} {options}") == CommandResult { stdout }
    expect run_command("write app out --release {name} {options}") == CommandResult { stdout }
    expect read_file("out/aliases.json") == "\{\n\"version\": \"{name}\"\n}\n"
    expect run_command("find out ta/a") == CommandResult { stdout: "ta/a\n" }
    expect run_command("find out version").exit_code == 1

    stderr = "plaincopy: it can't fit: the smallest output has {bytes} bytes\n"
    for limit in ["0", "{bytes - 1}", "{bytes - 1} --fallbacks"] {
      expect run_command("plan app --release {name} --limit {limit}")
        == CommandResult { exit_code: 1, stdout: findings, stderr }
    }
  })
}

test "a release's entry comes before the aliases, and isn't counted as one" with scenarios {
  with_source(first_example, () => {
    write_file("list", "hi/pictures/logo.png\nta/pictures/logo.png")
    stdout = """
      source: 2 files, 4 folders, 51000 bytes, 2 links
      full expansion: 6 files, 6 folders, 153000 bytes
      version: 4.2.0
      alias: pictures -> hi/pictures
      alias: ta/pictures -> hi/pictures
      output: 4 files, 5 folders, 52080 bytes, 2 aliased

      """
    expect run_command("write app out --limit 60KB --startup list --release 4.2.0")
      == CommandResult { stdout }
    expect read_file("out/aliases.json") == """
      \{
      "version": "4.2.0",
      "pictures": "hi/pictures",
      "ta/pictures": "hi/pictures"
      }

      """
    expect run_command("find out ta/pictures/sale.png")
      == CommandResult { stdout: "hi/pictures/sale.png\n" }
  })
}

test "a malformed release is an error, and nothing else is printed or written" with scenarios {
  with_source(catalog, () => {
    stderr = "plaincopy: --release: must be 1 to 64 ASCII letters, digits, dots and hyphens, "
      + "and start with a letter or a digit (see --help)\n"
    for name in ["4.2 beta", "", ".4", "-4", "4_2", "4/2", "४", "4\n", "4".repeat(65)] {
      expect run_command("write app out '--release={name}'")
        == CommandResult { exit_code: 2, stderr }
    }

    expect not exists("out")
    for name in ["4", "Az-09.", "4".repeat(64)] {
      expect decisions("--release {name}")[0] == "version: {name}"
    }
  })
}

test "a release is refused if its entry would hide a path or add one" with scenarios {
  hides = "--release would hide the source's own version: the app would look for it at 4.2.0"
  adds = "--release would make the path version lead to the source's 4.2.0"
  (lines, message) = each<(List<Text>, Str)>(
    (["version = 1"], hides),
    (["version = 4.1", "hi/logo = 12345"], hides),
    (["version/logo = 1"], hides),
    (["version -> logo", "logo = 1"], hides),
    (["version = 1", "4.2.0 = 2"], hides),
    (["4.2.0 = 1"], adds),
    (["4.2.0/logo = 1"], adds),
  )
  with_source(lines, () => {
    before = names_in(".")
    for options in ["", "--limit 0", "--fallbacks --limit 1MB"] {
      result = run_command("write app out --release 4.2.0 {options}")
      expect result.exit_code == 1 and result.stderr == "plaincopy: {message}\n"
      expect result.stdout.lines().size == 2 and names_in(".") == before
    }

    expect run_command("write app out").exit_code == 0
  })
}

test "a release isn't refused if its entry misleads no lookup" with scenarios {
  (lines, name, path, real) = each<(List<Text>, Str, Str, Str?)>(
    (["hi/version = 1", "hi/4.2.0 = 2"], "4.2.0", "hi/version", "hi/version"),
    (["version = 1"], "version", "version", "version"),
    (["version -> 4.2.0", "4.2.0/logo = 1"], "4.2.0", "version/logo", "4.2.0/logo"),
    (["version -> 4.2.0", "4.2.0/up -> .."], "4.2.0", "version/up/version", "4.2.0"),
    (["version -> gone"], "4.2.0", "version", none),
    (["4.2.0 -> .", "logo = 1"], "4.2.0", "version/logo", none),
    (["logo = 1"], "version", "version", none),
    (["logo = 1"], "aliases.json", "version", "aliases.json"),
  )
  with_source(lines, () => {
    expect run_command("write app out --release {name}").exit_code == 0
    expect read_file("out/aliases.json")?.count("\"version\":") == 1
    found = run_command("find out {path}")
    expect (found.exit_code, found.stdout) == if real is some(at) { (0, "{at}\n") } else { (1, "") }
  })
}

test "a release's entry takes the place of a null, which then costs nothing" with scenarios {
  lines = files_in("shared", "abc")
    + ["shared/version = 1"]
    + files_in("shared/icons", "x")
    + ["shared/icons/y -> x"]
    + ["a", "b", "c", "icons"].map(name => "{name} -> shared/{name}")
  with_source(lines, () => {
    expect table_at(5056) == ["fallback: . -> shared", "own: shared", "absent: version"]
    expect run_command("write app out --fallbacks --limit 5059 --release 4.2.0").exit_code == 0
    expect read_file("out/aliases.json")
      == "\{\n\"version\": \"4.2.0\",\n\"/\": \"shared\",\n\"shared\": \"shared\"\n}\n"
    expect run_command("find out version").exit_code == 1
    expect run_command("find out shared/version") == CommandResult { stdout: "shared/version\n" }
  })
}

test "with a release, fallbacks alias nothing where the plan without them doesn't" with scenarios {
  lines = files_in("shared", "abcdefgh", 10)
    + links_in("hi", "shared", "abcdefgh")
    + ["4.2.0 = {"x".repeat(100)}", "version -> 4.2.0"]
  with_source(lines, () => {
    expect decisions("--release 4.2.0 --limit 283 {each("", "--fallbacks")}")
      == ["version: 4.2.0", "output: 18 files, 3 folders, 283 bytes, 0 aliased"]
  })
}

test "a release that's met without fallbacks doesn't clash with them" with scenarios {
  lines = files_in("shared", "abcdefgh")
    + links_in("hi", "shared", "abcdefgh")
    + ["cur = {"x".repeat(100)}", "4.2.0 -> cur"]
  with_source(lines, () => {
    expect decisions("--release 4.2.0 --limit 8320 {each("", "--fallbacks")}").last()
      == "output: 10 files, 3 folders, 8299 bytes, 9 aliased"
  })
}

test "a refusal with fallbacks gives the smallest limit, even if it takes none" with scenarios {
  lines = files_in("shared", "ab")
    + ["a -> shared/a", "b -> shared/b", "shared/version -> ../4.2.0"]
    + ["4.2.0 = {"x".repeat(1000)}", "version -> 4.2.0"]
  with_source(lines, () => {
    expect run_command("plan app --release 4.2.0 --fallbacks --limit 3084").exit_code == 0
    expect run_command("plan app --release 4.2.0 --fallbacks --limit 3083").stderr
      == "plaincopy: it can't fit: the smallest output has 3084 bytes\n"
  })
}
