// The option `--startup`.
import system
import server/scenarios { CommandResult, run_command, write_file }
import ./helpers { decisions, exists, listing, with_source }
import ./samples { catalog, first_example, languages, shop }

test "startup files are real, and one alias covers the rest of their folder" with scenarios {
  (logo, sale) = ("l".repeat(100), "s".repeat(100))
  lines: List<Text> = [
    "shared/logo = {logo}",
    "shared/sale = {sale}",
    "hi -> shared",
    "ta -> shared",
  ]
  with_source(lines, () => {
    write_file("list", "# The splash screen\r\n./hi/logo\r\n\r\nta/logo")
    expect run_command("write app out --startup list --limit 400").exit_code == 0
    expect listing() == [
      "aliases.json = \{\n\"shared\": \"hi\",\n\"ta\": \"hi\"\n}\n",
      "hi/",
      "hi/logo = {logo}",
      "hi/sale = {sale}",
      "ta/",
      "ta/logo = {logo}",
    ]
  })
}

test "aliases point to the language that needs the most of a folder at startup" with scenarios {
  pictures = ["a", "b", "c", "logo"].map(name => "shared/{name} = {name.repeat(100)}")
  with_source(pictures + ["bn -> shared", "en -> shared"], () => {
    write_file("list", each("bn/logo\nen", "bn/logo\nen/a\nen/b\nen/c\nen/logo"))
    expect decisions("--startup list --limit 1131") == [
      "alias: bn -> en",
      "alias: shared -> en",
      "output: 6 files, 3 folders, 1131 bytes, 2 aliased",
    ]
  })
}

test "with fallbacks, startup paths are real, and are what lines point to" with scenarios {
  with_source(languages(), () => {
    write_file("list", "ta/a\nhi/a")
    expect decisions("--fallbacks --startup list --limit 10100") == [
      "fallback: hi -> ta",
      "own: hi/g",
      "absent: hi/h",
      "alias: shared -> ta",
      "output: 11 files, 3 folders, 10062 bytes, 4 aliased",
    ]
  })
}

test "a startup path that can't be made real is refused" with scenarios {
  with_source(shop, () => {
    for (path, exit_code, message) in [
      ("hi/typo", 1, "the startup path hi/typo isn't in the source"),
      ("hi/", 1, "the startup folder hi has a loop in it, so it never ends"),
      ("hi/../shared", 2, "hi/../shared: a path has to be relative, with no .. in it"),
    ] {
      write_file("list", path)
      result = run_command("write app out --startup list")
      expect result.exit_code == exit_code and result.stderr == "plaincopy: {message}\n"
      expect not exists("out")
    }
  })
}

test "a startup path with .. in it stops the run before anything is printed" with scenarios {
  with_source(["hi/logo = 12345"], () => {
    write_file("list", "hi/../hi/logo\n")
    stderr = "plaincopy: hi/../hi/logo: a path has to be relative, with no .. in it\n"
    expect run_command("plan app --startup list") == CommandResult { exit_code: 2, stderr }
  })
}

test "a second startup list adds to the first" with scenarios {
  with_source(first_example, () => {
    write_file("a", "hi/pictures/logo.png")
    write_file("b", "ta/pictures/logo.png")
    result = run_command("write app out --limit 60KB --startup a --startup b")
    expect result.stdout.ends_with("output: 4 files, 5 folders, 52060 bytes, 2 aliased\n")
    expect exists("out/hi/pictures/logo.png") and exists("out/ta/pictures/logo.png")
  })
}

test "a path that's in several startup lists is written once" with scenarios {
  with_source(["hi/logo = {"x".repeat(100)}", "ta/logo = {"y".repeat(50)}"], () => {
    write_file("a", "hi/logo")
    write_file("b", "ta\nhi/logo\n")
    result = run_command("write app out --limit 153 --startup a --startup b --startup a")
    expect result.stdout.ends_with("output: 3 files, 3 folders, 153 bytes, 0 aliased\n")
    expect run_command("find out hi/logo") == CommandResult { stdout: "hi/logo\n" }
  })
}

test "every path in every startup list is real, however they're shared out" (
  lists: List<List<u8>>,
  has_fallbacks: Bool,
) with scenarios {
  paths: List<Str> = ["hi/banners/sale", "hi/icons", "banners/sale", "icons/cart", "hi/dot"]
  with_source(catalog, () => {
    var options = "", all = List<Str>()
    for number, picks in lists.first_items(4) {
      listed = picks.first_items(2).map(pick => paths[Int(pick) % paths.size])
      write_file("list{number}", listed.join("\n"))
      options += " --startup list{number}"
      all.extend(listed)
    }

    write_file("joined", all.join("\n"))
    flags = if has_fallbacks { "--fallbacks --limit 2180" } else { "--limit 2180" }
    result = run_command("write app out {flags}{options}")
    expect result == run_command("plan app {flags} --startup joined")
    expect result.exit_code == 1 or all.all(path => exists(system.any_path("out/{path}")))
  })
}

test "a mistake in any startup list stops the run" with scenarios {
  with_source(first_example, () => {
    write_file("good", "ta/pictures")
    write_file("hi", "hi/font\n")
    write_file("ta", "ta/font\n")
    write_file("empty", "# nothing yet\n")
    for (lists, exit_code, message) in [
      ("hi --startup good", 1, "the startup path hi/font isn't in the source"),
      ("good --startup ta --startup empty", 1, "the startup path ta/font isn't in the source"),
      ("ta --startup hi", 1, "the startup path ta/font isn't in the source"),
      ("gone.txt --startup good", 2, "gone.txt: no such file or folder"),
    ] {
      result = run_command("write app out --fallbacks --limit 1MB --startup {lists}")
      expect (result.exit_code, result.stderr) == (exit_code, "plaincopy: {message}\n")
      expect result.stdout.lines().size == (if exit_code == 1 { 2 } else { 0 })
      expect not exists("out")
    }
  })
}
