// Reading the source: its links, its loops, what's left out and what's outside it.
import file_details
import server/scenarios { CommandResult, main_host, run_command }
import ../fixtures { make_source }
import ./helpers { exists, listing, names_in, set_mode, with_source }
import ./samples { shop }

test "a file or a folder counts once, however it's reached" with scenarios {
  lines: List<Text> = [
    "shared/logo = 12345",
    "hi/pictures -> ../shared",
    "ta/pictures -> ../../app/hi/pictures",
    "ta/icon -> /here/app/shared/logo",
  ]
  with_source(lines, () => {
    main_host().run_function(() => file_details.make_hard_link("app/shared/logo", "app/hard"))
    expect run_command("plan app").stdout.starts_with("""
      source: 1 file, 4 folders, 5 bytes, 3 links
      full expansion: 5 files, 6 folders, 25 bytes
      """)
  })
}

test "each link on a loop is named, and one that only leads to a loop isn't" with scenarios {
  with_source(["hi/ta -> ../ta", "ta/hi -> ../hi", "bn/hi -> ../hi", "mr/self -> ."], () => {
    expect run_command("plan app").stdout.starts_with("""
      loop: hi/ta -> ta
      loop: mr/self -> mr
      loop: ta/hi -> hi
      source: 0 files, 5 folders, 0 bytes, 4 links
      full expansion: never ends
      """)
  })
}

test "a repeat that would never end is aliased, and any other is copied" with scenarios {
  with_source(["hi/home -> ..", "hi/logo -> ../logo", "logo = 12345", "ta -> hi"], () => {
    stdout = """
      loop: ta -> hi
      loop: hi/home -> .
      source: 1 file, 2 folders, 5 bytes, 3 links
      full expansion: never ends
      alias: hi/home -> .
      alias: ta -> hi
      output: 3 files, 2 folders, 40 bytes, 2 aliased

      """
    expect run_command("plan app") == CommandResult { stdout }
  })
}

test "names that reach no file are reported and left out" with scenarios {
  with_source(["a -> b", "b -> a", "c -> gone", "d -> file/below", "file = x"], () => {
    main_host().run_function(() => file_details.make_pipe("app/pipe", 0o600))
    expect run_command("plan app").stdout.starts_with("""
      left out: a (the link leads only to more links)
      left out: b (the link leads only to more links)
      left out: c (the link leads to nothing)
      left out: d (the link leads to nothing)
      left out: pipe (it's a pipe, a socket or a device)
      source: 1 file, 1 folder, 1 byte, 0 links
      """)
  })
}

test "a name can't add a line to the report" with scenarios {
  with_source(["a\noutput: 0 files -> gone"], () => {
    lines = run_command("plan app").stdout.lines().map(line => "{line.cut(':').0}")
    expect lines == ["left out", "source", "full expansion", "output"]
  })
}

test "a link that leads outside is refused" with scenarios {
  with_source(["../app-keys/key = secret", "hi/key -> ../../app-keys/key"], () => {
    stderr = "plaincopy: the link hi/key leads to /here/app-keys/key, which needs --outside\n"
    expect run_command("plan app") == CommandResult { exit_code: 1, stderr }
  })
}

test "links may lead into an outside folder, but not on from there" with scenarios {
  logo = "l".repeat(100)
  with_source(
    ["../art/pictures/logo = {logo}", "../art/unused = x", "hi -> ../art/pictures", "ta -> hi"],
    () => {
      expect run_command("write app out --outside art --limit 150").exit_code == 0
      expect listing() == ["aliases.json = \{\n\"ta\": \"hi\"\n}\n", "hi/", "hi/logo = {logo}"]

      main_host().run_function(() => make_source(["../art/pictures/up -> ../.."]))
      expect run_command("plan app --outside art").stderr
        == "plaincopy: the link /here/art/pictures/up leads to /here, which needs --outside\n"
    },
  )
}

test "every outside folder counts, and no other does" with scenarios {
  lines: List<Text> = [
    "../a/x = 1", "../b/x = 2", "../c/x = 3", "a -> ../a/x", "b -> ../b/x", "c -> ../c",
  ]
  with_source(lines, () => {
    for (options, link, target) in [
      ("--outside b --outside c", "a", "a/x"),
      ("--outside a --outside c", "b", "b/x"),
      ("--outside a --outside b", "c", "c"),
    ] {
      stderr = "plaincopy: the link {link} leads to /here/{target}, which needs --outside\n"
      expect run_command("write app out {options}") == CommandResult { exit_code: 1, stderr }
    }

    expect run_command("write app out --outside a --outside b --outside c").exit_code == 0
    expect listing() == ["a = 1", "aliases.json = \{}\n", "b = 2", "c/", "c/x = 3"]
  })
}

test "the source has to be a folder" with scenarios {
  with_source(["file = x"], () => {
    expect run_command("plan gone")
      == CommandResult { exit_code: 2, stderr: "plaincopy: gone: no such file or folder\n" }
    expect run_command("plan app/file").exit_code == 2
  })
}

test "what can't be read fails the run, and isn't left out" with scenarios {
  with_source(shop, () => {
    path = each("app/shared", "app/shared/logo")
    set_mode(path, 0)
    result = run_command("write app out")
    expect result.exit_code == 2 and result.stderr.contains("denied")
    expect not exists("out")
  })
}

test "plan passes a file that can't be read, but not a folder" with scenarios {
  with_source(shop, () => {
    predicted = run_command("plan app")
    set_mode("app/shared/logo", 0)
    expect predicted.exit_code == 0 and run_command("plan app") == predicted

    set_mode("app/shared", 0)
    expect run_command("plan app").exit_code == 2
  })
}

test "a source with a table of its own is refused" with scenarios {
  (others, counts) = each<(List<Text>, Str)>(
    ([], "1 file, 1 folder, 4 bytes"),
    (["hi/logo = 12345"], "2 files, 2 folders, 9 bytes"),
  )
  with_source(others + ["aliases.json = mine"], () => {
    before = names_in(".")
    stdout = "source: {counts}, 0 links\nfull expansion: {counts}\n"
    stderr = "plaincopy: the source has its own aliases.json, where the table has to go\n"
    expect run_command("write app out") == CommandResult { exit_code: 1, stdout, stderr }
    expect names_in(".") == before
  })
}
