// The option `--fallbacks`.
import server/scenarios { CommandResult, read_file, run_command }
import ./helpers { decisions, table_at, with_source }
import ./samples { files_in, languages, links_in, shop }

test "a language falls back on the shared folder, and one that matches it is aliased"
    with scenarios {
  with_source(languages(), () => {
    expect run_command("plan app --limit 9100").exit_code == 1
    stdout = """
      source: 9 files, 4 folders, 9000 bytes, 14 links
      full expansion: 23 files, 4 folders, 23000 bytes
      fallback: hi -> shared
      own: hi/g
      absent: hi/h
      alias: ta -> shared
      output: 10 files, 3 folders, 9066 bytes, 4 aliased

      """
    expect run_command("plan app --limit 9100 --fallbacks") == CommandResult { stdout }
    expect run_command("write app out --limit 9100 --fallbacks") == CommandResult { stdout }
    expect read_file("out/aliases.json")
      == "\{\n\"hi/\": \"shared\",\n\"hi/g\": \"hi/g\",\n\"hi/h\": null,\n\"ta\": \"shared\"\n}\n"
    expect run_command("find out hi/h").exit_code == 1
    expect run_command("find out ta/h").stdout == "shared/h\n"
  })
}

test "a folder falls back only as far as the limit needs" with scenarios {
  with_source(languages(), () => {
    expect decisions("--fallbacks --limit 23003")
      == ["output: 24 files, 4 folders, 23003 bytes, 0 aliased"]
    expect decisions("--fallbacks --limit 15100")
      == ["alias: ta -> shared", "output: 16 files, 3 folders, 15019 bytes, 1 aliased"]
    expect decisions("--fallbacks --limit 14100") == [
      "alias: hi/a -> shared/a",
      "alias: ta -> shared",
      "output: 15 files, 3 folders, 14039 bytes, 2 aliased",
    ]
    expect run_command("plan app --fallbacks --limit 9065").stderr
      == "plaincopy: it can't fit: the smallest output has 9066 bytes\n"
  })
}

test "an alias takes the place of a fallback whose savings the limit hardly needs" with scenarios {
  lines = files_in("shared", "abcdef")
    + links_in("hi", "shared", "abcdef")
    + files_in("hi", "y")
    + links_in("ta", "shared", "abcdef")
    + files_in("ta", "z")
  with_source(lines, () => {
    expect table_at(13_100) == ["alias: hi/a -> shared/a", "fallback: ta -> shared", "own: ta/z"]
  })
}

test "one matching folder is aliased in place of a fallback that saves more" with scenarios {
  lines = files_in("shared", "abcdefghij")
    + files_in("icons", "klm")
    + links_in("hi", "shared", "abcdefghij")
    + files_in("hi", "z")
    + links_in("symbols", "icons", "klm")
  with_source(lines, () => { expect table_at(24_100) == ["alias: symbols -> icons"] })
}

test "the folder that languages fall back on gives up its own fallback" with scenarios {
  lines = files_in("base", "pqrstu")
    + files_in("shared", "abcd")
    + links_in("shared", "base", "pqrstu")
    + links_in("hi", "shared", "abcdpqr")
    + links_in("ta", "shared", "abcdstu")
  with_source(lines, () => {
    expect table_at(10_900).filter(line => line.starts_with("fallback"))
      == ["fallback: hi -> shared", "fallback: ta -> shared"]
  })
}

test "the top folder can fall back" with scenarios {
  lines = ["a", "b", "c"].flat_map(name => {
    ["shared/{name} = {name.repeat(100)}", "{name} -> shared/{name}"].map(line => line)
  })

  with_source(lines, () => {
    expect decisions("--fallbacks --limit 400") == [
      "fallback: . -> shared",
      "own: shared",
      "output: 4 files, 2 folders, 338 bytes, 2 aliased",
    ]
  })
}

test "with no limit, fallbacks change nothing" with scenarios {
  with_source(shop + ["shared/a -> ..", "shared/b -> ..", "hi/logo -> ../shared/logo"], () => {
    expect run_command("plan app --fallbacks") == run_command("plan app")
  })
}

test "folders don't match just because their files have the same bytes" with scenarios {
  lines: List<Text> = ["hi/a = {"x".repeat(100)}", "ta/a = {"x".repeat(100)}"]
  with_source(lines, () => {
    stdout = "source: 2 files, 3 folders, 200 bytes, 0 links\n"
      + "full expansion: 2 files, 3 folders, 200 bytes\n"
    stderr = "plaincopy: it can't fit: the smallest output has 203 bytes\n"
    expect run_command("plan app --fallbacks --limit 202")
      == CommandResult { exit_code: 1, stdout, stderr }
    expect run_command("write app out --fallbacks --limit 203")
      == CommandResult { stdout: stdout + "output: 3 files, 3 folders, 203 bytes, 0 aliased\n" }
  })
}
