// The option `--limit`.
import server/scenarios { CommandResult, run_command, write_file }
import ./helpers { decisions, exists, with_source }
import ./samples { catalog }

test "the costliest repeats are aliased first, and only as far as the limit needs" with scenarios {
  with_source(catalog, () => {
    expect decisions("--limit 2205") == ["output: 7 files, 6 folders, 2205 bytes, 0 aliased"]
    expect decisions("--limit 2.2KB")
      == ["alias: hi/banners -> banners", "output: 6 files, 5 folders, 1230 bytes, 1 aliased"]
    expect decisions("--limit 1229") == [
      "alias: hi/banners -> banners",
      "alias: hi/icons -> icons",
      "output: 5 files, 4 folders, 1151 bytes, 2 aliased",
    ]
  })
}

test "a limit that can't be met is refused, with the smallest that can" with scenarios {
  with_source(catalog, () => {
    result = run_command("write app out --limit 1150")
    expect result.stderr == "plaincopy: it can't fit: the smallest output has 1151 bytes\n"
    expect result.exit_code == 1 and not exists("out")
    expect run_command("plan app --limit lots").exit_code == 2
  })
}

test "1KiB is 1,024 bytes, and 1KB is 1,000" with scenarios {
  with_source(["hi/aliases.json = {"x".repeat(1000)}", "ta/logo = {"y".repeat(21)}"], () => {
    findings = "source: 2 files, 3 folders, 1021 bytes, 0 links\n"
      + "full expansion: 2 files, 3 folders, 1021 bytes\n"
    write_file("list", "# The splash screen\r\n./hi//aliases.json\r\n\r\nta/\r\n")
    expect run_command("write app out --limit 1KiB --startup list")
      == CommandResult { stdout: findings + "output: 3 files, 3 folders, 1024 bytes, 0 aliased\n" }

    stderr = "plaincopy: it can't fit: the smallest output has 1024 bytes\n"
    expect run_command("plan app --limit 1KB --fallbacks")
      == CommandResult { exit_code: 1, stdout: findings, stderr }
  })
}
