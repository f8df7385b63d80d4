// The command `find`.
import server/scenarios { CommandResult, main_host, run_command, write_file }
import ../fixtures { make_source }
import ./helpers { with_source }
import ./samples { shop }

// Runs find on a copy that has just this table and these files.
fn find_in(table: Str, files: [Str], path: Str) -> CommandResult {
  main_host().run_function(() => {
    make_source(["../out/aliases.json = {table}"])
    for file in files { make_source(["../out/{file} = x"]) }
  })

  run_command("find out {path}")
}

test "find follows the table" with scenarios {
  with_source(shop, () => {
    expect run_command("write app out").exit_code == 0
    expect run_command("find out hi/home/hi/home/shared/logo")
      == CommandResult { stdout: "shared/logo\n" }
    expect run_command("find out hi/home") == CommandResult { stdout: ".\n" }
    expect run_command("find out hi/home/typo")
      == CommandResult { exit_code: 1, stderr: "plaincopy: hi/home/typo isn't in the copy\n" }

    for damaged in ["[", `{"hi": "../app"}`] {
      write_file("out/aliases.json", damaged)
      expect run_command("find out hi").exit_code == 2
    }
  })
}

test "find falls back for each name that has no line" with scenarios {
  table = `{"hi/": "shared", "hi/g": "hi/g", "hi/h": null, "ta": "shared"}`
  files: List<Str> = ["shared/a", "shared/g", "shared/h", "hi/g"]
  with_source([], () => {
    expect find_in(table, files, "hi/a") == CommandResult { stdout: "shared/a\n" }
    expect find_in(table, files, "hi/g") == CommandResult { stdout: "hi/g\n" }
    expect find_in(table, files, "hi/h")
      == CommandResult { exit_code: 1, stderr: "plaincopy: hi/h isn't in the copy\n" }
  })
}

test "find goes through aliases and fallbacks in turn" with scenarios {
  table = """
    \{
    "hi/": "shared",
    "hi/sale": "hi/sale",
    "hi/sale/": "shared/sale",
    "hi/sale/banner": "hi/sale/banner",
    "mr": "hi",
    "shared/sale/logo": "en/logo"
    }
    """
  files: List<Str> = ["en/logo", "shared/sale/banner", "hi/sale/banner"]
  with_source([], () => {
    expect find_in(table, files, "mr/sale/logo") == CommandResult { stdout: "en/logo\n" }
    expect find_in(table, files, "mr/sale/banner") == CommandResult { stdout: "hi/sale/banner\n" }
  })
}

test "find lets the top folder fall back" with scenarios {
  with_source([], () => {
    expect find_in(`{"/": "shared", "shared": "shared"}`, ["shared/toys/ball"], "toys/ball")
      == CommandResult { stdout: "shared/toys/ball\n" }
  })
}

test "find names the table if it can't read it" with scenarios {
  with_source([], () => {
    result = find_in("[", ["hi/logo"], "hi/logo")
    expect result.exit_code == 2 and result.stdout == ""
    expect result.stderr.starts_with("plaincopy: aliases.json: ")
  })
}
