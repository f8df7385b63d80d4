// Where the output may go, and that it's whole or missing.
import server/scenarios {
  CommandResult, check_all_or_nothing, check_concurrent, main_host, run_command,
}
import ../fixtures { make_source }
import ./helpers { exists, listing, names_in, with_source }
import ./samples { shop }

test "write makes the tree that plan predicts" with scenarios {
  with_source(shop, () => {
    predicted = run_command("plan app")
    expect predicted.stdout.ends_with("output: 3 files, 4 folders, 28 bytes, 1 aliased\n")
    expect not exists("out")

    expect run_command("write app out") == predicted
    expect listing() == [
      "aliases.json = \{\n\"hi/home\": \"\"\n}\n",
      "hi/",
      "hi/pictures/",
      "hi/pictures/logo = 12345",
      "shared/",
      "shared/logo = 12345",
    ]
  })
}

test "an empty source gives just an empty table" with scenarios {
  with_source([], () => {
    expect run_command("write app out").exit_code == 0
    expect listing() == ["aliases.json = \{}\n"]
  })
}

test "the output can't replace anything, or go inside the source" with scenarios {
  with_source(shop + ["../out/mine = keep", "../door -> app/hi"], () => {
    result = run_command("write app out")
    expect (result.exit_code, result.stderr) == (2, "plaincopy: out: it already exists\n")
    expect listing() == ["mine = keep"]
    expect run_command("write app door/out") == CommandResult {
      exit_code: 1,
      stderr: "plaincopy: the output can't be inside the source\n",
    }
  })
}

test "a write that's refused leaves nothing behind" with scenarios {
  with_source(["hi/logo = 12345", "../out/mine = keep"], () => {
    before = names_in(".")
    inside = "plaincopy: the output can't be inside the source\n"
    expect run_command("write app app/hi/out") == CommandResult { exit_code: 1, stderr: inside }
    expect names_in("app/hi") == ["logo"]

    stdout = """
      source: 1 file, 2 folders, 5 bytes, 0 links
      full expansion: 1 file, 2 folders, 5 bytes
      output: 2 files, 2 folders, 8 bytes, 0 aliased

      """
    stderr = "plaincopy: out: it already exists\n"
    expect run_command("write app out") == CommandResult { exit_code: 2, stdout, stderr }
    expect names_in(".") == before and listing() == ["mine = keep"]
  })
}

test "the output can't go in an outside folder that the source links to" with scenarios {
  with_source(["../art/logo = 12345", "pictures -> ../art"], () => {
    expect run_command("write app art/out --outside art") == CommandResult {
      exit_code: 1,
      stderr: "plaincopy: the output can't be inside the source\n",
    }

    expect not exists("art/out")
  })
}

const folders: List<Str> = ["app", "app/hi", "art", "art/icons", "art/icons/small", "art-old"]

fn pick_folder(number: u8) -> Str { folders[Int(number) % folders.size] }

test "a write is refused just where its output would become part of the source" (
  links: List<(u8, u8)>,
  place: u8,
) with scenarios {
  var lines = folders.map(folder => "../{folder}/")
  for index, (from, to) in links.first_items(3) {
    lines.push("../{pick_folder(from)}/link{index} -> /here/{pick_folder(to)}")
  }

  out = "{pick_folder(place)}/out"
  with_source(lines, () => {
    before = run_command("plan app --outside .")
    written = run_command("write app {out} --outside .")
    expect run_command("plan app --outside .") == before

    main_host().run_function(() => make_source(["../{out}/"]))
    is_in_source = run_command("plan app --outside .") != before
    expect written.exit_code == Int(is_in_source)
  })
}

test "the output needs a free name in a folder that exists" with scenarios {
  with_source(shop + ["../empty/", "../link -> gone"], () => {
    (out, message) = each(
      ("empty", "empty: it already exists"),
      ("link", "link: it already exists"),
      ("gone/out", "gone: no such file or folder"),
    )
    result = run_command("write app {out}")
    expect (result.exit_code, result.stderr) == (2, "plaincopy: {message}\n")
    expect not exists("gone") and not exists("empty/aliases.json")
  })
}

test "whatever fails, the output is whole or missing" with scenarios {
  with_source(shop, () => check_all_or_nothing("write app out"))
}

test "of two runs at once, one makes the output" with scenarios {
  with_source(shop, () => check_concurrent("write app out", "write app/shared out", busy: ["busy"]))
}
