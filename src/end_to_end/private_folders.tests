// The copies' modes, and aliases that lead into private folders.
import file_details
import io
import random
import server/scenarios { main_host, run_command, write_file }
import ../access { Class }
import ../aliases
import ../fixtures {
  TreeOfLookalikes, can_read, file_modes, folder_modes, has_right, make_source_of,
}
import ../outcome { needed_at_startup, pick_startup, short_paths }
import ../tree { Tree, child_path }
import ./helpers { decisions, exists, set_mode, table_at, with_source }
import ./samples { files_in, languages, links_in }

// The private folder draft, and hi, each link to three of the four shared files.
fn with_private_draft(scene: fn()) {
  lines = files_in("shared", "abcd")
    + links_in("draft", "shared", "abc")
    + links_in("hi", "shared", "abc")
  with_source(lines, () => {
    set_mode("app/draft", 0o700)
    scene()
  })
}

// Whoever has a right to each original on a file's path could read its copy. They have to be able
// to read what the app opens for that path.
fn check_readers(tree: Tree, originals: [Text], startup: [List<Text>]) {
  targets = aliases.decode(io.read("out/aliases.json"))
  direct = needed_at_startup(tree, startup)
  for (names, node) in short_paths(tree) {
    if tree.nodes[node] is :folder(_) { continue }
    path = names.join("/")
    real = if direct.has(path) { path } else { aliases.resolve(targets, names) else panic("lost") }
    for class in Class.all {
      could_read = can_read("app", class) and every depth in 1..=names.size {
        original = originals[tree.follow(names[..depth]) else panic("it's in the tree")]
        has_right(
          child_path("app", original),
          class,
          if depth < names.size { :enter } else { :read },
        )
      }

      expect not could_read or can_read("out/{real}", class)
    }
  }
}

test "a copy of a matching folder keeps its own mode" with scenarios {
  with_source(languages(), () => {
    set_mode("app/ta", 0o700)
    expect run_command("write app out --fallbacks --limit 1MB").exit_code == 0
    main_host().run_function(() => {
      expect file_details.metadata("out/ta", follow: false)?.mode == 0o700
      expect file_details.metadata("out/shared", follow: false)?.mode == 0o755
    })
  })
}

test "an open folder isn't aliased to a private one that matches it" with scenarios {
  with_private_draft(() => {
    expect decisions("--limit 7100 {each("", "--fallbacks")}") == [
      "alias: hi/a -> shared/a",
      "alias: hi/b -> shared/b",
      "alias: hi/c -> shared/c",
      "output: 8 files, 4 folders, 7063 bytes, 3 aliased",
    ]
  })
}

test "a table that leads an open path into a private folder is refused" with scenarios {
  with_private_draft(() => {
    write_file("list", "draft/a")
    result = run_command("{each("plan app", "write app out")} --startup list --limit 4200")
    expect result.exit_code == 1 and result.stdout.lines().size == 2 and not exists("out")
    expect result.stderr
      == "plaincopy: the table would keep the group or others from files that "
        + "they could read as copies: hi/a leads into the private folder draft; "
        + "shared/a leads into the private folder draft\n"
  })
}

test "a lookup may pass through a private folder, if it ends in an open one" with scenarios {
  with_private_draft(() => {
    expect table_at(4100) == ["fallback: draft -> shared", "absent: draft/d", "alias: hi -> draft"]
  })
}

test "an alias into a private folder is fine if it takes a file from nobody" with scenarios {
  with_private_draft(() => {
    (path, mode) = each(("app/shared/a", 0o600), ("app", 0o700), ("app/draft", 0o711))
    set_mode(path, mode)
    write_file("list", "draft/a")
    expect decisions("--startup list --limit 4200").has("alias: shared/a -> draft/a")
  })
}

test "the table takes no file from someone who could read its copy" (seed: u64) with scenarios {
  var rng = random.new(seed)
  tree = TreeOfLookalikes.drawn(edit rng).tree()
  startup = pick_startup(tree, rng.bytes(Size(rng.below(3))))
  with_source([], () => {
    originals = main_host().run_function(() => make_source_of(tree))
    for node, path in originals {
      mode = if tree.nodes[node] is :file(_) {
        file_modes[rng.below(4)]
      } else {
        folder_modes[rng.below(if node == 0 { 4 } else { 7 })]
      }

      set_mode("app/{path}", mode)
    }

    write_file("list", startup.map(names => "./{names.join("/")}").join("\n"))
    stored = tree.nodes.sum(node => if node is :file(bytes) { Int(bytes) } else { 0 })
    options = "--startup list --limit {stored + rng.below(2000)}"
    var is_met = false
    for flag in ["", "--fallbacks"] {
      if run_command("write app out {options} {flag}").exit_code == 0 {
        is_met = true
        main_host().run_function(() => {
          check_readers(tree, originals, startup)
          io.remove_tree("out")
        })
      } else {
        expect not is_met and not exists("out")
      }
    }
  })
}
