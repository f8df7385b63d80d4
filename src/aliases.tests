test "a table has a line for each alias" {
  expect encode([]) == "\{}\n"
  expect encode([Alias { path: "hi/home", target: "" }, Alias { path: "a\"\n", target: "चित्र" }])
    == "\{\n\"hi/home\": \"\",\n\"a\\\"\\n\": \"चित्र\"\n}\n"
  expect encode([Alias { path: "hi/", target: "shared" }, Alias { path: "hi/h", target: none }])
    == "\{\n\"hi/\": \"shared\",\n\"hi/h\": null\n}\n"
}

test "a table reads back, and is as long as its entries say" (targets: Map<Text, Text?>) {
  table = targets.map((path, target) => Alias { path, target })
  expect decode(encode(table)) == targets
  expect encode(table).size == empty_table_bytes + table.sum(alias => alias.bytes())
}

test "a lookup goes through each alias on the way" {
  targets = Map<Text, Text?>.of_pairs([("ta/pics", "shared"), ("shared/up", ""), ("shared/a", "b")])
  expect resolve(targets, ["ta", "pics", "logo"]) == "shared/logo"
  expect resolve(targets, ["ta", "pics", "up", "ta", "pics", "a"]) == "b"
  expect resolve(targets, ["ta", "pics2", "logo"]) == "ta/pics2/logo"
}

test "a target isn't looked up again" {
  targets = Map<Text, Text?>.of_pairs([("ta", "hi"), ("hi/logo", "ta/logo")])
  expect resolve(targets, ["ta", "logo"]) == "ta/logo"
}

test "a null ends a lookup, wherever it's met" {
  targets = decode(`{"hi/": "shared", "hi/drafts": null, "shared/old": null, "ta/": null}`)
  expect resolve(targets, ["hi", "new", "logo"]) == "shared/new/logo"
  expect resolve(targets, ["hi", "drafts", "logo"]) is none
  expect resolve(targets, ["hi", "old"]) is none
  expect resolve(targets, ["ta", "logo"]) is none
}

test "one name takes at most one fallback" {
  targets = decode(`{"mr/": "hi", "hi/": "shared", "bn/": ""}`)
  expect resolve(targets, ["mr", "logo"]) == "hi/logo"
  expect resolve(targets, ["bn", "logo"]) == "logo"
}
