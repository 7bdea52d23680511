test "a name is quoted only as far as it needs" {
  expect show("logs/run-1.log") == "logs/run-1.log"
  expect show("résumé") == "résumé"
  expect show("last run, final") == "'last run, final'"
  expect show("it's\n\\") == `$'it\x27s\x0a\x5c'`
  expect show(of_path([0xff, 'a'])) == `$'\xffa'`
}

test "no name can control the terminal" (path: List<u8>) {
  expect not show(of_path(path)).chars.any(char => char.is_unsafe_to_print())
}

test "every name but the top has a parent" {
  expect parent("a/b/c") == "a/b"
  expect parent("a") == top
  expect parent(top) is none
}

test "a typed name is tidied" {
  expect tidy("./logs//run.log") == "logs/run.log"
  expect tidy("./") == top
}
