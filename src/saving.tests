test "a message quotes the file's name only if it isn't a plain word" {
  (name, spelled) = each(("keys/mine.keys", "keys/mine.keys"), ("my\nkeys", `"my\x0akeys"`))
  expect Failure.changed(name).message().starts_with("can't save: {spelled} changed")
  expect Failure.saved_with_error(name).message().starts_with("{spelled} was saved")
}
