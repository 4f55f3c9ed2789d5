const missing = Trouble.refused(:unreadable("No such file or directory"))

test "a reason is news again once a rebuild has succeeded, though no frame was answered" {
  var told = Told()
  expect told.note(:crashed) and told.note(missing) and not told.note(missing)
  told.note_rebuilt()
  expect told.note(missing) and not told.note(:crashed)
}
