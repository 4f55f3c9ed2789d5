const missing = Refusal.unreadable("No such file or directory")

test "a reason is news again once a rebuild has succeeded, though no frame was answered" {
  refused = Outcome.refused(Rebuild { refusal: missing, name_leads_elsewhere: false })
  var told = Told()
  expect told.note(refused) == [:crashed, :refused(missing)]
  expect told.note(refused).is_empty()
  expect told.note(:ready(Rebuild { refusal: none, name_leads_elsewhere: false })).is_empty()
  expect told.note(refused) == [:refused(missing)]
}
