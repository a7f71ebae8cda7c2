import ./shorthand { rows_of }

test "an instruction says only what has to change" {
  (pasted, fixed, expected) = each(
    ("", "a@ mailbox", "Create this mailbox."),
    ("", "*@ catch-all p@", "Create this catch-all. Send to p@x.test."),
    ("a@ alias p@", "a@ deleted", "Make it refuse all mail."),
    ("a@ deleted", "a@ mailbox", "Change from deleted to mailbox."),
    ("a@ group p@ q@", "a@ group q@ r@", "Send to r@x.test. Stop sending to p@x.test."),
  )
  expect between(rows_of(pasted), rows_of(fixed)).map(change => change.instruction()) == [expected]
}

test "an instruction names every member who joins or leaves" {
  leaving = List.filled_by(100, i => "was{i.zero_pad(2)}@x.test").join(", ")
  joining = leaving.replace("was", "now")
  changes = between(rows_of("a@ group p@ {leaving}"), rows_of("a@ group p@ {joining}"))
  expect changes.map(change => change.instruction())
    == ["Send to {joining}. Stop sending to {leaving}."]
}
