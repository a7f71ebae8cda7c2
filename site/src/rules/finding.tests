import ./shorthand { hosts_of }

test "an address gets the verdict that fits it first" {
  (before, after, verdict) = each(
    ("a@ alias p@", "a@ group b@ / b@ forward p@", Verdict.unchanged),
    ("*@ catch-all p@", "a@ alias p@", Verdict.unchanged),
    ("a@ deleted", "", Verdict.unchanged),
    ("a@ alias gone@", "a@ deleted", Verdict.unchanged),
    ("a@ group p@ q@", "a@ group p@", Verdict.rerouted),
    ("a@ mailbox", "a@ mailbox me@home.test", Verdict.rerouted),
    ("a@ mailbox", "*@ catch-all p@", Verdict.rerouted),
    ("a@ deleted", "*@ catch-all p@", Verdict.rerouted),
    ("*@ catch-all p@", "a@ mailbox", Verdict.rerouted),
    ("a@ mailbox", "", Verdict.bouncing),
    ("a@ alias b@ / b@ mailbox", "a@ alias b@ / b@ deleted", Verdict.bouncing),
    ("a@ group p@", "a@ group p@ gone@", Verdict.bouncing),
    ("a@ alias gone@", "a@ alias gone@", Verdict.bouncing),
    ("", "a@ group", Verdict.bouncing),
    ("a@ alias b@y.test / b@y.test mailbox", "a@ alias b@y.test", Verdict.bouncing),
    ("a@ alias p@", "a@ group p@ a@ gone@", Verdict.looping),
    ("a@ mailbox", "a@ mailbox b@ / b@ alias a@", Verdict.looping),
    ("a@ alias a@", "a@ alias a@", Verdict.looping),
    ("", "a@ alias a@", Verdict.looping),
    ("", "a@ alias p@", Verdict.new),
  )
  people = "p@ mailbox / q@ mailbox"
  hosts = hosts_of("{people} / {before}", "{people} / {after}")
  expect examine(hosts, "a@x.test").verdict == verdict
}

test "mail that the old host sent outside was read, even if the new host has that domain" {
  (after, verdict, lost) = each(
    ("info@y.test mailbox", Verdict.bouncing, "books@y.test"),
    ("info@y.test mailbox / a@ forward books@y.test", Verdict.bouncing, "books@y.test"),
    ("books@y.test mailbox / a@ forward books@y.test", Verdict.unchanged, ""),
  )
  found = examine(hosts_of("a@ forward books@y.test", after), "a@x.test")
  expect found.verdict == verdict
  expect found.lost.keys().join(" ") == lost
}
