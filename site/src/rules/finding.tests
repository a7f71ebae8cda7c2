import ./shorthand { hosts_of }

test "an address gets the verdict that fits it first" {
  (before, after, verdict) = each(
    ("a@ alias p@", "a@ group b@ / b@ forward p@", Verdict.unchanged),
    ("*@ catch-all p@", "a@ alias p@", Verdict.unchanged),
    ("a@ deleted", "", Verdict.unchanged),
    ("a@ alias gone@", "a@ deleted", Verdict.unchanged),
    ("a@ group p@ q@", "a@ group p@", Verdict.rerouted),
    ("a@ mailbox", "a@ mailbox me@home.test", Verdict.rerouted),
    ("a@ mailbox", "*@ catch-all p@", Verdict.rerouted),
    ("a@ deleted", "*@ catch-all p@", Verdict.rerouted),
    ("*@ catch-all p@", "a@ mailbox", Verdict.rerouted),
    ("a@ mailbox", "", Verdict.bouncing),
    ("a@ alias b@ / b@ mailbox", "a@ alias b@ / b@ deleted", Verdict.bouncing),
    ("a@ group p@", "a@ group p@ gone@", Verdict.bouncing),
    ("a@ alias gone@", "a@ alias gone@", Verdict.bouncing),
    ("", "a@ group", Verdict.bouncing),
    ("a@ alias b@y.test / b@y.test mailbox", "a@ alias b@y.test", Verdict.bouncing),
    ("a@ alias p@", "a@ group p@ a@ gone@", Verdict.looping),
    ("a@ mailbox", "a@ mailbox b@ / b@ alias a@", Verdict.looping),
    ("a@ alias a@", "a@ alias a@", Verdict.looping),
    ("", "a@ alias a@", Verdict.looping),
    ("", "a@ alias p@", Verdict.new),
  )
  people = "p@ mailbox / q@ mailbox"
  hosts = hosts_of("{people} / {before}", "{people} / {after}")
  expect examine(hosts, "a@x.test").verdict == verdict
}

test "mail that the old host sent outside was read, even if the new host has that domain" {
  (after, verdict, lost) = each(
    ("info@y.test mailbox", Verdict.bouncing, "books@y.test"),
    ("info@y.test mailbox / a@ forward books@y.test", Verdict.bouncing, "books@y.test"),
    ("books@y.test mailbox / a@ forward books@y.test", Verdict.unchanged, ""),
  )
  found = examine(hosts_of("a@ forward books@y.test", after), "a@x.test")
  expect found.verdict == verdict
  expect found.lost.keys().join(" ") == lost
}

fn is_a_already_broken(before: Str, after: Str, renamed: Str = "") -> Bool {
  people = "p@ mailbox / q@ mailbox"
  hosts = hosts_of("{people} / {before}", "{people} / {after}", renamed)
  examine(hosts, "a@x.test").is_already_broken
}

test "an address is already broken if it has no new dead end, and nothing new in its loops" {
  (before, after) = each(
    ("a@ group p@ left@ / left@ deleted", "a@ group p@ left@"),
    ("a@ group p@ left@", "a@ group p@ left@ / left@ group"),
    ("a@ group p@ left@ typo@", "a@ group p@ via@ / via@ alias left@"),
    ("a@ deleted", "a@ group"),
    ("a@ alias left@ / left@ deleted", "*@ catch-all left@ / left@ deleted"),
    ("a@ alias b@ / b@ alias c@ / c@ alias a@", "a@ alias c@ / c@ alias a@"),
    ("a@ group a@ left@", "a@ group left@"),
    ("a@ group b@ c@ / b@ alias b@ / c@ alias c@", "a@ group c@ b@ / b@ alias b@ / c@ alias c@"),
  )
  expect is_a_already_broken(before, after)
}

test "any other address isn't" {
  (before, after) = each(
    ("a@ group p@", "a@ group p@"),
    ("a@ deleted", "a@ deleted"),
    ("", "a@ group"),
    ("*@ catch-all left@ / left@ deleted", "a@ alias left@ / left@ deleted"),
    ("a@ group p@ left@", "a@ group p@ left@ typo@"),
    ("a@ group p@ left@", "a@ group p@ typo@"),
    ("a@ group p@ left@", "a@ group p@ left@ a@"),
    ("a@ group a@", "a@ group a@ left@"),
    ("a@ alias b@ / b@ alias b@", "a@ alias b@ / b@ alias a@"),
    ("a@ group b@ c@ / b@ alias b@ / c@ alias p@", "a@ group b@ c@ / b@ alias b@ / c@ group p@ c@"),
  )
  expect not is_a_already_broken(before, after)
}

test "nor is one that gains or loses a reader beside its old trouble" {
  (trouble, readers) = (each("left@", "a@"), each("p@ q@", "p@ spy@else.test", "q@", ""))
  expect not is_a_already_broken("a@ group {trouble} p@", "a@ group {trouble} {readers}")
}

test "a renamed reader leaves an address already broken, and a stranger at her address doesn't" {
  (member, is_already_broken) = each(("ann.lee@", true), ("ann@", false))
  expect is_already_broken == is_a_already_broken(
    "ann@ mailbox / a@ group left@ ann@",
    "ann@ mailbox / ann.lee@ mailbox / a@ group left@ {member}",
    "ann@ ann.lee@",
  )
}
