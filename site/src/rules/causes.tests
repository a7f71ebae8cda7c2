import ./shorthand { hosts_of }

test "a difference is explained by the rows that cause it" {
  (before, after, explanation) = each(
    ("a@ mailbox", "a@ mailbox", ""),
    ("a@ deleted", "", "Nobody gets its mail on either host."),
    ("a@ alias p@", "a@ group p@", "The way has changed, but the readers haven't."),
    ("a@ alias a@", "a@ alias a@", "It was already looping on the old host."),
    ("a@ mailbox", "*@ catch-all p@", "a@ has no row on the new host; the catch-all is new."),
    (
      "a@ alias b@ / *@ catch-all p@",
      "a@ alias b@",
      "Its own row matches, but the catch-all has no row on the new host.",
    ),
    (
      "a@ alias b@y.test",
      "a@ alias b@y.test / c@y.test mailbox",
      "Its own row matches, but b@y.test has no row on the new host.",
    ),
    (
      "a@ group p@ q@",
      "a@ alias p@ b@ / b@ mailbox",
      "a@ has gone from group to alias, now sends to b@ and has dropped q@.",
    ),
  )
  hosts = hosts_of("p@ mailbox / q@ mailbox / {before}", "p@ mailbox / q@ mailbox / {after}")
  expect explain(hosts, finding.examine(hosts, "a@x.test")) == explanation
}

test "past three causes, the rest are counted" {
  group = "a@ group b@ c@ d@ e@"
  hosts = hosts_of("{group} / b@ mailbox / c@ mailbox / d@ mailbox / e@ mailbox", group)
  explanation = explain(hosts, finding.examine(hosts, "a@x.test"))
  expect explanation.ends_with("d@ has no row on the new host; 1 more row differs.")
}
