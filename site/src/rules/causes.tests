import ./renamed_hosts
import ./report { Report }
import ./route
import ./shorthand { anns_office, hosts_of, new_ann, old_ann }

test "a difference is explained by the rows that cause it" {
  (before, after, explanation) = each(
    ("a@ mailbox", "a@ mailbox", ""),
    ("a@ deleted", "", "Nobody gets its mail on either host."),
    ("a@ alias p@", "a@ group p@", "The way has changed, but the readers haven't."),
    ("a@ alias a@", "a@ alias a@", "It was already looping on the old host."),
    ("a@ mailbox", "*@ catch-all p@", "a@ has no row on the new host; the catch-all is new."),
    (
      "a@ alias b@ / *@ catch-all p@",
      "a@ alias b@",
      "Its own row matches, but the catch-all has no row on the new host.",
    ),
    (
      "a@ alias b@y.test",
      "a@ alias b@y.test / c@y.test mailbox",
      "Its own row matches, but b@y.test has no row on the new host.",
    ),
    (
      "a@ group p@ q@",
      "a@ alias p@ b@ / b@ mailbox",
      "a@ has gone from group to alias, now sends to b@ and has dropped q@.",
    ),
  )
  hosts = hosts_of("p@ mailbox / q@ mailbox / {before}", "p@ mailbox / q@ mailbox / {after}")
  expect explain(hosts, finding.examine(hosts, "a@x.test")) == explanation
}

test "past three causes, the rest are counted" {
  group = "a@ group b@ c@ d@ e@"
  hosts = hosts_of("{group} / b@ mailbox / c@ mailbox / d@ mailbox / e@ mailbox", group)
  explanation = explain(hosts, finding.examine(hosts, "a@x.test"))
  expect explanation.ends_with("d@ has no row on the new host; 1 more row differs.")
}

fn with_ann_renamed(before: Str, after: Str, name: Str) -> Text {
  hosts = hosts_of(before, after, "ann@ ann.lee@")
  explain(hosts, finding.examine(hosts, "{name}x.test"))
}

test "a rename isn't blamed, nor the alias that keeps its old address" {
  (more_before, more_after, name, explanation) = each(
    ("", "", "pay@", ""),
    ("", "", "ann@", ""),
    ("", "", "ann.lee@", "It's the new address of ann@, as expected."),
    ("", "hr@ group ann@", "hr@", "hr@ now sends to ann@."),
    ("", "pay@ group bo@", "pay@", "pay@ now sends to bo@."),
    ("it@ group ann@", "it@ group ann.lee@ bo@", "it@", "it@ now sends to bo@."),
    ("ann.lee@ alias ann@", "", "ann.lee@", ""),
    ("", "ann@ alias bo@", "ann@", "ann@ now sends to bo@."),
    ("ann@ mailbox bo@", "", "ann@", "ann.lee@ has dropped bo@."),
    ("", "ann.lee@ mailbox bo@", "ann.lee@", "ann.lee@ now sends to bo@."),
    ("", "ann.lee@ mailbox bo@", "pay@", "Its own row matches, but ann.lee@ now sends to bo@."),
    (
      "ann@ mailbox hr@",
      "ann.lee@ mailbox hr@ / hr@ group s@out.test",
      "ann.lee@",
      "hr@ now sends to s@out.test.",
    ),
    (
      "ann.lee@ group ann@ bo@",
      "",
      "ann.lee@",
      "ann.lee@ has gone from group to mailbox and has dropped bo@.",
    ),
  )
  expect with_ann_renamed("{old_ann} / {more_before}", "{new_ann} / {more_after}", name)
    == explanation
}

test "the old address may be kept by a chain of aliases, but not by a loop" {
  (target, explanation) =
    each(("ann.lee@", ""), ("ann@", "ann@ has gone from mailbox to alias and now sends to al@."))
  after = "ann.lee@ mailbox / ann@ alias al@ / al@ alias {target}"
  expect with_ann_renamed(old_ann, after, "ann@") == explanation
}

test "a sentence says when an address now belongs to somebody else" {
  (after, lines, name, address) = each(
    ("{old_ann} / ann.lee@ mailbox", "ann@ ann.lee@", each("ann@", "pay@"), "ann@"),
    ("ann@ alias bo@ / {anns_office}", "ann@ bo@", "hr@", "bo@"),
  )
  hosts = hosts_of(old_ann, after, lines)
  expect explain(hosts, finding.examine(hosts, "{name}x.test"))
    == "Its own row matches, but {address} now belongs to somebody else."
}

test "an outside inbox at her new address is taken for somebody else's" {
  hosts =
    hosts_of("ann@ mailbox ann@y.test", "ann@y.test mailbox / ann@ alias ann@y.test", "*@ *@y.test")
  found = finding.examine(hosts, "ann@x.test")
  expect found.lost.keys() == ["ann@y.test"] and found.gained.is_empty()
  expect explain(hosts, found) == "ann@y.test now belongs to somebody else."
}

test "it says so even if the readers are the same" {
  rows = "{old_ann} / all@ group ann@ bo@"
  hosts = hosts_of(rows, rows, "ann@ bo@ / bo@ ann@")
  expect explain(hosts, finding.examine(hosts, "all@x.test"))
    == "Its readers are the same, though ann@ and bo@ now each belong to somebody else."
}

test "leaving out the renames never leaves new trouble without a cause" (seed: u32) {
  hosts = renamed_hosts.from_seed(seed).0
  for address, found in Report(hosts).findings {
    if not explain(hosts, found).starts_with("It was already") { continue }
    from = if hosts.before.rows.has(address) {
      address
    } else {
      hosts.renamed_from(address) else address
    }

    before = route.follow(hosts.before, from)
    expect (found.verdict == :bouncing and not before.dead_ends.is_empty())
      or (found.verdict == :looping and not before.circle.is_empty())
  }
}

test "a forward that moves from a renamed mailbox to its old address is news at the mailbox" {
  hosts = hosts_of(
    "ann@ mailbox bo@ / bo@ mailbox / cy@ mailbox",
    "ann.lee@ mailbox / ann@ group ann.lee@ bo@ cy@ / bo@ mailbox / cy@ mailbox",
    "ann@ ann.lee@",
  )
  report = Report(hosts)
  expect finding.Verdict.all.map(verdict => report.count(verdict)) == [0, 0, 1, 1, 2]
  expect explain(hosts, report.findings["ann@x.test"])
    == "ann@ now sends to cy@; ann.lee@ has dropped bo@."
  expect explain(hosts, report.findings["ann.lee@x.test"])
    == "It's the new address of ann@, as expected."
}
