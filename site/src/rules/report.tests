import ./busy_hosts
import ./export
import ./model { Delivery }
import ./renamed_hosts
import ./route { Route }
import ./shorthand { hosts_of, shorten }
import ./small_hosts { Listing, rows_from }

test "a new catch-all's reader is called out, with each address that falls to it" {
  report =
    Report(hosts_of("p@ mailbox / hr@ mailbox / left@ deleted", "p@ mailbox / *@ catch-all p@"))
  expect report.new_readers.keys() == ["p@x.test"]
  expect shorten(report.new_readers["p@x.test"]) == "hr@ left@ *@"
}

test "however a catch-all is written, it takes the unlisted mail or its line is reported" {
  name = each("*", "info", "catch-all", "**", "info*", "*info")
  found = export.read("{name}@x.test {each("catch-all", "CatchAll")} spy@else.test")
  stray = finding.examine(Hosts(Map(), found.rows), "misspelled@x.test")
  expect stray.gained.has("spy@else.test") == found.problems.is_empty()
}

test "mail can pass from one domain's catch-all to another's" {
  (last_hop, verdict, new_readers) = each(
    ("spy@else.test", Verdict.rerouted, "spy@else.test"),
    ("left@y.test", Verdict.bouncing, ""),
    ("nobody@", Verdict.looping, ""),
  )
  shared = "*@ catch-all desk@y.test / left@y.test deleted"
  report =
    Report(hosts_of("{shared} / desk@y.test mailbox", "{shared} / *@y.test catch-all {last_hop}"))
  expect report.findings["*@x.test"].verdict == verdict
  expect shorten(report.new_readers.keys()) == new_readers
}

test "a new reader is called out even if the address also bounces or loops" {
  trouble = each("gone@", "a@")
  report = Report(hosts_of("a@ mailbox", "a@ mailbox spy@else.test {trouble}"))
  expect report.new_readers.keys() == ["spy@else.test"]
}

test "the report agrees with a model that tries every path" (old_list: Listing, new_list: Listing) {
  compare_with_model(Hosts(rows_from(old_list), rows_from(new_list)))
}

test "the report agrees with the model on busy hosts" (seed: u32) {
  compare_with_model(busy_hosts.from_seed(seed))
}

test "the report agrees with the model when a loop widens" (seed: u32) {
  compare_with_model(busy_hosts.with_a_detour(seed))
}

test "what the old host did with its mail doesn't depend on the new export" (seed: u32) {
  hosts = busy_hosts.from_seed(seed)
  report = Report(hosts)
  for address, alone in Report(Hosts(hosts.before.rows, Map())).findings {
    expect report.findings[address].before == alone.before
  }
}

test "the report agrees with the model when mailboxes are renamed" (seed: u32) {
  (hosts, lines) = renamed_hosts.from_seed(seed)
  compare_with_model(hosts, lines)
}

test "renames never change which addresses are counted, or where their mail goes" (seed: u32) {
  hosts = renamed_hosts.from_seed(seed).0
  (renamed, plain) = (Report(hosts), Report(Hosts(hosts.before.rows, hosts.after.rows)))
  expect renamed.findings.keys() == plain.findings.keys()
  for address, found in renamed.findings {
    other = plain.findings[address]
    expect found.before == other.before and found.after == other.after
    for verdict in [Verdict.bouncing, :looping] {
      expect (found.verdict == verdict) == (other.verdict == verdict)
    }
  }
}

fn compare_with_model(hosts: Hosts, lines: [model.Rename] = []) {
  (report, outcomes) = (Report(hosts), model.outcomes(hosts, lines))
  for verdict in Verdict.all {
    expect report.count(verdict) == outcomes.count((_, expected) => expected.verdict == verdict)
  }

  for address, expected in outcomes {
    found = report.findings[address]
    expect found.verdict == expected.verdict
    expect found.gained == expected.gained()
    expect found.lost == expected.lost()
    expect report.expected.has(address) == expected.is_expected
    expect found.is_already_broken == expected.is_already_broken
    called_out = report.new_readers.keys().filter(reader => report.new_readers[reader].has(address))
    expect Set.of(called_out) == if expected.is_expected { Set() } else { expected.gained() }
    compare_route(found.before, expected.before)
    compare_route(found.after, expected.after)
  }
}

fn compare_route(route: Route, expected: Delivery) {
  expect route.readers == expected.readers
  expect route.dead_ends == expected.dead_ends
  expect route.looped == expected.looped()
  if expected.circles.is_empty() {
    expect route.circle == []
  } else {
    expect expected.circles.any(circle => circle.sorted() == route.circle.sorted())
  }

  for reader in route.readers {
    expect expected.shortest_ways_to(reader).has(route.way_to(reader))
  }
}
