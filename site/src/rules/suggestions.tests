import ./busy_hosts
import ./effect
import ./model
import ./renamed_hosts
import ./report { Report }
import ./sample
import ./shorthand { hosts_of }
import ./small_hosts { Listing, rows_from }

fn offered(hosts: Hosts, name: Str) -> List<Text> {
  report = Report(hosts)
  for_finding(hosts, report.findings["{name}{hosts.home}"]).map(suggestion => {
    "{suggestion.title}: {effect.of(hosts, report, suggestion.fix).summary(hosts.home)}"
  })
}

test "the fix at the cause comes first, and mends every address behind it" {
  expect offered(sample.both_hosts(), "invoices@") == [
    "Put margit@ back as it was: Mends margit@, invoices@ and accounts@.",
    "Send invoices@ straight to priya@: Mends invoices@.",
  ]
}

test "a fix says what else it would break" {
  expect offered(sample.both_hosts(), "felix@") == [
    "Put felix@ back as it was: Mends felix@.",
    "Remove the catch-all: Mends any unlisted address and felix@. Leaves hr@ bouncing.",
  ]
}

test "a fix warns of a reader that it would add through the catch-all" {
  hosts =
    hosts_of("a@ alias b@ / b@ mailbox / p@ mailbox", "a@ deleted / *@ catch-all p@ / p@ mailbox")
  expect offered(hosts, "a@") == [
    "Put a@ back as it was: Mends no address by itself. Leaves a@ rerouted. Gives new mail to p@.",
  ]
}

test "an address that was broken all along can be mended too" {
  (rows, expected) = each(
    ("a@ group p@ gone@ / p@ mailbox", "Drop gone@ from a@: Mends a@."),
    ("a@ alias gone@", "Refuse mail for a@: Mends a@."),
  )
  expect offered(hosts_of(rows, rows), "a@") == [expected]
}

test "a fix does what its effect foretold" (old_list: Listing, new_list: Listing) {
  hosts = Hosts(rows_from(old_list), rows_from(new_list))
  report = Report(hosts)
  for suggestion in report.findings.values().flat_map(found => for_finding(hosts, found)) {
    foretold = effect.of(hosts, report, suggestion.fix)
    var tried = plan.Plan()
    tried.try_fix(suggestion.fix, hosts.after.rows)
    for address, now in Report(tried.laid_over(hosts)).findings {
      was = report.findings[address]
      expect foretold.mended.has(address)
        == (was.verdict != :unchanged and now.verdict == :unchanged)
      expect foretold.new_readers.has_all(now.gained.difference(was.gained))
    }
  }
}

test "a mailbox that's sent straight to its old readers still keeps its own copy" {
  hosts = hosts_of("a@ mailbox b@ / b@ alias p@ / p@ mailbox", "a@ mailbox b@ / p@ mailbox")
  expect offered(hosts, "a@").last() == "Send a@ straight to a@ and p@: Mends a@."
}

// The row that the suggestion with this title would give a@.
fn row_suggested(before: Str, after: Str, title: Str) -> Row? {
  hosts = hosts_of(before, after)
  ideas = for_finding(hosts, finding.examine(hosts, "a@x.test"))
  (try ideas.first_where(idea => idea.title.starts_with(title))).fix.row
}

test "dropping a dead end changes nothing else in its row" {
  rows = "a@ mailbox ann@ joann@ / joann@ mailbox"
  expect row_suggested(rows, rows, "Drop ann@") == Row(:mailbox, ["joann@x.test"])
}

test "sending straight reaches every old reader, and not just those in its title" {
  readers = List.filled_by(100, i => "p{i}@else.test")
  before = "a@ alias b@ / b@ group {readers.join(" ")}"
  expect row_suggested(before, "a@ alias b@", "Send a@ straight") == Row(:group, readers)
}

test "a suggestion is a valid row at one of the customer's addresses" (seed: u32) {
  hosts = busy_hosts.from_seed(seed)
  for idea in Report(hosts).findings.values().flat_map(found => for_finding(hosts, found)) {
    expect hosts.after.owns(idea.fix.address)
    expect idea.fix.row?.flaw(idea.fix.address) is none
  }
}

test "no suggestion ends a rename, or puts either of its addresses back" (seed: u32) {
  (hosts, lines) = renamed_hosts.from_seed(seed)
  applied = model.applied(hosts, lines)
  for idea in Report(hosts).findings.values().flat_map(found => for_finding(hosts, found)) {
    for (from, to) in applied {
      if idea.fix.address == to { expect idea.fix.row?.kind == :mailbox }
      if [from, to].has(idea.fix.address) { expect not idea.title.starts_with("Put") }
    }
  }
}

test "mail isn't sent straight to whoever has taken over an old reader's address" {
  hosts = hosts_of(
    "ann@ mailbox / bo@ mailbox / cy@ mailbox / hr@ group bo@ cy@ / it@ alias bo@",
    "bo@ mailbox / cy@ mailbox",
    "ann@ bo@",
  )
  expect offered(hosts, "hr@").last()
    == "Send hr@ straight to cy@: Mends no address by itself. Leaves hr@ rerouted."
  expect offered(hosts, "it@") == [
    "Put it@ back as it was: Mends no address by itself. Leaves it@ rerouted. Gives new mail to bo@.",
  ]
}
