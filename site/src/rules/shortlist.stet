// Chooses which findings to draw, and in what order.
import ./addresses
import ./causes
import ./finding { Finding, Verdict }
import ./hosts { Hosts }
import ./report { Report }

// With nothing chosen, it's the differences that need a decision that are shown, accepted or not.
pub data Query {
  verdict: Verdict? = none,
  search: Text = "",
  new_reader: Text? = none,
  is_for_expected: Bool = false,
  is_for_already_broken: Bool = false,
}

pub fn matching(hosts: Hosts, report: Report, query: Query) -> List<Text> {
  claim if query.new_reader is some(reader) {
    every address: Text {
      result.has(address)
        == (report.findings.get(address) is some(found) and found.gained.has(reader))
    }
  }

  claim if query.is_for_expected and query.new_reader is none {
    every address: Text {
      result.has(address) == (report.findings.get(address) is some(found) and found.is_expected)
    }
  }

  claim if query == (Query { is_for_already_broken: true }) {
    every address: Text {
      result.has(address)
        == (report.findings.get(address) is some(found) and found.is_already_broken)
    }
  }

  search = query.search.trim().lower_ascii()
  chosen =
    report.findings.keys().filter(address => is_match(report.findings[address], query, search))

  // Within a verdict, the first are those that comparing rows would miss.
  chosen.sorted_by(address => {
    found = report.findings[address]
    (not address.starts_with(search), Int(found.verdict), not causes.is_hidden(hosts, found))
  })
}

// A search finds an address by its own name, or by any hop or reader on either host.
fn is_match(found: Finding, query: Query, search: Str) -> Bool {
  if query.new_reader is some(reader) { return found.gained.has(reader) }
  if query.is_for_expected { return found.is_expected }
  if query.is_for_already_broken { return found.is_already_broken }
  if query.verdict is some(wanted) and found.verdict != wanted { return false }
  if search.is_empty() { return query.verdict is not none or found.needs_decision() }

  found.before.visited.any((stop, _) => stop.contains(search))
    or found.after.visited.any((stop, _) => stop.contains(search))
}

// Follows an address that was searched for but that neither host lists, such as a misspelling.
pub fn unlisted(hosts: Hosts, search: Str) -> Finding? {
  address = try addresses.read_short(search, hosts.home)
  if hosts.lists(address) or not hosts.after.owns(address) { return none }
  finding.examine(hosts, address)
}
