// Chooses which findings to draw, and in what order.
import ./addresses
import ./causes
import ./finding { Finding, Verdict }
import ./hosts { Hosts }
import ./report { Report }

// What she has asked to see. `differences` are those that need a decision, accepted or not.
pub type Query =
  | differences
  | verdict(Verdict)
  | search(Text)
  | new_reader(Text)
  | expected
  | already_broken

// What the search box has. Any other choice empties it.
pub fn Query.typed(self) -> Str {
  if self is :search(text) { text } else { "" }
}

pub fn matching(hosts: Hosts, report: Report, query: Query) -> List<Text> {
  claim every address: Text {
    result.has(address) == (report.findings.get(address) is some(found) and asks_for(query, found))
  }

  search = query.typed().trim().lower_ascii()
  chosen =
    report.findings.keys().filter(address => is_match(report.findings[address], query, search))

  // Within a verdict, the first are those that comparing rows would miss.
  chosen.sorted_by(address => {
    found = report.findings[address]
    (not address.starts_with(search), Int(found.verdict), not causes.is_hidden(hosts, found))
  })
}

fn is_match(found: Finding, query: Query, search: Str) -> Bool {
  match query {
    :differences => found.needs_decision()
    :verdict(wanted) => found.verdict == wanted
    :search(_) => if search.is_empty() { found.needs_decision() } else { visits(found, search) }
    :new_reader(reader) => found.gained.has(reader)
    :expected => found.is_expected
    :already_broken => found.is_already_broken
  }
}

// A search finds an address by its own name, or by any hop or reader on either host.
fn visits(found: Finding, search: Str) -> Bool {
  found.before.visited.any((stop, _) => stop.contains(search))
    or found.after.visited.any((stop, _) => stop.contains(search))
}

// What each choice has to show. It checks `is_match`, so the two are kept apart.
spec fn asks_for(query: Query, found: Finding) -> Bool {
  search = query.typed().trim().lower_ascii()
  match query {
    :search(_) if not search.is_empty() => {
      (any stop, _ in found.before.visited { stop.contains(search) })
        or any stop, _ in found.after.visited { stop.contains(search) }
    }
    :differences | :search(_) =>
      found.verdict != :unchanged and not found.is_expected and not found.is_already_broken
    :verdict(wanted) => found.verdict == wanted
    :new_reader(reader) => found.gained.has(reader)
    :expected => found.is_expected
    :already_broken => found.is_already_broken
  }
}

// Follows an address that was searched for but that neither host lists, such as a misspelling.
pub fn unlisted(hosts: Hosts, search: Str) -> Finding? {
  address = try addresses.read_short(search, hosts.home)
  if hosts.lists(address) or not hosts.after.owns(address) { return none }
  finding.examine(hosts, address)
}
