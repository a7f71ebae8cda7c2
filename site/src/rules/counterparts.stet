// Says what each row on an address's way is compared with, so that a rename is never blamed for a
// difference. causes.stet puts what differs into words.
import ./addresses
import ./finding { Finding }
import ./host { Host }
import ./hosts { Hosts }
import ./route { Route }
import ./rows { Row }

pub type Counterpart =
  // The old host's row for the same address. Anything about it may be said to differ.
  | own_row
  // For a renamed mailbox, the row at its old address. Only their forwards can differ.
  | old_mailbox(from: Text)
  // For a row that keeps a renamed mailbox's old address, the targets that it's allowed. Only its
  // others are blamed. Its new kind is part of the rename, and dropped forwards are the mailbox's.
  | allowed_targets(Set<Text>)

// Each address that the mail visits on either host, with its row's counterparts.
pub fn on_the_way(hosts: Hosts, found: Finding) -> List<(Text, List<Counterpart>)> {
  // A renamed mailbox's mail is compared with its old address's, unless its new one had a row too.
  if hosts.renamed_from(found.address) is some(from) and not hosts.before.rows.has(found.address) {
    return between(hosts, route.follow(hosts.before, from), found.after)
  }

  between(hosts, found.before, found.after)
}

fn between(hosts: Hosts, before: Route, after: Route) -> List<(Text, List<Counterpart>)> {
  Set.of(after.visited.keys() + before.visited.keys())
    .map(stop => (stop, of(hosts, before, after, stop)))
}

// A row is only compared if the mail visits it on both hosts.
fn of(hosts: Hosts, before: Route, after: Route, stop: Str) -> List<Counterpart> {
  // No row leads to a catch-all, so it's compared even if just one host uses it.
  if addresses.is_catch_all(stop) { return [:own_row] }
  if not after.visited.has(stop) { return [] }
  was_visited = before.visited.has(stop)

  // A renamed mailbox is one row, though the mail visits it at two addresses. What its new address
  // was before is only news if that passed mail to somebody else.
  if hosts.renamed_from(stop) is some(from) and before.visited.has(from) {
    is_news =
      was_visited and not hosts.changes_hands(stop) and not is_name_for(hosts.before, stop, from)
    return if is_news { [:own_row, :old_mailbox(from)] } else { [:old_mailbox(from)] }
  }

  if not was_visited { return [] }
  if allowed_at(hosts, stop) is some(targets) { [:allowed_targets(targets)] } else { [:own_row] }
}

// If the address is a renamed mailbox's old one, and now passes mail to it, these are the targets
// that lead there and the forwards that it still has.
fn allowed_at(hosts: Hosts, address: Str) -> Set<Text>? {
  to = try hosts.renamed_to(address)
  now = hosts.after.rows.get(address) else return none
  if now.kind == :mailbox { return none }
  ways = now.targets.filter(target => is_name_for(hosts.after, target, to))
  if ways.is_empty() { return none }
  Set.of(ways + now.targets.filter(target => hosts.before.rows[address].targets.has(target)))
}

// Mail for the address goes to this mailbox, with no copy kept or sent elsewhere on the way.
fn is_name_for(host: Host, address: Str, mailbox: Str) -> Bool {
  var stop: Text = address, passed = Set<Text>()
  while stop != mailbox {
    row = host.rows.get(stop) else return false
    if row.kind == :mailbox or row.targets.size != 1 or not passed.add(stop) { return false }
    stop = row.targets[0]
  }

  true
}

// The row's targets that aren't among the `known` ones, by their new addresses or their old.
pub fn added(hosts: Hosts, known: Set<Text>, now: Row) -> List<Text> {
  now.targets.filter(target => {
    not known.has(target) and not (hosts.renamed_from(target) is some(from) and known.has(from))
  })
}

// The targets that `was` had and that the row which is now at `address` no longer reaches directly.
pub fn dropped(hosts: Hosts, address: Str, was: Row, now: Row) -> List<Text> {
  kept = Set.of(now.targets)
  was.targets.filter(target => {
    if kept.has(target) { return false }

    // A row isn't said to drop its own address. The sentence says that it's somebody else's now.
    if target == address and hosts.changes_hands(address) { return false }

    // A renamed target still gets the mail if the row sends to her new mailbox, or is that mailbox.
    not (hosts.renamed_to(target) is some(to) and (kept.has(to) or to == address))
  })
}
