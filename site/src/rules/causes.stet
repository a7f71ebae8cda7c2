// Finds the rows that make an address's two routes part ways, and explains them.
import ./addresses
import ./finding { Finding }
import ./host { Host }
import ./hosts { Hosts }
import ./route { Route }
import ./rows { Row }
import ./words

const most_named = 3

// `facts` say what has happened to the row, as in "now sends to bo@".
pub data Cause { address: Text, facts: List<Text> }

pub fn of(hosts: Hosts, found: Finding) -> List<Cause> {
  // A renamed mailbox's new address is compared with its old one, unless it had a row itself.
  if hosts.renamed_from(found.address) is some(from) and not hosts.before.rows.has(found.address) {
    return between(hosts, route.follow(hosts.before, from), found.after)
  }

  between(hosts, found.before, found.after)
}

fn between(hosts: Hosts, before: Route, after: Route) -> List<Cause> {
  Set.of(after.visited.keys() + before.visited.keys())
    .map(address => Cause { address, facts: facts_at(hosts, before, after, address) })
    .filter(cause => not cause.facts.is_empty())
}

// A row counts if the mail visits it on both hosts, and a renamed mailbox counts as one row. A
// catch-all counts if either host uses it, since no row leads to one.
fn facts_at(hosts: Hosts, before: Route, after: Route, stop: Str) -> List<Text> {
  is_on_both = before.visited.has(stop) and after.visited.has(stop)
  own: List<Text> = if is_on_both or addresses.is_catch_all(stop) {
    row_facts(hosts, stop)
  } else {
    []
  }

  from = hosts.renamed_from(stop) else return own
  if not before.visited.has(from) or not after.visited.has(stop) { return own }
  carried = differences(hosts, stop, hosts.before.rows[from], hosts.after.rows[stop])

  // What the address was before is only news if it passed mail to somebody else.
  if hosts.changes_hands(stop) or is_name_for(hosts.before, stop, from) { return carried }
  Set.of(own + carried).into_list()
}

// Whether the address is in trouble that a comparison of its own two rows would miss.
pub fn is_hidden(hosts: Hosts, found: Finding) -> Bool {
  found.verdict.is_trouble and hosts.lists(found.address) and hosts.rows_match(found.address)
}

pub fn explain(hosts: Hosts, found: Finding) -> Text {
  if found.is_expected and hosts.renamed_from(found.address) is some(from) {
    return "It's the new address of {hosts.short(from)}, as expected."
  }

  causes = of(hosts, found)
  var reasons = new_owners(hosts, found)
  if found.verdict == :unchanged {
    if found.after.readers.is_empty() { return "Nobody gets its mail on either host." }
    if reasons.first() is some(reason) { return "Its readers are the same, though {reason}." }
    return if causes.is_empty() { "" } else { "The way has changed, but the readers haven't." }
  }

  for cause in causes.first_items(most_named) {
    reasons.push("{words.row_name(cause.address, hosts.home)} {words.series(cause.facts)}")
  }

  if causes.size > most_named {
    reasons.push(words.counted(causes.size - most_named, "more row differs", "more rows differ"))
  }

  if reasons.is_empty() {
    return "It was already {found.verdict.name} on the old host."
  }

  sentence = "{reasons.join("; ")}."
  if is_hidden(hosts, found) { return "Its own row matches, but {sentence}" }

  // An address keeps its small letter at the start of a sentence.
  if sentence.strip_prefix("the ") is some(rest) { "The {rest}" } else { sentence }
}

// One clause for all the inboxes that have changed hands, if there are any.
fn new_owners(hosts: Hosts, found: Finding) -> List<Text> {
  taken = found.after.readers.keys().filter(reader => hosts.changes_hands(reader))
  if taken.is_empty() { return [] }
  verb = if taken.size == 1 { "belongs" } else { "each belong" }
  ["{words.name_some(taken, hosts.home, most_named)} now {verb} to somebody else"]
}

// How an address's row differs, if it does or if the address is no longer outside.
fn row_facts(hosts: Hosts, address: Str) -> List<Text> {
  if hosts.rows_match(address) and hosts.before.owns(address) == hosts.after.owns(address) {
    return []
  }

  now = hosts.after.rows.get(address) else return ["has no row on the new host"]
  if now.kind == :deleted { return ["is now a deleted account"] }
  was = hosts.before.rows.get(address) else return ["is new"]

  // A row that keeps a renamed mailbox's old address is only blamed for sending anywhere else.
  if hosts.renamed_to(address) is some(to) and now.kind != :mailbox {
    kept = now.targets.filter(target => is_name_for(hosts.after, target, to))
    if not kept.is_empty() {
      forwards = now.targets.filter(target => was.targets.has(target))
      return differences(hosts, address, Row(now.kind, kept + forwards), now)
    }
  }

  differences(hosts, address, was, now)
}

// Mail for the address goes to this mailbox, with no copy kept or sent elsewhere on the way.
fn is_name_for(host: Host, address: Str, mailbox: Str) -> Bool {
  var stop: Text = address, passed = Set<Text>()
  while stop != mailbox {
    row = host.rows.get(stop) else return false
    if row.kind == :mailbox or row.targets.size != 1 or not passed.add(stop) { return false }
    stop = row.targets[0]
  }

  true
}

// A target that has only followed its mailbox to a new address is neither added nor dropped.
fn differences(hosts: Hosts, address: Str, was: Row, now: Row) -> List<Text> {
  (old_targets, new_targets) = (Set.of(was.targets), Set.of(now.targets + [Text(address)]))
  added = now.targets_beyond(was).filter(target => {
    not (hosts.renamed_from(target) is some(from) and old_targets.has(from))
  })

  dropped = was.targets_beyond(now).filter(target => {
    if target == address and hosts.changes_hands(address) { return false }
    not (hosts.renamed_to(target) is some(to) and new_targets.has(to))
  })

  var parts = List<Text>()
  if was.kind != now.kind {
    parts.push("has gone from {was.kind.name} to {now.kind.name}")
  }

  if not added.is_empty() {
    parts.push("now sends to {words.name_some(added, hosts.home, most_named)}")
  }

  if not dropped.is_empty() {
    parts.push("has dropped {words.name_some(dropped, hosts.home, most_named)}")
  }

  parts
}
