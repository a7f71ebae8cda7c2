// Finds the rows that make an address's two routes part ways, and explains them.
import ./addresses
import ./finding { Finding }
import ./hosts { Hosts }
import ./rows { Row }
import ./words

const most_named = 3

// The addresses that the mail visits on both hosts, but whose rows differ, or that are no longer
// outside. A catch-all counts if either host uses it, since no row leads to one.
pub fn of(hosts: Hosts, found: Finding) -> List<Text> {
  found.stops().filter(stop => {
    is_on_both = found.before.visited.has(stop) and found.after.visited.has(stop)
    differs = not hosts.rows_match(stop) or hosts.before.owns(stop) != hosts.after.owns(stop)
    (is_on_both or addresses.is_catch_all(stop)) and differs
  })
}

// Whether the address is in trouble that a comparison of its own two rows would miss.
pub fn is_hidden(hosts: Hosts, found: Finding) -> Bool {
  found.verdict.is_trouble and hosts.lists(found.address) and hosts.rows_match(found.address)
}

pub fn explain(hosts: Hosts, found: Finding) -> Text {
  causes = of(hosts, found)
  if found.verdict == :unchanged {
    if found.after.readers.is_empty() { return "Nobody gets its mail on either host." }
    return if causes.is_empty() { "" } else { "The way has changed, but the readers haven't." }
  }

  if causes.is_empty() {
    return "It was already {found.verdict.name} on the old host."
  }

  var reasons = causes.first_items(most_named).map(cause => describe(hosts, cause))
  if causes.size > most_named {
    reasons.push(words.counted(causes.size - most_named, "more row differs", "more rows differ"))
  }

  sentence = "{reasons.join("; ")}."
  if is_hidden(hosts, found) { return "Its own row matches, but {sentence}" }

  // An address keeps its small letter at the start of a sentence.
  if sentence.strip_prefix("the ") is some(rest) { "The {rest}" } else { sentence }
}

fn describe(hosts: Hosts, address: Str) -> Text {
  name = words.row_name(address, hosts.home)
  now = hosts.after.rows.get(address) else return "{name} has no row on the new host"
  if now.kind == :deleted { return "{name} is now a deleted account" }
  was = hosts.before.rows.get(address) else return "{name} is new"
  "{name} {words.series(differences(was, now, hosts.home))}"
}

fn differences(was: Row, now: Row, home: Str) -> List<Text> {
  (added, dropped) = (now.targets_beyond(was), was.targets_beyond(now))
  var parts = List<Text>()
  if was.kind != now.kind {
    parts.push("has gone from {was.kind.name} to {now.kind.name}")
  }

  if not added.is_empty() {
    parts.push("now sends to {words.name_some(added, home, most_named)}")
  }

  if not dropped.is_empty() {
    parts.push("has dropped {words.name_some(dropped, home, most_named)}")
  }

  parts
}
