// Finds the rows that make an address's two routes part ways, and explains them.
import ./counterparts { Counterpart }
import ./finding { Finding }
import ./hosts { Hosts }
import ./rows { Row }
import ./words

const most_named = 3

// `facts` say what has happened to the row, as in "now sends to bo@".
pub data Cause { address: Text, facts: List<Text> }

pub fn of(hosts: Hosts, found: Finding) -> List<Cause> {
  counterparts.on_the_way(hosts, found).filter_map(((address, compared)) => {
    facts = compared.flat_map(counterpart => facts_against(hosts, address, counterpart))
    if facts.is_empty() { none } else { Cause { address, facts: Set.of(facts).into_list() } }
  })
}

// Whether the address is in trouble that a comparison of its own two rows would miss.
pub fn is_hidden(hosts: Hosts, found: Finding) -> Bool {
  found.verdict.is_trouble and hosts.lists(found.address) and hosts.rows_match(found.address)
}

pub fn explain(hosts: Hosts, found: Finding) -> Text {
  if found.is_expected and hosts.renamed_from(found.address) is some(from) {
    return "It's the new address of {hosts.short(from)}, as expected."
  }

  causes = of(hosts, found)
  var reasons = new_owners(hosts, found)
  if found.verdict == :unchanged {
    if found.after.readers.is_empty() { return "Nobody gets its mail on either host." }
    if reasons.first() is some(reason) { return "Its readers are the same, though {reason}." }
    return if causes.is_empty() { "" } else { "The way has changed, but the readers haven't." }
  }

  for cause in causes.first_items(most_named) {
    reasons.push("{words.row_name(cause.address, hosts.home)} {words.series(cause.facts)}")
  }

  if causes.size > most_named {
    reasons.push(words.counted(causes.size - most_named, "more row differs", "more rows differ"))
  }

  if reasons.is_empty() {
    return "It was already {found.verdict.name} on the old host."
  }

  sentence = "{reasons.join("; ")}."
  if is_hidden(hosts, found) { return "Its own row matches, but {sentence}" }

  // An address keeps its small letter at the start of a sentence.
  if sentence.strip_prefix("the ") is some(rest) { "The {rest}" } else { sentence }
}

// One clause for all the inboxes that have changed hands, if there are any.
fn new_owners(hosts: Hosts, found: Finding) -> List<Text> {
  taken = found.after.readers.keys().filter(reader => hosts.changes_hands(reader))
  if taken.is_empty() { return [] }
  verb = if taken.size == 1 { "belongs" } else { "each belong" }
  ["{words.name_some(taken, hosts.home, most_named)} now {verb} to somebody else"]
}

fn facts_against(hosts: Hosts, address: Str, counterpart: Counterpart) -> List<Text> {
  match counterpart {
    :own_row => own_facts(hosts, address)
    :old_mailbox(from) => target_facts(hosts, address, hosts.before.rows[from])
    :allowed_targets(allowed) => {
      fact(hosts, "now sends to", counterparts.added(hosts, allowed, hosts.after.rows[address]))
    }
  }
}

// How an address's row differs, if it does or if the address is no longer outside.
fn own_facts(hosts: Hosts, address: Str) -> List<Text> {
  if hosts.rows_match(address) and hosts.before.owns(address) == hosts.after.owns(address) {
    return []
  }

  now = hosts.after.rows.get(address) else return ["has no row on the new host"]
  if now.kind == :deleted { return ["is now a deleted account"] }
  was = hosts.before.rows.get(address) else return ["is new"]
  var facts = List<Text>()
  if was.kind != now.kind {
    facts.push("has gone from {was.kind.name} to {now.kind.name}")
  }

  facts + target_facts(hosts, address, was)
}

fn target_facts(hosts: Hosts, address: Str, was: Row) -> List<Text> {
  now = hosts.after.rows[address]
  fact(hosts, "now sends to", counterparts.added(hosts, Set.of(was.targets), now))
    + fact(hosts, "has dropped", counterparts.dropped(hosts, address, was, now))
}

// There's none if there are no targets to name.
fn fact(hosts: Hosts, verb: Str, targets: [Text]) -> List<Text> {
  if targets.is_empty() {
    []
  } else {
    ["{verb} {words.name_some(targets, hosts.home, most_named)}"]
  }
}
