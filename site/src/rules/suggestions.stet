// The fixes that are most likely to be wanted for an address.
import ./addresses
import ./causes
import ./finding { Finding }
import ./hosts { Hosts }
import ./plan { Fix }
import ./rows { Kind, Row }
import ./words

const most_of_a_sort = 3

pub data Suggestion { key title: Text, fix: Fix }

pub fn for_finding(hosts: Hosts, found: Finding) -> List<Suggestion> {
  if found.verdict == :unchanged { return [] }
  var ideas =
    causes.of(hosts, found).first_items(most_of_a_sort).map(cause => restore(hosts, cause.address))
  dead_ends = found.after.dead_ends.keys()
  ideas.append(
    dead_ends.first_items(most_of_a_sort).filter_map(end => drop_member(hosts, found, end))
  )
  ideas.push(send_straight(hosts, found))

  var kept = List<Suggestion>()
  for idea in ideas {
    is_change = hosts.after.rows.get(idea.fix.address) != idea.fix.row
    if is_change and not kept.any(other => other.fix == idea.fix) { kept.push(idea) }
  }

  kept
}

fn restore(hosts: Hosts, address: Str) -> Suggestion {
  name = words.row_name(address, hosts.home)
  fix = Fix { address, row: hosts.before.rows.get(address) }
  Suggestion {
    title: if fix.row is none { "Remove {name}" } else { "Put {name} back as it was" },
    fix,
  }
}

fn drop_member(hosts: Hosts, found: Finding, dead_end: Str) -> Suggestion? {
  address = try found.after.visited[dead_end]
  row = hosts.after.rows.get(address) else return none
  others = row.targets.filter(target => target != dead_end)
  if others.is_empty() and row.kind != :mailbox { return none }
  Suggestion {
    title: "Drop {hosts.short(dead_end)} from {words.row_name(address, hosts.home)}",
    fix: Fix { address, row: Row(row.kind, others) },
  }
}

// Goes round whatever is wrong, and leaves the other rows alone.
fn send_straight(hosts: Hosts, found: Finding) -> Suggestion {
  address = found.address
  name = words.row_name(address, hosts.home)
  readers = found.before.readers.keys()
  if readers.is_empty() {
    row: Row? = if addresses.is_catch_all(address) { none } else { Row(:deleted) }
    return Suggestion { title: "Refuse mail for {name}", fix: Fix { address, row } }
  }

  kind = kind_to_reach(hosts, address, readers)
  Suggestion {
    title: "Send {name} straight to {words.name_some(readers, hosts.home, most_of_a_sort)}",
    fix: Fix { address, row: Row(kind, readers.filter(reader => reader != address)) },
  }
}

fn kind_to_reach(hosts: Hosts, address: Str, readers: [Text]) -> Kind {
  if readers.has(address) { return :mailbox }
  if readers.size > 1 or hosts.after.rows.get(address)?.kind == :group { :group } else { :alias }
}
