// The fixes that are most likely to be wanted for an address.
import ./addresses
import ./causes
import ./finding { Finding }
import ./hosts { Hosts }
import ./plan { Fix }
import ./rows { Kind, Row }
import ./words

const most_of_a_sort = 3

pub data Suggestion { key title: Text, fix: Fix }

pub fn for_finding(hosts: Hosts, found: Finding) -> List<Suggestion> {
  // None removes or closes a renamed mailbox, or makes its old address a mailbox again.
  claim every idea in result {
    every other: Text {
      if hosts.renames(other, idea.fix.address) { idea.fix.row?.kind == :mailbox }
    }
  }

  claim every idea in result {
    every other: Text {
      if hosts.renames(idea.fix.address, other) and idea.fix.row?.kind == :mailbox {
        hosts.after.has_mailbox(idea.fix.address)
      }
    }
  }

  if not found.is_difference() { return [] }
  var ideas = causes.of(hosts, found)
    .filter(cause => not is_in_a_rename(hosts, cause.address))
    .first_items(most_of_a_sort)
    .map(cause => restore(hosts, cause.address))
  dead_ends = found.after.dead_ends.keys()
  ideas.append(
    dead_ends.first_items(most_of_a_sort).filter_map(end => drop_member(hosts, found, end))
  )
  if send_straight(hosts, found) is some(idea) { ideas.push(idea) }

  var kept = List<Suggestion>()
  for idea in ideas {
    if undoes_a_rename(hosts, idea.fix) { continue }
    is_change = hosts.after.rows.get(idea.fix.address) != idea.fix.row
    if is_change and not kept.any(other => other.fix == idea.fix) { kept.push(idea) }
  }

  kept
}

// Neither end of a rename is put back as it was. Its old row may be somebody else's.
fn is_in_a_rename(hosts: Hosts, address: Str) -> Bool {
  hosts.renamed_to(address) is not none or hosts.renamed_from(address) is not none
}

fn undoes_a_rename(hosts: Hosts, fix: Fix) -> Bool {
  if fix.row?.kind != :mailbox { return hosts.renamed_from(fix.address) is not none }
  hosts.renamed_to(fix.address) is not none and not hosts.after.has_mailbox(fix.address)
}

fn restore(hosts: Hosts, address: Str) -> Suggestion {
  name = words.row_name(address, hosts.home)
  fix = Fix { address, row: hosts.before.rows.get(address) }
  Suggestion {
    title: if fix.row is none { "Remove {name}" } else { "Put {name} back as it was" },
    fix,
  }
}

fn drop_member(hosts: Hosts, found: Finding, dead_end: Str) -> Suggestion? {
  address = try found.after.visited[dead_end]
  row = hosts.after.rows.get(address) else return none
  others = row.targets.filter(target => target != dead_end)
  if others.is_empty() and row.kind != :mailbox { return none }
  Suggestion {
    title: "Drop {hosts.short(dead_end)} from {words.row_name(address, hosts.home)}",
    fix: Fix { address, row: Row(row.kind, others) },
  }
}

// Goes round whatever is wrong, and leaves the other rows alone.
fn send_straight(hosts: Hosts, found: Finding) -> Suggestion? {
  address = found.address
  name = words.row_name(address, hosts.home)
  if found.before.readers.is_empty() {
    row: Row? = if addresses.is_catch_all(address) { none } else { Row(:deleted) }
    return Suggestion { title: "Refuse mail for {name}", fix: Fix { address, row } }
  }

  // There's no way to reach a reader whose address is now somebody else's.
  readers = found.before.readers.filter_map(reader => hosts.reader_after(reader))
  if readers.is_empty() { return none }
  kind = kind_to_reach(hosts, address, readers)
  Suggestion {
    title: "Send {name} straight to {words.name_some(readers, hosts.home, most_of_a_sort)}",
    fix: Fix { address, row: Row(kind, readers.filter(reader => reader != address)) },
  }
}

fn kind_to_reach(hosts: Hosts, address: Str, readers: [Text]) -> Kind {
  if readers.has(address) { return :mailbox }
  if readers.size > 1 or hosts.after.rows.get(address)?.kind == :group { :group } else { :alias }
}
