// Which renames apply, and which lines rename nobody.
import fields
import ./addresses
import ./hosts { Hosts }
import ./renames { Line, Renames }
import ./words

pub data Applied { from: Text, to: Text }
pub Applied is fields.Fields

pub data IdleLine { number: Int, from: Text, to: Text, why: Text }
pub IdleLine is fields.Fields

pub data RenameSummary { applied: List<Applied> = [], idle: List<IdleLine> = [] }

pub fn of(hosts: Hosts, renames: Renames, unticked: Set<Text>) -> RenameSummary {
  applied = applied_on(hosts)
  used = Set.of(applied.map(rename => {
    if renames.lines.has(rename.from) { rename.from } else { addresses.catch_all_for(rename.from) }
  }))

  idle = renames.lines.values().filter(line => not used.has(line.from)).map(line => IdleLine {
    number: line.number,
    from: line.from,
    to: line.to,
    why: why_idle(hosts, line, unticked),
  })

  RenameSummary { applied, idle }
}

fn applied_on(hosts: Hosts) -> List<Applied> {
  claim every rename: Applied { result.has(rename) == hosts.renames(rename.from, rename.to) }

  hosts.pairs.new_of.keys()
    .filter(from => hosts.renamed_to(from) is not none)
    .map(from => Applied { from, to: hosts.pairs.new_of[from] })
}

fn why_idle(hosts: Hosts, line: Line, unticked: Set<Text>) -> Text {
  if line.from == line.to { return "Both sides are the same." }
  (old_domain, new_domain) = (addresses.domain(line.from), addresses.domain(line.to))
  for domain in [old_domain, new_domain] {
    if unticked.has(domain) { return "{domain} isn't ticked as moving." }
  }

  if addresses.is_catch_all(line.from) {
    return "No old mailbox at {old_domain} has a new one of the same name at {new_domain}, "
      + "unless another line has one of them."
  }

  if hosts.before.has_mailbox(line.from) {
    "{line.to} isn't a mailbox on the new host."
  } else {
    "{line.from} isn't a mailbox on the old host."
  }
}

pub fn RenameSummary.is_empty(self) -> Bool { @applied.is_empty() and @idle.is_empty() }

pub fn RenameSummary.applied_count(self) -> Text {
  words.counted(@applied.size, "rename applies", "renames apply")
}

pub fn RenameSummary.idle_count(self) -> Text {
  "{words.counted(@idle.size, "line renames", "lines rename")} nobody"
}
