// The domains in the exports. Each is taken to be moving, unless she has unticked it.
import fields
import ./addresses
import ./hosts { Hosts }
import ./plan { Plan }
import ./renames { Renames }
import ./rows { Rows }
import ./words

pub data Domain { name: Text, address_count: Int, is_moving: Bool }
pub Domain is fields.Fields

// Those with the most addresses come first.
pub fn all(before: Rows, after: Rows, unticked: Set<Text>) -> List<Domain> {
  claim every domain in result { domain.is_moving == not unticked.has(domain.name) }
  claim every address: Text {
    if before.has(address) or after.has(address) {
      any domain in result { domain.name == addresses.domain(address) }
    }
  }

  var counts = Map<Text, Int>()
  listed = Set.of(before.keys() + after.keys())
  for address in listed {
    invariant every done in listed { _rest.has(done) or counts.has(addresses.domain(done)) }

    counts.increment(addresses.domain(address))
  }

  counts.keys()
    .map(name => Domain { name, address_count: counts[name], is_moving: not unticked.has(name) })
    .sorted_by(domain => -domain.address_count)
}

// Names every domain, if there are several. The numbers are the exports', without her fixes.
pub fn note(domains: [Domain]) -> Text? {
  if domains.size < 2 { return none }
  moving = domains.filter(domain => domain.is_moving)
  left_out = domains.filter(domain => not domain.is_moving)
  taken = "In the exports, {subject(moving)} taken to be moving."
  if left_out.is_empty() { taken } else { "{taken} {subject(left_out)} left out." }
}

// As in "3 addresses at a.example and 1 address at b.example are".
fn subject(domains: [Domain]) -> Text {
  named = domains.map(domain => "{words.address_count(domain.address_count)} at {domain.name}")
  "{words.series(named)} {words.is_or_are(domains.sum(domain => domain.address_count))}"
}

pub fn moving_hosts(before: Rows, after: Rows, unticked: Set<Text>, renames: Renames) -> Hosts {
  claim every address: Text {
    if unticked.has(addresses.domain(address)) {
      not result.lists(address)
    } else {
      result.before.rows.get(address) == before.get(address)
        and result.after.rows.get(address) == after.get(address)
    }
  }

  Hosts(moving_rows(before, unticked), moving_rows(after, unticked), renames)
}

fn moving_rows(rows: Rows, unticked: Set<Text>) -> Rows {
  rows.filter((address, _) => not unticked.has(addresses.domain(address)))
}

// Whatever fixes she has tried, an address at an unticked domain is an outside inbox on both hosts.
// Neither lists it, so it isn't counted.
pub proof fn unticked_is_outside(
  before: Rows,
  after: Rows,
  unticked: Set<Text>,
  renames: Renames,
  plan: Plan,
  address: Str,
) {
  require unticked.has(addresses.domain(address))
  claim if plan.laid_over(moving_hosts(before, after, unticked, renames)) returns hosts {
    not hosts.lists(address) and not hosts.before.owns(address) and not hosts.after.owns(address)
  }
}

// An export that's left with no rows isn't compared, just as a blank one isn't.
pub fn why_not_compared(moving: Hosts) -> Text? {
  why = match (moving.before.rows.is_empty(), moving.after.rows.is_empty()) {
    (false, false) => return none
    (true, true) => "no domain is ticked as moving"
    (true, false) => "the old export has no address at a ticked domain"
    (false, true) => "the new export has no address at a ticked domain"
  }

  "Nothing is compared, because {why}."
}

// The whole new host with her fixes. No change removes the rows that were left out of the
// comparison, so they stay as they were pasted.
pub fn with_left_out(fixed: Rows, pasted: Rows, unticked: Set<Text>) -> Rows {
  var rows =
    pasted.filter((address, _) => fixed.has(address) or unticked.has(addresses.domain(address)))
  for address, row in fixed { rows[address] = row }
  rows
}
