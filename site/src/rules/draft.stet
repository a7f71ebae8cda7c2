// A row that she's writing by hand, which may not be a valid one yet.
import ./addresses
import ./finding { Finding }
import ./hosts { Hosts }
import ./plan { Fix }
import ./rows { Kind, Row }

// With no kind, the address is to have no row.
pub data Draft { address: Text, kind: Kind?, targets: List<Text> }

pub type Check = untouched | flawed(message: Text) | ready(fix: Fix)

pub fn Draft.new(hosts: Hosts, address: Str) -> Draft {
  row = hosts.after.rows.get(address) else return Draft { address, kind: none, targets: [] }
  Draft { address, kind: row.kind, targets: row.targets }
}

pub fn Draft.takes_targets(self) -> Bool { @kind is not none and @kind != :deleted }

pub fn Draft.check(self, hosts: Hosts) -> Check {
  var targets = List<Text>()
  if @takes_targets() {
    for typed in @targets {
      targets.push(
        addresses.read_short(typed, hosts.home) else return :flawed("“{typed}” isn't an address.")
      )
    }
  }

  row = @kind.map(kind => Row(kind, targets))
  if row?.flaw(@address) is some(message) { return :flawed(message) }
  if row == hosts.after.rows.get(@address) {
    :untouched
  } else {
    :ready(Fix { address: @address, row })
  }
}

// Keeps the first spelling of each address, as she typed it.
pub fn without_repeats(targets: [Text], home: Str) -> List<Text> {
  var seen = Set<Text>()
  targets.filter(typed => seen.add(addresses.read_short(typed, home) else typed))
}

// The customer's addresses that this one's mail visits on either host, nearest first.
pub fn editable_on(hosts: Hosts, found: Finding) -> List<Text> {
  found.stops().filter(stop => hosts.after.owns(stop))
}
