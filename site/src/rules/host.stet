// What a mail host does with a message at one address.
import ./addresses
import ./rows { Rows }

// `domains` are the customer's own. Mail for any other domain leaves the host. So does mail for
// the addresses in `elsewhere`, whose domain was hosted somewhere else before the move.
pub data Host { rows: Rows, domains: Set<Text>, elsewhere: Set<Text> = Set() }

pub table Fate | is_read: Bool | is_dead_end: Bool | label: Str {
  kept         | true          | false             | "mailbox"
  sent_outside | true          | false             | "outside"
  passed_on    | false         | false             | "passed on"
  deleted      | false         | true              | "deleted account"
  unknown      | false         | true              | "no such address"
  empty_group  | false         | true              | "empty group"
}

pub fn Host.owns(self, address: Str) -> Bool {
  @domains.has(addresses.domain(address)) and not @elsewhere.has(address)
}

pub fn Host.has_mailbox(self, address: Str) -> Bool {
  @rows.get(address) is some(row) and row.kind == :mailbox and not addresses.is_catch_all(address)
}

pub fn Host.role(self, address: Str) -> Text { @rows.get(address)?.role(address) else "no row" }

pub fn Host.fate(self, address: Str) -> Fate {
  claim result.is_read == @is_inbox(address)
  claim result.is_dead_end == @is_dead_end(address)
  claim (result is :deleted | :unknown) == @refuses(address)

  // A message never vanishes: it's read, it bounces, or it goes on.
  claim result.is_read or result.is_dead_end or any next: Text { @passes(address, next) }

  if @rows.get(address) is some(row) {
    return match row.kind {
      :mailbox => :kept
      :deleted => :deleted
      :alias | :group | :forward => if row.targets.is_empty() { :empty_group } else { :passed_on }
    }
  }

  if not @owns(address) { return :sent_outside }
  if @rows.has(addresses.catch_all_for(address)) { :passed_on } else { :unknown }
}

// The addresses that a message goes on to from this one.
pub fn Host.next(self, address: Str) -> List<Text> {
  claim every target: Text { result.has(target) == @passes(address, target) }

  if @rows.get(address) is some(row) { return row.targets }
  if @fate(address) == :passed_on { [addresses.catch_all_for(address)] } else { [] }
}

// The definitions below are the words in which the page's rules are stated.

// Someone reads the mail at a mailbox, and at any address outside the customer's domains.
pub spec fn Host.is_inbox(self, address: Str) -> Bool {
  match @rows.get(address) {
    some(row) => row.kind == :mailbox
    none => not @owns(address)
  }
}

// The host refuses a deleted account, and an address of the customer's with no row or catch-all.
pub spec fn Host.refuses(self, address: Str) -> Bool {
  match @rows.get(address) {
    some(row) => row.kind == :deleted
    none => @owns(address) and not @rows.has("*@{addresses.domain(address)}")
  }
}

// Mail also bounces at a row that neither keeps it nor has anyone to pass it to.
pub spec fn Host.is_dead_end(self, address: Str) -> Bool {
  @refuses(address)
    or (@rows.get(address) is some(row) and row.kind != :mailbox and row.targets.is_empty())
}

// An address passes mail to its row's targets. If it has no row, a catch-all takes its mail.
pub spec fn Host.passes(self, from: Str, to: Str) -> Bool {
  match @rows.get(from) {
    some(row) => row.targets.has(to)
    none => @owns(from) and to == "*@{addresses.domain(from)}" and @rows.has(to)
  }
}

// A message gets from one address to another in at most this many hops.
pub spec fn Host.leads(self, from: Str, to: Str, hops: Int) -> Bool {
  if hops <= 0 { return from == to }
  @leads(from, to, hops - 1)
    or any last: Text { @leads(from, last, hops - 1) and @passes(last, to) }
}

// An Int in a spec record has no limit.
pub spec data Hops { count: Int }

// A message to `from` visits `to`, after any number of hops.
pub spec fn Host.reaches(self, from: Str, to: Str) -> Bool {
  any hops: Hops { @leads(from, to, hops.count) }
}

pub spec fn Host.delivers(self, address: Str, reader: Str) -> Bool {
  @is_inbox(reader) and @reaches(address, reader)
}

pub spec fn Host.has_reader(self, address: Str) -> Bool {
  any reader: Text { @delivers(address, reader) }
}

pub spec fn Host.bounces_at(self, address: Str, end: Str) -> Bool {
  @is_dead_end(end) and @reaches(address, end)
}

pub spec fn Host.bounces(self, address: Str) -> Bool {
  any end: Text { @bounces_at(address, end) }
}

// A message that leaves this address gets back to it.
pub spec fn Host.comes_back_to(self, stop: Str) -> Bool {
  any last: Text { @reaches(stop, last) and @passes(last, stop) }
}

pub spec fn Host.loops(self, address: Str) -> Bool {
  any stop: Text { @reaches(address, stop) and @comes_back_to(stop) }
}

// Each of these addresses passes mail to the next.
pub spec fn Host.is_way(self, stops: [Text]) -> Bool {
  every i in 1..stops.size { @passes(stops[i - 1], stops[i]) }
}

// The last passes it back to the first, too.
pub spec fn Host.is_circle(self, stops: [Text]) -> Bool {
  stops.size > 0 and @is_way(stops) and @passes(stops[stops.size - 1], stops[0])
}

// Tells the prover which number of hops to try.
pub proof fn count_hops(host: Host, from: Str, to: Str, count: Int) {
  claim if host.leads(from, to, count) { host.reaches(from, to) }
}
