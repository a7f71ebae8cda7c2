// The two hosts that are compared: the one before the move, and the one after it.
import ./addresses
import ./host { Host }
import ./pairs { Pairs }
import ./renames { Renames }
import ./rows { Row, Rows }

// `pairs` are the renames that she has asked for, whether or not they apply.
// `home` is the domain that has the most rows, which the page leaves out of short addresses.
pub type Hosts {
  pub readonly before: Host,
  pub readonly after: Host,
  pub readonly pairs: Pairs,
  pub readonly home: Text,
}
  claim identical(@before.domains, @after.domains) and @after.elsewhere.is_empty()
  claim every address in @before.elsewhere {
    not addresses.is_catch_all(address) and not @before.rows.has("*@{addresses.domain(address)}")
  }

// A domain in either export counts as the customer's. So if the new host has forgotten a whole
// domain, its mail bounces, and isn't taken for mail to an outsider.
pub fn Hosts.new(before: Rows, after: Rows, renames: Renames = Renames()) -> Hosts {
  claim identical(result.before.rows, before) and identical(result.after.rows, after)
  claim every address: Text {
    result.before.elsewhere.has(address) == sends_outside(before, address)
  }

  claim every from: Text {
    result.pairs.new_of.get(from) == if before.has(from) { renames.asked_for(from) } else { none }
  }

  claim every address: Text {
    result.after.owns(address) == any listed: Text {
      result.lists(listed) and addresses.domain(listed) == addresses.domain(address)
    }
  }

  // Whether the old host kept the mail that it passed on is told by its own export alone. An
  // export that sends mail to a catch-all can't be read.
  claim every _, row in before {
    every target in row.targets {
      addresses.is_catch_all(target)
        or result.before.owns(target) == has_domain(before, addresses.domain(target))
    }
  }

  var row_counts = Map<Text, Int>()
  for address in before.keys() + after.keys() { row_counts.increment(addresses.domain(address)) }

  domains = domains_of(before).union(domains_of(after))
  Hosts {
    before: Host { rows: before, domains, elsewhere: sent_outside(before) },
    after: Host { rows: after, domains },
    pairs: Pairs(renames, before),
    home: row_counts.keys().max_by(domain => row_counts[domain]) else "",
  }
}

// The addresses that these rows send mail to, in domains where they have no row.
fn sent_outside(rows: Rows) -> Set<Text> {
  claim every target: Text { result.has(target) == sends_outside(rows, target) }

  domains = domains_of(rows)
  var outside = Set<Text>()
  for _, row in rows {
    outside.extend(row.targets.filter(target => {
      not domains.has(addresses.domain(target)) and not addresses.is_catch_all(target)
    }))
  }

  outside
}

spec fn sends_outside(rows: Rows, target: Str) -> Bool {
  (any _, row in rows { row.targets.has(target) })
    and not addresses.is_catch_all(target)
    and not has_domain(rows, addresses.domain(target))
}

fn domains_of(rows: Rows) -> Set<Text> {
  claim every domain: Text { result.has(domain) == has_domain(rows, domain) }

  var domains = Set<Text>()
  for address, _ in rows { domains.add(addresses.domain(address)) }
  domains
}

spec fn has_domain(rows: Rows, domain: Str) -> Bool {
  any listed, _ in rows { addresses.domain(listed) == domain }
}

// Only the new host can be changed.
pub fn Hosts.set_row(edit self, address: Str, row: Row?) {
  if row is some(given) {
    @after.rows[address] = given
  } else {
    @after.rows.retain((other, _) => other != address)
  }
}

pub fn Hosts.lists(self, address: Str) -> Bool {
  @before.rows.has(address) or @after.rows.has(address)
}

pub fn Hosts.rows_match(self, address: Str) -> Bool {
  @before.rows.get(address) == @after.rows.get(address)
}

pub fn Hosts.short(self, address: Str) -> Text { addresses.short(address, @home) }

// The new address of an old mailbox, if a rename applies to it. A fix can change that.
pub fn Hosts.renamed_to(self, from: Str) -> Text? {
  claim every to: Text { (result == to) == @renames(from, to) }

  to = try @pairs.new_of.get(from)
  if @before.has_mailbox(from) and @after.has_mailbox(to) { to } else { none }
}

pub fn Hosts.renamed_from(self, to: Str) -> Text? {
  claim every from: Text { (result == from) == @renames(from, to) }

  from = try @pairs.old_of.get(to)
  if @before.has_mailbox(from) and @after.has_mailbox(to) { from } else { none }
}

// The address that an old reader goes by on the new host. It's none if theirs is somebody else's.
pub fn Hosts.reader_after(self, reader: Str) -> Text? {
  claim every now: Text { (result == now) == @is_same_reader(reader, now) }

  if @renamed_to(reader) is some(to) { return to }
  if @renamed_from(reader) is none { reader } else { none }
}

pub fn Hosts.reader_before(self, reader: Str) -> Text? {
  claim every was: Text { (result == was) == @is_same_reader(was, reader) }

  if @renamed_from(reader) is some(from) { return from }
  if @renamed_to(reader) is none { reader } else { none }
}

// The address is an inbox on both hosts, but a rename says that it's not the same person's.
pub fn Hosts.changes_hands(self, address: Str) -> Bool {
  @reader_before(address) != address
    and @before.fate(address).is_read
    and @after.fate(address).is_read
}

// A rename from one of these addresses to the other applies.
pub spec fn Hosts.renames(self, from: Str, to: Str) -> Bool {
  @pairs.new_of.get(from) == to and @before.has_mailbox(from) and @after.has_mailbox(to)
}

// A rename pairs the old inbox with the new one, or they have one address that no rename touches.
pub spec fn Hosts.is_same_reader(self, was: Str, now: Str) -> Bool {
  @renames(was, now)
    or (was == now and not any other: Text { @renames(was, other) or @renames(other, now) })
}

// Whoever has this inbox on the new host got the address's mail on the old.
pub spec fn Hosts.delivered_before(self, address: Str, reader: Str) -> Bool {
  any was: Text {
    @is_same_reader(was, reader) and @before.delivers(address, was)
  }
}

// Whoever has this inbox on the old host gets the address's mail on the new.
pub spec fn Hosts.delivers_after(self, address: Str, reader: Str) -> Bool {
  any now: Text {
    @is_same_reader(reader, now) and @after.delivers(address, now)
  }
}

// After the move, `reader` gets mail for `address` that they didn't get before it.
pub spec fn Hosts.starts_delivering(self, address: Str, reader: Str) -> Bool {
  @after.delivers(address, reader) and not @delivered_before(address, reader)
}

pub spec fn Hosts.stops_delivering(self, address: Str, reader: Str) -> Bool {
  @before.delivers(address, reader) and not @delivers_after(address, reader)
}

pub spec fn Hosts.keeps_readers(self, address: Str) -> Bool {
  every reader: Text {
    not @starts_delivering(address, reader) and not @stops_delivering(address, reader)
  }
}

// The address's mail bounces somewhere that it didn't on the old host.
pub spec fn Hosts.has_new_dead_end(self, address: Str) -> Bool {
  any end: Text {
    @after.bounces_at(address, end) and not @before.bounces_at(address, end)
  }
}

// A rename's new address, which gives mail to nobody who didn't get the old address's.
pub spec fn Hosts.expects(self, address: Str) -> Bool {
  not @before.rows.has(address)
    and not @after.bounces(address)
    and not @after.loops(address)
    and any from: Text {
      @renames(from, address) and every reader: Text {
        if @after.delivers(address, reader) { @delivered_before(from, reader) }
      }
    }
}

// Nobody is two readers on the other host, so renames neither merge people nor chain.
pub proof fn readers_pair_one_to_one(hosts: Hosts, was: Str, now: Str, other: Str) {
  require hosts.is_same_reader(was, now)
  claim hosts.is_same_reader(was, other) == (other == now)
  claim hosts.is_same_reader(other, now) == (other == was)
}

// All that a stranger gets at a renamed mailbox's old address is new mail.
pub proof fn a_stranger_is_a_new_reader(hosts: Hosts, address: Str, from: Str, to: Str) {
  require hosts.renames(from, to) and not any other: Text { hosts.renames(other, from) }
  claim hosts.starts_delivering(address, from) == hosts.after.delivers(address, from)
}

pub proof fn without_renames_a_reader_is_an_address(
  before: Rows,
  after: Rows,
  address: Str,
  other: Str,
) {
  claim if Hosts(before, after) returns hosts {
    hosts.is_same_reader(address, other) == (address == other) and not hosts.expects(address)
  }
}

// Mail is followed by a host's rows and by what it owns, and renames change neither.
pub proof fn renames_move_no_mail(before: Rows, after: Rows, renames: Renames, address: Str) {
  claim if Hosts(before, after, renames) returns renamed and Hosts(before, after) returns plain {
    renamed.before.owns(address) == plain.before.owns(address)
      and renamed.after.owns(address) == plain.after.owns(address)
  }
}
