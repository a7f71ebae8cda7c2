// The two hosts that are compared: the one before the move, and the one after it.
import ./addresses
import ./host { Host }
import ./rows { Row, Rows }

// `home` is the domain that has the most rows, which the page leaves out of short addresses.
pub type Hosts { pub readonly before: Host, pub readonly after: Host, pub readonly home: Text }
  claim identical(@before.domains, @after.domains) and @after.elsewhere.is_empty()
  claim every address in @before.elsewhere {
    not addresses.is_catch_all(address) and not @before.rows.has("*@{addresses.domain(address)}")
  }

// A domain in either export counts as the customer's. So if the new host has forgotten a whole
// domain, its mail bounces, and isn't taken for mail to an outsider.
pub fn Hosts.new(before: Rows, after: Rows) -> Hosts {
  claim identical(result.before.rows, before) and identical(result.after.rows, after)
  claim every address: Text {
    result.after.owns(address) == any listed: Text {
      result.lists(listed) and addresses.domain(listed) == addresses.domain(address)
    }
  }

  // Whether the old host kept the mail that it passed on is told by its own export alone. An
  // export that sends mail to a catch-all can't be read.
  claim every _, row in before {
    every target in row.targets {
      addresses.is_catch_all(target)
        or result.before.owns(target) == has_domain(before, addresses.domain(target))
    }
  }

  var row_counts = Map<Text, Int>()
  for address in before.keys() + after.keys() { row_counts.increment(addresses.domain(address)) }

  domains = domains_of(before).union(domains_of(after))
  Hosts {
    before: Host { rows: before, domains, elsewhere: sent_outside(before) },
    after: Host { rows: after, domains },
    home: row_counts.keys().max_by(domain => row_counts[domain]) else "",
  }
}

// The addresses that these rows send mail to, in domains where they have no row.
fn sent_outside(rows: Rows) -> Set<Text> {
  claim every target: Text {
    result.has(target)
      == ((any _, row in rows { row.targets.has(target) })
        and not addresses.is_catch_all(target)
        and not has_domain(rows, addresses.domain(target)))
  }

  domains = domains_of(rows)
  var outside = Set<Text>()
  for _, row in rows {
    outside.extend(row.targets.filter(target => {
      not domains.has(addresses.domain(target)) and not addresses.is_catch_all(target)
    }))
  }

  outside
}

fn domains_of(rows: Rows) -> Set<Text> {
  claim every domain: Text { result.has(domain) == has_domain(rows, domain) }

  var domains = Set<Text>()
  for address, _ in rows { domains.add(addresses.domain(address)) }
  domains
}

spec fn has_domain(rows: Rows, domain: Str) -> Bool {
  any listed, _ in rows { addresses.domain(listed) == domain }
}

// Only the new host can be changed.
pub fn Hosts.set_row(edit self, address: Str, row: Row?) {
  if row is some(given) {
    @after.rows[address] = given
  } else {
    @after.rows.retain((other, _) => other != address)
  }
}

pub fn Hosts.lists(self, address: Str) -> Bool {
  @before.rows.has(address) or @after.rows.has(address)
}

pub fn Hosts.rows_match(self, address: Str) -> Bool {
  @before.rows.get(address) == @after.rows.get(address)
}

pub fn Hosts.short(self, address: Str) -> Text { addresses.short(address, @home) }

// After the move, `reader` gets mail for `address` that they didn't get before it.
pub spec fn Hosts.starts_delivering(self, address: Str, reader: Str) -> Bool {
  @after.delivers(address, reader) and not @before.delivers(address, reader)
}

pub spec fn Hosts.stops_delivering(self, address: Str, reader: Str) -> Bool {
  @before.delivers(address, reader) and not @after.delivers(address, reader)
}

pub spec fn Hosts.keeps_readers(self, address: Str) -> Bool {
  every reader: Text {
    @before.delivers(address, reader) == @after.delivers(address, reader)
  }
}
