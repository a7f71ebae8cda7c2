// The two hosts that are compared: the one before the move, and the one after it.
import ./addresses
import ./host { Host }
import ./rows { Row, Rows }

// `home` is the domain that has the most rows, which the page leaves out of short addresses.
pub type Hosts { pub readonly before: Host, pub readonly after: Host, pub readonly home: Text }
  claim identical(@before.domains, @after.domains)

// A domain in either export counts as the customer's on both hosts. So if the new host has
// forgotten a whole domain, its mail bounces, and isn't taken for mail to an outsider.
pub fn Hosts.new(before: Rows, after: Rows) -> Hosts {
  claim identical(result.before.rows, before) and identical(result.after.rows, after)
  claim every address: Text {
    result.after.owns(address) == any listed: Text {
      result.lists(listed) and addresses.domain(listed) == addresses.domain(address)
    }
  }

  // Whether the old host kept the mail that it passed on is told by its own export alone. An
  // export that sends mail to a catch-all can't be read.
  claim every _, row in before {
    every target in row.targets {
      addresses.is_catch_all(target)
        or result.before.owns(target) == any listed: Text {
          before.has(listed) and addresses.domain(listed) == addresses.domain(target)
        }
    }
  }

  var row_counts = Map<Text, Int>()
  all = before.keys() + after.keys()
  for at, address in all {
    invariant every domain: Text {
      row_counts.has(domain) == any i in 0..at { addresses.domain(all[i]) == domain }
    }

    row_counts.increment(addresses.domain(address))
  }

  domains = Set.of(row_counts.keys())
  Hosts {
    before: Host { rows: before, domains },
    after: Host { rows: after, domains },
    home: row_counts.keys().max_by(domain => row_counts[domain]) else "",
  }
}

// Only the new host can be changed.
pub fn Hosts.set_row(edit self, address: Str, row: Row?) {
  if row is some(given) {
    @after.rows[address] = given
  } else {
    @after.rows.retain((other, _) => other != address)
  }
}

pub fn Hosts.lists(self, address: Str) -> Bool {
  @before.rows.has(address) or @after.rows.has(address)
}

pub fn Hosts.rows_match(self, address: Str) -> Bool {
  @before.rows.get(address) == @after.rows.get(address)
}

pub fn Hosts.short(self, address: Str) -> Text { addresses.short(address, @home) }

// After the move, `reader` gets mail for `address` that they didn't get before it.
pub spec fn Hosts.starts_delivering(self, address: Str, reader: Str) -> Bool {
  @after.delivers(address, reader) and not @before.delivers(address, reader)
}

pub spec fn Hosts.stops_delivering(self, address: Str, reader: Str) -> Bool {
  @before.delivers(address, reader) and not @after.delivers(address, reader)
}

pub spec fn Hosts.keeps_readers(self, address: Str) -> Bool {
  every reader: Text {
    @before.delivers(address, reader) == @after.delivers(address, reader)
  }
}
