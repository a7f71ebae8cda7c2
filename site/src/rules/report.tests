import ./rows { Rows }
import ./shorthand { hosts_of, shorten }
import ./small_hosts { Listing, rows_from }

test "a new catch-all's reader is called out, with each address that falls to it" {
  report =
    Report(hosts_of("p@ mailbox / hr@ mailbox / left@ deleted", "p@ mailbox / *@ catch-all p@"))
  expect report.new_readers.keys() == ["p@x.test"]
  expect shorten(report.new_readers["p@x.test"]) == "hr@ left@ *@"
}

test "a new reader is called out even if the address also bounces or loops" {
  trouble = each("gone@", "a@")
  report = Report(hosts_of("a@ mailbox", "a@ mailbox spy@else.test {trouble}"))
  expect report.new_readers.keys() == ["spy@else.test"]
}

// The model sends a message down every path, and shares no code with the real search.
data Delivery { readers: Set<Text> = Set(), bounces: Bool = false, loops: Bool = false }

fn send(rows: Rows, listed: [Text], address: Text, trail: List<Text>, edit delivery: Delivery) {
  domain = "@{address.split('@').list()[1]}"
  var onward = List<Text>()
  if trail.has(address) {
    delivery.loops = true
  } else if rows.get(address) is some(row) {
    onward = row.targets
    if row.kind == :mailbox {
      delivery.readers.add(address)
    } else if onward.is_empty() {
      delivery.bounces = true
    }
  } else if not listed.any(other => other.ends_with(domain)) {
    delivery.readers.add(address)
  } else if rows.get("*{domain}") is some(catch_all) {
    onward = catch_all.targets
    if onward.is_empty() { delivery.bounces = true }
  } else {
    delivery.bounces = true
  }

  for target in onward { send(rows, listed, target, trail + [address], edit delivery) }
}

test "the report agrees with a model that tries every path" (old_list: Listing, new_list: Listing) {
  (old_rows, new_rows) = (rows_from(old_list), rows_from(new_list))
  listed = old_rows.keys() + new_rows.keys()
  report = Report(Hosts(old_rows, new_rows))
  for address in listed {
    var before = Delivery {}, after = Delivery {}
    send(old_rows, listed, address, [], edit before)
    send(new_rows, listed, address, [], edit after)
    catch_all = "*@{address.split('@').list()[1]}"
    is_closed = if new_rows.get(address) is some(row) {
      row.kind == :deleted
    } else {
      not new_rows.has(catch_all)
    }

    expected: Verdict = if is_closed and before.readers.is_empty() {
      :unchanged
    } else if after.loops {
      :looping
    } else if after.bounces {
      :bouncing
    } else if not old_rows.has(address) and before.readers.is_empty() {
      :new
    } else if before.readers == after.readers {
      :unchanged
    } else {
      :rerouted
    }

    found = report.findings[address]
    expect found.verdict == expected
    expect found.gained == after.readers.filter(reader => not before.readers.has(reader))
    expect found.lost == before.readers.filter(reader => not after.readers.has(reader))
  }
}
