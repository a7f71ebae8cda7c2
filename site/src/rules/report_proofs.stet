part of report

// If someone gains the mail of an address that neither host lists, they gain its catch-all's too.
// That's why one finding for `*@example.com` covers all such addresses.
proof fn catch_all_stands_for(hosts: Hosts, address: Str, reader: Str) {
  spec catch_all = "*@{addresses.domain(address)}"
  claim if hosts.starts_delivering(address, reader) and not hosts.lists(address) {
    hosts.lists(catch_all) and hosts.starts_delivering(catch_all, reader)
  }

  if hosts.lists(address) or not hosts.starts_delivering(address, reader) { return }
  falls_to_catch_all(hosts.after, address, reader)
  falls_to_catch_all(hosts.before, address, reader)
  prove every was: Text {
    if hosts.is_same_reader(was, reader) { not hosts.before.delivers(catch_all, was) }
  } by {
    if not hosts.before.rows.has(catch_all) { falls_to_catch_all(hosts.before, catch_all, was) }
  }
}

// An address with no row reaches itself, whatever its catch-all reaches, and nothing else.
proof fn falls_to_catch_all(host: Host, address: Str, stop: Str) {
  require not host.rows.has(address)

  spec catch_all = "*@{addresses.domain(address)}"
  spec is_caught = host.passes(address, catch_all)
  claim host.reaches(address, stop)
    == (stop == address or (is_caught and host.reaches(catch_all, stop)))

  count_hops(host, address, address, 0)
  prove every hops: Hops {
    if host.leads(address, stop, hops.count) and stop != address {
      is_caught and host.reaches(catch_all, stop)
    }
  } by {
    takes_one_more_hop(host, address, catch_all, hops.count)
    count_hops(host, catch_all, stop, hops.count - 1)
  }

  prove every hops: Hops {
    if is_caught and host.leads(catch_all, stop, hops.count) { host.reaches(address, stop) }
  } by {
    takes_one_more_hop(host, address, catch_all, max(hops.count, 0) + 1)
    count_hops(host, address, stop, max(hops.count, 0) + 1)
  }
}

proof fn takes_one_more_hop(host: Host, address: Str, catch_all: Str, hops: Int) {
  require every next: Text {
    if host.passes(address, next) { next == catch_all }
  }

  claim every stop: Text {
    is_beyond =
      hops > 0 and host.passes(address, catch_all) and host.leads(catch_all, stop, hops - 1)
    host.leads(address, stop, hops) == (stop == address or is_beyond)
  }

  if hops > 0 { takes_one_more_hop(host, address, catch_all, hops - 1) }
}
