// The people who would start receiving mail, put into words.
import ./addresses
import ./host { Host }
import ./hosts { Hosts }
import ./report { Report }
import ./words

// `caught` are the addresses whose mail comes through a catch-all, and `direct` are the others.
pub data Callout { key reader: Text, is_outside: Bool, direct: List<Text>, caught: List<Text> }

// Outsiders come first, and then those who gain the most mail that isn't addressed to them.
pub fn all(hosts: Hosts, report: Report) -> List<Callout> {
  claim result.size == report.new_readers.size
  claim every reader, _ in report.new_readers {
    any callout in result { callout.reader == reader }
  }

  claim every callout in result { callout.is_outside == not hosts.after.owns(callout.reader) }
  claim every callout in result { callout.names_all_new_mail(report) }
  claim if report.follows(hosts.after) {
    every callout in result { callout.is_right_about_catch_alls(hosts.after) }
  }

  callouts = report.new_readers.keys().map(reader => callout_for(hosts, report, reader))
  callouts.sorted_by(callout => {
    gains = callout.caught.size + callout.direct.count(address => address != callout.reader)
    (not callout.is_outside, -gains)
  })
}

// It names the addresses whose mail its reader would start to get, and no others.
spec fn Callout.names_all_new_mail(self, report: Report) -> Bool {
  report.new_readers.get(@reader) is some(gained) and every address: Text {
    gained.has(address) == (@direct.has(address) or @caught.has(address))
  }
}

spec fn Callout.is_right_about_catch_alls(self, host: Host) -> Bool {
  (every address in @caught { has_way(host, address, @reader, true) })
    and every address in @direct { has_way(host, address, @reader, false) }
}

// Mail gets from one address to the other by a way that has a catch-all, or by one that has none.
spec fn has_way(host: Host, from: Str, to: Str, is_caught: Bool) -> Bool {
  any way: List<Text> {
    way.first() == from
      and way.last() == to
      and host.is_way(way)
      and is_caught == any stop in way { stop.starts_with("*@") }
  }
}

fn callout_for(hosts: Hosts, report: Report, reader: Str) -> Callout {
  claim result.reader == reader and result.is_outside == not hosts.after.owns(reader)
  claim result.names_all_new_mail(report)
  claim if report.follows(hosts.after) { result.is_right_about_catch_alls(hosts.after) }

  var direct = List<Text>(), caught = List<Text>()
  for address in report.new_readers[reader] {
    way = report.findings[address].after.way_to(reader)
    if way.any(addresses.is_catch_all) { caught.push(address) } else { direct.push(address) }
  }

  Callout { reader, is_outside: not hosts.after.owns(reader), direct, caught }
}

pub fn heading(count: Int) -> Text {
  who = if count == 0 { "Nobody" } else { words.counted(count, "inbox", "inboxes") }
  "{who} would start receiving mail"
}

pub fn renamed_line(count: Int) -> Text {
  if count == 1 { return "1 renamed mailbox gets mail at its new address." }
  "{count.with_commas()} renamed mailboxes get mail at their new addresses."
}

// Names up to `most` addresses of each sort, and counts the rest.
pub fn Callout.sentence(self, home: Str, most: Size) -> Text {
  var parts = List<Text>()
  if not @direct.is_empty() { parts.push("for {words.name_some(@direct, home, most)}") }
  if not @caught.is_empty() {
    parts.push("through a catch-all for {words.name_some(@caught, home, most)}")
  }

  "Gets mail {parts.join(", and ")}."
}
