// The people who would start receiving mail, put into words.
import ./addresses
import ./hosts { Hosts }
import ./report { Report }
import ./words

// `caught` are the addresses whose mail comes through a catch-all, and `direct` are the others.
pub data Callout { key reader: Text, is_outside: Bool, direct: List<Text>, caught: List<Text> }

// Outsiders come first, and then those who gain the most mail that isn't addressed to them.
pub fn all(hosts: Hosts, report: Report) -> List<Callout> {
  claim result.size == report.new_readers.size
  claim every reader, _ in report.new_readers {
    any callout in result { callout.reader == reader }
  }

  callouts = report.new_readers.keys().map(reader => callout_for(hosts, report, reader))
  callouts.sorted_by(callout => {
    gains = callout.caught.size + callout.direct.count(address => address != callout.reader)
    (not callout.is_outside, -gains)
  })
}

fn callout_for(hosts: Hosts, report: Report, reader: Str) -> Callout {
  var direct = List<Text>(), caught = List<Text>()
  for address in report.new_readers[reader] {
    way = report.findings[address].after.way_to(reader)
    if way.any(addresses.is_catch_all) { caught.push(address) } else { direct.push(address) }
  }

  Callout { reader, is_outside: not hosts.after.owns(reader), direct, caught }
}

pub fn heading(count: Int) -> Text {
  who = if count == 0 { "Nobody" } else { words.counted(count, "inbox", "inboxes") }
  "{who} would start receiving mail"
}

// Names up to `most` addresses of each sort, and counts the rest.
pub fn Callout.sentence(self, home: Str, most: Size) -> Text {
  var parts = List<Text>()
  if not @direct.is_empty() { parts.push("for {words.name_some(@direct, home, most)}") }
  if not @caught.is_empty() {
    parts.push("through a catch-all for {words.name_some(@caught, home, most)}")
  }

  "Gets mail {parts.join(", and ")}."
}
