// What the move does to one address.
import json { Json }
import ./host { Hops, Host }
import ./hosts { Hosts }
import ./route { Route }

part finding_proofs

// The most urgent comes first.
pub table Verdict | label: Str  | is_trouble: Bool {
  bouncing        | "Bouncing"  | true
  looping         | "Looping"   | true
  rerouted        | "Rerouted"  | true
  new             | "New"       | false
  unchanged       | "Unchanged" | false
}

pub Verdict is Json

pub data Finding {
  key address: Text,
  verdict: Verdict,
  before: Route,
  after: Route,
  // Gained readers go by their new addresses, and lost ones by their old.
  gained: Set<Text>,
  lost: Set<Text>,
  // The gained readers whose addresses were somebody else's on the old host.
  new_owners: Set<Text>,
  is_expected: Bool,
  is_already_broken: Bool,
}

pub fn examine(hosts: Hosts, address: Str) -> Finding {
  claim result.address == address
  claim every reader: Text {
    result.gained.has(reader) == hosts.starts_delivering(address, reader)
  }

  claim every reader: Text {
    result.lost.has(reader) == hosts.stops_delivering(address, reader)
  }

  claim every reader: Text {
    result.new_owners.has(reader) == (result.gained.has(reader) and hosts.changes_hands(reader))
  }

  // Each side of a figure is drawn from that host's own readers.
  claim every reader: Text {
    result.before.readers.has(reader) == hosts.before.delivers(address, reader)
      and result.after.readers.has(reader) == hosts.after.delivers(address, reader)
  }

  claim every end: Text {
    result.after.dead_ends.has(end) == hosts.after.bounces_at(address, end)
  }

  claim result.after.circle.is_empty() == not hosts.after.loops(address)
  claim result.after.circle.is_empty() or hosts.after.is_circle(result.after.circle)
  claim every stop in result.after.circle { hosts.after.reaches(address, stop) }
  claim every stop in result.after.circle { result.after.looped.has(stop) }
  claim route.has_real_hops(hosts.after, address, result.after.visited)
  claim result.verdict == verdict_for(hosts, address)
  claim result.is_expected == hosts.expects(address)
  claim result.is_already_broken
    == (result.verdict is :bouncing | :looping
      and hosts.before.rows.has(address)
      and not hosts.has_new_dead_end(address)
      and not result.has_new_address_in_loops()
      and hosts.keeps_readers(address))

  // Mail that worked on the old host is never said to have been broken, nor to have looped.
  claim if result.is_already_broken {
    hosts.before.loops(address)
      or (hosts.before.bounces(address) and not hosts.after.loops(address))
  }

  // No loop is hidden, and nor is a bounce of mail that someone used to get, whoever reads it now.
  claim if hosts.after.loops(address) { result.verdict == :looping }
  claim if hosts.after.bounces(address) and hosts.before.has_reader(address) {
    result.verdict is :bouncing | :looping
  }

  // "Unchanged" never hides someone who starts or stops getting the mail.
  claim if result.verdict == :unchanged { hosts.keeps_readers(address) }

  // "New" never hides someone who used to get it.
  claim if result.verdict == :new {
    every reader: Text { not hosts.before.delivers(address, reader) }
  }

  before = route.follow(hosts.before, address)
  after = route.follow(hosts.after, address)
  proof refused_mail_goes_nowhere(hosts.after, address)
  gained = gained_between(hosts, before.readers, after.readers)
  lost = lost_between(hosts, before.readers, after.readers)
  prove every reader: Text {
    gained.has(reader) == hosts.starts_delivering(address, reader)
  }

  prove every reader: Text { lost.has(reader) == hosts.stops_delivering(address, reader) }
  keeps_readers = gained.is_empty() and lost.is_empty()
  verdict = judge(hosts, address, before, after, keeps_readers)

  // An old bounce or loop is no excuse for a reader who's gained or lost.
  is_already_broken = verdict is :bouncing | :looping
    and has_only_old_trouble(hosts, address, before, after)
    and keeps_readers
  Finding {
    address,
    verdict,
    new_owners: gained.filter(reader => hosts.changes_hands(reader)),
    gained,
    lost,
    is_expected: is_expected(hosts, address, after),
    is_already_broken,
    before,
    after,
  }
}

fn is_expected(hosts: Hosts, address: Str, after: Route) -> Bool {
  proved require every reader: Text {
    after.readers.has(reader) == hosts.after.delivers(address, reader)
  }

  proved require after.dead_ends.is_empty() == not hosts.after.bounces(address)
  proved require after.circle.is_empty() == not hosts.after.loops(address)
  claim result == hosts.expects(address)

  from = hosts.renamed_from(address) else return false
  if hosts.before.rows.has(address) { return false }
  old_readers = route.follow(hosts.before, from).readers
  after.dead_ends.is_empty()
    and after.circle.is_empty()
    and gained_between(hosts, old_readers, after.readers).is_empty()
}

fn has_only_old_trouble(hosts: Hosts, address: Str, before: Route, after: Route) -> Bool {
  proved require every end: Text {
    before.dead_ends.has(end) == hosts.before.bounces_at(address, end)
      and after.dead_ends.has(end) == hosts.after.bounces_at(address, end)
  }

  claim result
    == (hosts.before.rows.has(address)
      and not hosts.has_new_dead_end(address)
      and every stop in after.looped { before.looped.has(stop) })
  claim if result and hosts.after.bounces(address) { hosts.before.bounces(address) }

  hosts.before.rows.has(address)
    and before.dead_ends.has_all(after.dead_ends)
    and before.looped.has_all(after.looped)
}

fn gained_between(hosts: Hosts, before: Set<Text>, after: Set<Text>) -> Set<Text> {
  claim every reader: Text {
    result.has(reader)
      == (after.has(reader) and not any was in before { hosts.is_same_reader(was, reader) })
  }

  after.filter(reader => not (hosts.reader_before(reader) is some(was) and before.has(was)))
}

fn lost_between(hosts: Hosts, before: Set<Text>, after: Set<Text>) -> Set<Text> {
  claim every reader: Text {
    result.has(reader)
      == (before.has(reader) and not any now in after { hosts.is_same_reader(reader, now) })
  }

  before.filter(reader => not (hosts.reader_after(reader) is some(now) and after.has(now)))
}

// Whatever the renames, the same addresses bounce and loop.
pub proof fn renames_hide_no_bounce_or_loop(one: Hosts, other: Hosts, address: Str) {
  require identical(one.before, other.before) and identical(one.after, other.after)
  claim if verdict_for(one, address) is :bouncing | :looping {
    verdict_for(other, address) == verdict_for(one, address)
  }
}

// README.md's table of verdicts, in terms of what the hosts do and not of what the search found.
spec fn verdict_for(hosts: Hosts, address: Str) -> Verdict {
  was_read = hosts.before.has_reader(address)
  if not was_read and hosts.after.refuses(address) { return :unchanged }
  if hosts.after.loops(address) { return :looping }
  if hosts.after.bounces(address) { return :bouncing }
  if hosts.keeps_readers(address) { return :unchanged }
  if not was_read and not hosts.before.rows.has(address) { :new } else { :rerouted }
}

// This goes by the loops that were found. That each side has all of its loops is only tested.
pub spec fn Finding.has_new_address_in_loops(self) -> Bool {
  any stop in @after.looped { not @before.looped.has(stop) }
}

// Whether there's something for a fix to mend.
pub fn Finding.is_difference(self) -> Bool { @verdict != :unchanged and not @is_expected }

// Whether it isn't for her to decide. What was already broken can be mended, but needn't be.
pub fn Finding.is_excused(self) -> Bool { @is_expected or @is_already_broken }

// Whether she's asked to fix or accept it.
pub fn Finding.needs_decision(self) -> Bool { @verdict != :unchanged and not @is_excused() }

// Every address that the mail visits on either host.
pub fn Finding.stops(self) -> List<Text> {
  Set.of(@after.visited.keys() + @before.visited.keys()).into_list()
}

// An address can be several things at once, such as a group with one new member and one deleted
// one. It gets the first verdict here that fits.
fn judge(hosts: Hosts, address: Str, before: Route, after: Route, keeps_readers: Bool) -> Verdict {
  proved require before.readers.is_empty() == not hosts.before.has_reader(address)
  proved require after.readers.is_empty() == not hosts.after.has_reader(address)
  proved require keeps_readers == hosts.keeps_readers(address)
  proved require after.dead_ends.is_empty() == not hosts.after.bounces(address)
  proved require after.circle.is_empty() == not hosts.after.loops(address)
  claim result == verdict_for(hosts, address) by { refused_mail_goes_nowhere(hosts.after, address) }

  // Closing an address that nobody was reading isn't news.
  is_unread = before.readers.is_empty() and after.readers.is_empty()
  if is_unread and hosts.after.fate(address) is :deleted | :unknown { return :unchanged }

  if not after.circle.is_empty() { return :looping }
  if not after.dead_ends.is_empty() { return :bouncing }
  if keeps_readers { return :unchanged }
  if before.readers.is_empty() and not hosts.before.rows.has(address) { :new } else { :rerouted }
}
