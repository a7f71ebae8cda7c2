// A slow, plain model of README.md's rules. It sends a message down every path, and shares no code
// with the real search.
import ./finding { Verdict }
import ./hosts { Hosts }
import ./rows { Rows }

pub data Delivery {
  readers: Set<Text> = Set(),
  dead_ends: Set<Text> = Set(),
  // Every path to a reader, with both of its ends.
  ways: List<List<Text>> = [],
  circles: List<List<Text>> = [],
}

pub fn Delivery.shortest_ways_to(self, reader: Str) -> List<List<Text>> {
  ways = @ways.filter(way => way.last() == reader)
  shortest = ways.map(way => way.size).min()
  ways.filter(way => way.size == shortest)
}

pub fn Delivery.looped(self) -> Set<Text> { Set.of(@circles.flat_map(circle => circle)) }

// An old address, and its new one.
pub type Rename = (Text, Text)

pub data Outcome {
  verdict: Verdict,
  before: Delivery,
  after: Delivery,
  renamed: List<Rename>,
  is_expected: Bool = false,
  is_already_broken: Bool = false,
}

pub fn Outcome.gained(self) -> Set<Text> {
  @after.readers.filter(reader => not @before.readers.has(person_at(reader, @renamed)))
}

pub fn Outcome.lost(self) -> Set<Text> {
  @before.readers.filter(reader => not @after.people(@renamed).has(reader))
}

fn Delivery.people(self, renamed: [Rename]) -> Set<Text> {
  Set.of(@readers.map(reader => person_at(reader, renamed)))
}

// Who has an inbox on the new host. People are named by their old addresses.
fn person_at(inbox: Text, renamed: [Rename]) -> Text {
  if renamed.first_where(rename => rename.1 == inbox) is some(rename) { return rename.0 }
  if renamed.any(rename => rename.0 == inbox) { "a stranger at {inbox}" } else { inbox }
}

// The renames that apply, found by trying each old mailbox with each new one.
pub fn applied(hosts: Hosts, lines: [Rename]) -> List<Rename> {
  var found = List<Rename>()
  for from, was in hosts.before.rows {
    for to, now in hosts.after.rows {
      if from == to or was.kind != :mailbox or now.kind != :mailbox { continue }
      is_swept = lines.has(("*{ending_of(from)}", "*{ending_of(to)}"))
        and from.cut('@').0 == to.cut('@').0
        and not lines.any(line => line.0 == from or line.1 == to)
      if is_swept or lines.has((from, to)) { found.push((from, to)) }
    }
  }

  found
}

// What the move does to each address that either host lists. Of the hosts, it reads only the rows.
pub fn outcomes(hosts: Hosts, lines: [Rename] = []) -> Map<Text, Outcome> {
  renamed = applied(hosts, lines)
  (old_rows, new_rows) = (hosts.before.rows, hosts.after.rows)
  listed = old_rows.keys() + new_rows.keys()
  var found = Map<Text, Outcome>()
  for address in Set.of(listed) {
    var before = Delivery {}, after = Delivery {}

    // Only the old export says what became of the mail that the old host took in or sent on.
    is_old = old_rows.has(address)
      or old_rows.any((_, row) => row.targets.has(address))
      or old_rows.has("*{ending_of(address)}")
    send(old_rows, if is_old { old_rows.keys() } else { listed }, address, [], edit before)
    send(new_rows, listed, address, [], edit after)
    is_closed = if new_rows.get(address) is some(row) {
      row.kind == :deleted
    } else {
      not new_rows.has("*{ending_of(address)}")
    }

    verdict: Verdict = if is_closed and before.readers.is_empty() {
      :unchanged
    } else if not after.circles.is_empty() {
      :looping
    } else if not after.dead_ends.is_empty() {
      :bouncing
    } else if not old_rows.has(address) and before.readers.is_empty() {
      :new
    } else if before.readers == after.people(renamed) {
      :unchanged
    } else {
      :rerouted
    }

    is_already_broken = (verdict == :bouncing or verdict == :looping)
      and old_rows.has(address)
      and after.dead_ends.keys().all(end => before.dead_ends.has(end))
      and after.circles.flatten().all(stop => before.circles.any(circle => circle.has(stop)))
      and before.readers == after.people(renamed)
    found[address] = Outcome { verdict, before, after, renamed, is_already_broken }
  }

  for (from, to) in renamed {
    now = copy found[to].after
    found[to].is_expected = not old_rows.has(to)
      and now.dead_ends.is_empty()
      and now.circles.is_empty()
      and found[from].before.readers.has_all(now.people(renamed))
  }

  found
}

fn ending_of(address: Str) -> Text { "@{address.split('@').list()[1]}" }

fn send(rows: Rows, listed: [Text], address: Text, trail: List<Text>, edit delivery: Delivery) {
  if trail.find(address) is some(at) {
    delivery.circles.push(trail[at..])
    return
  }

  ending = ending_of(address)
  var onward = List<Text>(), is_read = false
  if rows.get(address) is some(row) {
    (onward, is_read) = (row.targets, row.kind == :mailbox)
  } else if not listed.any(other => other.ends_with(ending)) {
    is_read = true
  } else if rows.has("*{ending}") {
    onward = ["*{ending}"]
  }

  way = trail + [address]
  if is_read {
    delivery.readers.add(address)
    delivery.ways.push(way)
  } else if onward.is_empty() {
    delivery.dead_ends.add(address)
  }

  for target in onward { send(rows, listed, target, way, edit delivery) }
}
