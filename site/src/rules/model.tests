// A slow, plain model of README.md's rules. It sends a message down every path, and shares no code
// with the real search.
import ./finding { Verdict }
import ./hosts { Hosts }
import ./rows { Rows }

pub data Delivery {
  readers: Set<Text> = Set(),
  dead_ends: Set<Text> = Set(),
  // Every path to a reader, with both of its ends.
  ways: List<List<Text>> = [],
  circles: List<List<Text>> = [],
}

pub fn Delivery.shortest_ways_to(self, reader: Str) -> List<List<Text>> {
  ways = @ways.filter(way => way.last() == reader)
  shortest = ways.map(way => way.size).min()
  ways.filter(way => way.size == shortest)
}

pub fn Delivery.looped(self) -> Set<Text> { Set.of(@circles.flat_map(circle => circle)) }

pub data Outcome { verdict: Verdict, before: Delivery, after: Delivery }

pub fn Outcome.gained(self) -> Set<Text> {
  @after.readers.filter(reader => not @before.readers.has(reader))
}

pub fn Outcome.lost(self) -> Set<Text> {
  @before.readers.filter(reader => not @after.readers.has(reader))
}

// What the move does to each address that either host lists. It reads only the hosts' rows.
pub fn outcomes(hosts: Hosts) -> Map<Text, Outcome> {
  (old_rows, new_rows) = (hosts.before.rows, hosts.after.rows)
  listed = old_rows.keys() + new_rows.keys()
  var found = Map<Text, Outcome>()
  for address in Set.of(listed) {
    var before = Delivery {}, after = Delivery {}

    // Only the old export says what became of the mail that the old host took in or sent on.
    is_old = old_rows.has(address)
      or old_rows.any((_, row) => row.targets.has(address))
      or old_rows.has("*{ending_of(address)}")
    send(old_rows, if is_old { old_rows.keys() } else { listed }, address, [], edit before)
    send(new_rows, listed, address, [], edit after)
    is_closed = if new_rows.get(address) is some(row) {
      row.kind == :deleted
    } else {
      not new_rows.has("*{ending_of(address)}")
    }

    verdict: Verdict = if is_closed and before.readers.is_empty() {
      :unchanged
    } else if not after.circles.is_empty() {
      :looping
    } else if not after.dead_ends.is_empty() {
      :bouncing
    } else if not old_rows.has(address) and before.readers.is_empty() {
      :new
    } else if before.readers == after.readers {
      :unchanged
    } else {
      :rerouted
    }

    found[address] = Outcome { verdict, before, after }
  }

  found
}

fn ending_of(address: Str) -> Text { "@{address.split('@').list()[1]}" }

fn send(rows: Rows, listed: [Text], address: Text, trail: List<Text>, edit delivery: Delivery) {
  if trail.find(address) is some(at) {
    delivery.circles.push(trail[at..])
    return
  }

  ending = ending_of(address)
  var onward = List<Text>(), is_read = false
  if rows.get(address) is some(row) {
    (onward, is_read) = (row.targets, row.kind == :mailbox)
  } else if not listed.any(other => other.ends_with(ending)) {
    is_read = true
  } else if rows.has("*{ending}") {
    onward = ["*{ending}"]
  }

  way = trail + [address]
  if is_read {
    delivery.readers.add(address)
    delivery.ways.push(way)
  } else if onward.is_empty() {
    delivery.dead_ends.add(address)
  }

  for target in onward { send(rows, listed, target, way, edit delivery) }
}
