// Follows a message through every alias, group, forward and catch-all to where it ends.
import ./circles
import ./host { Hops, Host }

pub data Route {
  // Each address that the message visits, and the one that it first came from.
  visited: Map<Text, Text?>,
  readers: Set<Text>,
  dead_ends: Set<Text>,
  // Addresses that pass the message round in a circle, in order. It's empty if there's no loop.
  circle: List<Text>,
  // Those addresses, and then the ones in any other loops.
  looped: Set<Text>,
}

pub fn follow(host: Host, address: Str) -> Route {
  claim every reader: Text { result.readers.has(reader) == host.delivers(address, reader) }
  claim every end: Text { result.dead_ends.has(end) == host.bounces_at(address, end) }
  claim result.circle.is_empty() == not host.loops(address)
  claim result.circle.is_empty() or host.is_circle(result.circle)
  claim every stop in result.circle { host.reaches(address, stop) }
  claim every stop in result.circle { result.looped.has(stop) }
  claim result.looped.is_empty() == not host.loops(address)
  claim has_real_hops(host, address, result.visited)

  visited = visit(host, address)
  var readers = Set<Text>(), dead_ends = Set<Text>()
  for stop, _ in visited {
    invariant every reader: Text {
      readers.has(reader)
        == (visited.has(reader) and not _rest.has(reader) and host.is_inbox(reader))
    }

    invariant every end: Text {
      dead_ends.has(end) == (visited.has(end) and not _rest.has(end) and host.is_dead_end(end))
    }

    fate = host.fate(stop)
    if fate.is_read { readers.add(stop) }
    if fate.is_dead_end { dead_ends.add(stop) }
  }

  circle = circles.find(host, address)
  var looped = Set.of(circle)
  if not circle.is_empty() { looped.extend(circles.looped_among(host, visited.keys())) }
  Route { readers, dead_ends, circle, looped, visited }
}

// Each address but the first is said to come from one that really passes mail to it.
pub spec fn has_real_hops(host: Host, start: Str, visited: Map<Text, Text?>) -> Bool {
  every stop, from in visited {
    if from is some(previous) { host.passes(previous, stop) } else { stop == start }
  }
}

// The shortest way from the route's own address to one that it visits, with both ends.
pub fn Route.way_to(self, stop: Str) -> List<Text> {
  claim result.last() == stop
  claim result.first() is some(first) and @visited.get(first) is some(none)
  claim every i in 1..result.size { @visited.get(result[i]) == some(some(result[i - 1])) }

  var way: List<Text> = [stop]
  while @visited[way[way.size - 1]] is some(previous) {
    invariant every i in 1..way.size { @visited.get(way[i - 1]) == some(some(way[i])) }

    way.push(previous)
  }

  way.reversed()
}

// A breadth-first search. A Map keeps its keys in order, so it's the queue too.
fn visit(host: Host, start: Str) -> Map<Text, Text?> {
  claim every stop: Text { result.has(stop) == host.reaches(start, stop) }
  claim has_real_hops(host, start, result)

  var visited = Map<Text, Text?>(), done: Size = 0
  visited[start] = none
  while done < visited.size {
    // Mail really gets to each address found, and the finished ones lead to no others.
    invariant every stop, _ in visited { host.leads(start, stop, done) }
    invariant every i in 0..done { stays_among(host, visited.key_at(i), visited) }

    current = copy visited.key_at(done)
    add_stops(edit visited, host.next(current), current)
    done += 1
  }

  prove every hops: Hops {
    every stop: Text {
      if host.leads(start, stop, hops.count) { visited.has(stop) }
    }
  } by {
    nothing_is_missed(host, start, visited, hops.count)
  }

  visited
}

fn add_stops(edit visited: Map<Text, Text?>, stops: [Text], from: Str) {
  claim every stop: Text {
    visited.has(stop) == ((old visited).has(stop) or stops.has(stop))
  }

  claim visited.size >= (old visited).size
  claim every i in 0..(old visited).size { visited.key_at(i) == (old visited).key_at(i) }
  claim every stop, previous in visited {
    (old visited).get(stop) == some(previous) or (stops.has(stop) and previous == from)
  }

  for stop in stops {
    if not visited.has(stop) { visited[stop] = from }
  }
}

spec fn stays_among(host: Host, stop: Str, visited: Map<Text, Text?>) -> Bool {
  every target: Text {
    if host.passes(stop, target) { visited.has(target) }
  }
}

// If no hop leaves the visited addresses, then no number of hops does.
proof fn nothing_is_missed(host: Host, start: Str, visited: Map<Text, Text?>, hops: Int) {
  require visited.has(start)
  require every stop, _ in visited { stays_among(host, stop, visited) }
  claim every stop: Text {
    if host.leads(start, stop, hops) { visited.has(stop) }
  }

  if hops > 0 { nothing_is_missed(host, start, visited, hops - 1) }
}
