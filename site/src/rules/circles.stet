// Finds the loops on a message's way.
import graph
import ./host { Hops, Host, count_hops }

part circles_proofs

// The addresses of the first loop that the message meets, in order. It's empty if there's none. The
// graph library could find one too, but these claims can't be proved of it.
pub fn find(host: Host, start: Str) -> List<Text> {
  claim result.is_empty() == not host.loops(start)
  claim result.is_empty() or host.is_circle(result)
  claim every stop in result { host.reaches(start, stop) }

  // A depth-first search. A Map keeps its keys in order, so `way` is the stack, with the targets
  // that are left to try at each address. An address is cleared once all of its targets are.
  var way = Map<Text, List<Text>>(), cleared = Set<Text>()
  way[start] = host.next(start).reversed()
  prove host.reaches(start, start) by { count_hops(host, start, start, 0) }
  while not way.is_empty() {
    invariant way.has(start) or cleared.has(start)
    invariant every stop, _ in way { host.reaches(start, stop) }
    invariant every i in 1..way.size { host.passes(way.key_at(i - 1), way.key_at(i)) }
    invariant every stop, left in way { are_left_to_try(host, stop, left, cleared) }
    invariant is_closed(host, cleared)
    invariant every stop in cleared { not host.comes_back_to(stop) }

    current = copy way.key_at(way.size - 1)
    next = copy way[current].last() else {
      proof cannot_come_back(host, cleared, current)
      way.swap_remove(current)
      cleared.add(current)
      continue
    }

    prove host.passes(current, next)
    if cleared.has(next) {
      way[current].pop()
    } else if way.position(next) is some(at) {
      circle = way.keys()[at..].list()
      proof circle_comes_back(host, circle)
      return circle
    } else {
      proof reaches_further(host, start, current, next)
      way[next] = host.next(next).reversed()
    }
  }

  proof never_leaves(host, cleared, start)
  []
}

// Given all the addresses that a message visits, returns those that are in any loop.
pub fn looped_among(host: Host, stops: [Text]) -> List<Text> {
  hops = stops.flat_map(stop => host.next(stop).map(target => (stop, target)))
  graph.strongly_connected_components(stops, hops)
    .filter(group => group.size > 1 or host.next(group[0]).has(group[0]))
    .flatten()
}
