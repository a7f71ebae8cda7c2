part of circles

spec fn are_left_to_try(host: Host, stop: Str, left: [Text], cleared: Set<Text>) -> Bool {
  (every target in left { host.passes(stop, target) }) and every target: Text {
    if host.passes(stop, target) { left.has(target) or cleared.has(target) }
  }
}

spec fn passes_only_to(host: Host, from: Str, stops: Set<Text>) -> Bool {
  every target: Text {
    if host.passes(from, target) { stops.has(target) }
  }
}

// No hop leads out of these addresses.
spec fn is_closed(host: Host, stops: Set<Text>) -> Bool {
  every stop in stops { passes_only_to(host, stop, stops) }
}

// Once a message is among addresses that no hop leads out of, it stays there.
proof fn never_leaves(host: Host, stops: Set<Text>, from: Str) {
  require is_closed(host, stops) and passes_only_to(host, from, stops)
  claim every stop: Text {
    if host.reaches(from, stop) { stop == from or stops.has(stop) }
  }

  prove every hops: Hops {
    every stop: Text {
      if host.leads(from, stop, hops.count) { stop == from or stops.has(stop) }
    }
  } by {
    stays_for(host, stops, from, hops.count)
  }
}

proof fn stays_for(host: Host, stops: Set<Text>, from: Str, hops: Int) {
  require is_closed(host, stops) and passes_only_to(host, from, stops)
  claim every stop: Text {
    if host.leads(from, stop, hops) { stop == from or stops.has(stop) }
  }

  if hops > 0 { stays_for(host, stops, from, hops - 1) }
}

proof fn cannot_come_back(host: Host, cleared: Set<Text>, from: Str) {
  require is_closed(host, cleared) and passes_only_to(host, from, cleared)
  claim cleared.has(from) or not host.comes_back_to(from)

  never_leaves(host, cleared, from)
}

proof fn circle_comes_back(host: Host, circle: [Text]) {
  require host.is_circle(circle)
  claim host.comes_back_to(circle[0])

  reaches_along(host, circle, circle.size - 1)
}

proof fn reaches_along(host: Host, way: [Text], at: Int) {
  require host.is_way(way) and 0 <= at < way.size
  claim host.reaches(way[0], way[at])

  if at > 0 {
    reaches_along(host, way, at - 1)
    reaches_further(host, way[0], way[at - 1], way[at])
  }
}

proof fn reaches_further(host: Host, from: Str, last: Str, to: Str) {
  require host.reaches(from, last) and host.passes(last, to)
  claim host.reaches(from, to)

  prove every hops: Hops {
    if host.leads(from, last, hops.count) { host.reaches(from, to) }
  } by {
    count_hops(host, from, to, max(hops.count, 0) + 1)
  }
}
