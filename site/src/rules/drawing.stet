// Lays out a route as lines that branch from the address to each place where its mail ends. Long
// chains and large groups are folded, and each fold says how much is in it.
import ./addresses
import ./finding { Finding }
import ./host { Host }
import ./hosts { Hosts }
import ./route { Route }
import ./words

const most_stops = 2
const most_ends_of_a_tone = 5

pub table Tone | note: Str {
  same         | "on both hosts"
  lost         | "stops getting it"
  gained       | "starts getting it"
  bounce       | "bounces"
  circle       | "loops"
}

// A dot on a line. It stands for one address, or for the rest of a long chain.
pub data Stop { label: Text, role: Text, addresses: List<Text> }

// A line branches from the one at `parent`, with which it shares its first `shared` stops.
pub data Line {
  tone: Tone,
  label: Text,
  note: Text,
  // A renamed reader's address on the other host, as in "was ann@".
  mark: Text? = none,
  stops: List<Stop> = [],
  shared: Size = 0,
  parent: Size = 0,
  // The ends that this line stands for, if it's a fold.
  folded: List<Text> = [],
}

// `way` has the addresses on the way, without the first and the last.
data End { tone: Tone, address: Text, way: List<Text> }

pub fn before(hosts: Hosts, found: Finding) -> List<Line> {
  ends = ends_of(found.before, found.lost, :lost)
  lines = draw(hosts.before, hosts.home, ends, reader => {
    hosts.renamed_to(reader).map(to => "now {hosts.short(to)}")
  })

  lines + other_loops(found.before)
}

pub fn after(hosts: Hosts, found: Finding) -> List<Line> {
  ends = ends_of(found.after, found.gained, :gained)
  lines = draw(hosts.after, hosts.home, ends, reader => {
    hosts.renamed_from(reader).map(from => "was {hosts.short(from)}")
  })

  lines + other_loops(found.after)
}

fn ends_of(route: Route, changed: Set<Text>, change: Tone) -> List<End> {
  var ends = route.readers.map(reader => {
    end_at(route, reader, if changed.has(reader) { change } else { :same })
  })

  ends.append(route.dead_ends.map(address => end_at(route, address, :bounce)))
  if not route.circle.is_empty() { ends.push(end_of_loop(route)) }
  ends
}

fn end_at(route: Route, address: Str, tone: Tone) -> End {
  End { tone, address, way: route.way_to(address)[1..].filter(stop => stop != address) }
}

// The line goes once round the loop, and ends where it came in.
fn end_of_loop(route: Route) -> End {
  at = route.circle.find_min_by(
    stop => route.visited.position(stop) else panic("a loop's addresses are visited")
  ) else panic("there is a loop")
  entry = route.circle[at]
  way = route.way_to(entry)[1..].list() + route.circle[at + 1..] + route.circle[..at]
  End { tone: :circle, address: entry, way }
}

// Only one loop is drawn. The addresses in the others are a fold, if there are any.
fn other_loops(route: Route) -> List<Line> {
  folded = route.looped.difference(Set.of(route.circle)).into_list()
  if folded.is_empty() { return [] }
  [
    Line {
      tone: :circle,
      label: "{folded.size.with_commas()} more",
      note: "in other loops",
      folded,
    },
  ]
}

fn draw(host: Host, home: Str, ends: [End], mark: fn(Str) -> Text?) -> List<Line> {
  var drawn = List<End>(), folds = List<Line>()
  for tone, group in ends.group_by(end => end.tone) {
    kept = if group.size > most_ends_of_a_tone { most_ends_of_a_tone - 1 } else { group.size }
    drawn.extend(group[..kept])
    if kept == group.size { continue }
    folds.push(Line {
      tone,
      label: "{(group.size - kept).with_commas()} more",
      note: "each {tone.note}",
      folded: group[kept..].map(end => end.address),
    })
  }

  // Sorting brings together the lines that start the same way.
  drawn.sort_by(end => end.way)
  var lines = drawn.map(end => line_to(host, home, end, mark(end.address))) + folds
  join_branches(edit lines)
  lines
}

fn line_to(host: Host, home: Str, end: End, mark: Text?) -> Line {
  name = words.name(end.address, home)
  fate = host.fate(end.address).label
  Line {
    tone: end.tone,
    label: if end.tone == :circle { "back to {name}" } else { name },
    note: match end.tone {
      :same => fate
      :circle => end.tone.note
      :lost | :gained | :bounce => "{fate}, {end.tone.note}"
    },
    mark: if end.tone == :circle { none } else { mark },
    stops: stops_on(host, home, end.way),
  }
}

fn stops_on(host: Host, home: Str, way: [Text]) -> List<Stop> {
  if way.size <= most_stops { return way.map(address => stop_at(host, home, address)) }
  rest = way[1..]
  [stop_at(host, home, way[0]), Stop { label: "{rest.size} more", role: "hops", addresses: rest }]
}

fn stop_at(host: Host, home: Str, address: Str) -> Stop {
  Stop { label: addresses.short(address, home), role: host.role(address), addresses: [address] }
}

fn join_branches(edit lines: List<Line>) {
  for i in 1..lines.size {
    shared = lines[i].stops.common_prefix(lines[i - 1].stops).list()
    lines[i].shared = shared.size
    lines[i].parent = lines.find_where(line => line.stops.starts_with(shared))
      else panic("a line starts with its own stops")
  }
}
