import ./busy_hosts
import ./shorthand { hosts_of }
import ./small_hosts { Listing, Name, rows_from }

fn lines_for_a(rows: Str) -> List<Line> {
  hosts = hosts_of(rows, rows)
  after(hosts, finding.examine(hosts, "a@x.test"))
}

fn spell(lines: [Line]) -> List<Text> {
  lines.map(line => (line.stops.map(stop => stop.label) + [line.label]).join(" > "))
}

test "lines that start the same way branch at their last shared stop" {
  lines = lines_for_a("a@ group b@ p@ / b@ group q@ gone@ / p@ mailbox / q@ mailbox")
  expect spell(lines) == ["p@", "b@ > q@", "b@ > gone@"]
  expect lines.map(line => (line.parent, line.shared)) == [(0, 0), (0, 0), (1, 1)]
}

test "a loop is drawn once round, in the order that mail takes" {
  expect spell(lines_for_a("a@ alias a@")) == ["back to a@"]
  expect spell(lines_for_a("a@ alias c@ / c@ alias b@ / b@ alias a@")) == ["c@ > b@ > back to a@"]
  expect spell(lines_for_a("a@ alias b@ / b@ alias c@ / c@ alias b@")) == ["b@ > c@ > back to b@"]
}

test "the addresses in other loops are a fold" {
  lines = lines_for_a("a@ group b@ c@ / b@ alias b@ / c@ alias d@ / d@ alias c@")
  expect spell(lines) == ["b@ > back to b@", "2 more"]
  expect lines[1].folded.sorted() == ["c@x.test", "d@x.test"]
}

test "a long chain is folded after its first hop" {
  lines = lines_for_a("a@ alias b@ / b@ alias c@ / c@ alias d@ / d@ alias p@ / p@ mailbox")
  expect spell(lines) == ["b@ > 2 more > p@"]
}

test "folding a large group never hides its one dead end" {
  members = List.filled_by(9, i => "p{i}@else.test").join(" ")
  lines = lines_for_a("a@ group {members} zed@")
  expect spell(lines)[3..] == ["p3@else.test", "zed@", "5 more"]
}

test "five ends are drawn in full, and six as four and a count" {
  (size, last) = each((5, "p4@else.test"), (6, "2 more"))
  members = List.filled_by(size, i => "p{i}@else.test")
  expect spell(lines_for_a("a@ group {members.join(" ")}")) == members[..4].list() + [last]
}

test "a folded chain holds every hop that it counts" {
  hops = List.filled_by(20, i => "h{i}@x.test")
  chain = List.filled_by(20, i => "h{i}@ alias h{i + 1}@").join(" / ")
  fold = lines_for_a("a@ alias h0@ / {chain}")[0].stops[1]
  expect fold.label == "19 more" and fold.addresses == hops[1..]
}

// The ends of one tone, whether they're drawn or folded.
fn ends_named(lines: [Line], tone: Tone, home: Str) -> List<Text> {
  var names = List<Text>()
  for line in lines.filter(line => line.tone == tone) {
    if line.folded.is_empty() { names.push(line.label) }
    names.append(line.folded.map(address => words.name(address, home)))
  }

  names.sorted()
}

test "every end is drawn or folded, once and in its tone, on both sides" (seed: u32) {
  hosts = busy_hosts.from_seed(seed)
  for address, _ in hosts.before.rows {
    found = finding.examine(hosts, address)
    (left, right) = (before(hosts, found), after(hosts, found))
    kept = found.before.readers.intersection(found.after.readers)
    for (lines, tone, ends) in [
      (left, Tone.same, kept),
      (left, Tone.lost, found.lost),
      (left, Tone.bounce, found.before.dead_ends),
      (right, Tone.same, kept),
      (right, Tone.gained, found.gained),
      (right, Tone.bounce, found.after.dead_ends),
    ] {
      expect ends_named(lines, tone, hosts.home)
        == ends.map(end => words.name(end, hosts.home)).sorted()
    }
  }
}

test "a drawing ends where the route does" (old_list: Listing, new_list: Listing, name: Name) {
  hosts = Hosts(rows_from(old_list), rows_from(new_list))
  found = finding.examine(hosts, name.address)
  lines = after(hosts, found)
  expect lines.count(line => line.tone == :gained) == found.gained.size
  expect lines.count(line => line.tone is :same | :gained) == found.after.readers.size
  expect lines.count(line => line.tone == :bounce) == found.after.dead_ends.size
  expect lines.any(line => line.tone == :circle) == not found.after.circle.is_empty()
  for line in lines {
    way = [Text(name.address)] + line.stops.flat_map(stop => stop.addresses)
    for i in 1..way.size { expect hosts.after.next(way[i - 1]).has(way[i]) }
  }
}
