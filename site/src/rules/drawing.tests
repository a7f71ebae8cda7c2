import ./shorthand { hosts_of }
import ./small_hosts { Listing, Name, rows_from }

fn lines_for_a(rows: Str) -> List<Line> {
  hosts = hosts_of(rows, rows)
  after(hosts, finding.examine(hosts, "a@x.test"))
}

fn spell(lines: [Line]) -> List<Text> {
  lines.map(line => (line.stops.map(stop => stop.label) + [line.label]).join(" > "))
}

test "lines that start the same way branch at their last shared stop" {
  lines = lines_for_a("a@ group b@ p@ / b@ group q@ gone@ / p@ mailbox / q@ mailbox")
  expect spell(lines) == ["p@", "b@ > q@", "b@ > gone@"]
  expect lines.map(line => (line.parent, line.shared)) == [(0, 0), (0, 0), (1, 1)]
}

test "a loop is drawn once round, in the order that mail takes" {
  expect spell(lines_for_a("a@ alias a@")) == ["back to a@"]
  expect spell(lines_for_a("a@ alias c@ / c@ alias b@ / b@ alias a@")) == ["c@ > b@ > back to a@"]
  expect spell(lines_for_a("a@ alias b@ / b@ alias c@ / c@ alias b@")) == ["b@ > c@ > back to b@"]
}

test "a long chain is folded after its first hop" {
  lines = lines_for_a("a@ alias b@ / b@ alias c@ / c@ alias d@ / d@ alias p@ / p@ mailbox")
  expect spell(lines) == ["b@ > 2 more > p@"]
}

test "folding a large group never hides its one dead end" {
  members = List.filled_by(9, i => "p{i}@else.test").join(" ")
  lines = lines_for_a("a@ group {members} zed@")
  expect spell(lines)[3..] == ["p3@else.test", "zed@", "5 more"]
}

test "a drawing ends where the route does" (old_list: Listing, new_list: Listing, name: Name) {
  hosts = Hosts(rows_from(old_list), rows_from(new_list))
  found = finding.examine(hosts, name.address)
  lines = after(hosts, found)
  expect lines.count(line => line.tone == :gained) == found.gained.size
  expect lines.count(line => line.tone is :same | :gained) == found.after.readers.size
  expect lines.count(line => line.tone == :bounce) == found.after.dead_ends.size
  expect lines.any(line => line.tone == :circle) == not found.after.circle.is_empty()
  for line in lines {
    way = [Text(name.address)] + line.stops.flat_map(stop => stop.addresses)
    for i in 1..way.size { expect hosts.after.next(way[i - 1]).has(way[i]) }
  }
}
