import ./shorthand { rows_of, shorten }

fn route_of_a(rows: Str) -> Route {
  follow(Host { rows: rows_of(rows), domains: Set.of(["x.test"]) }, "a@x.test")
}

test "a message is followed to its readers and its dead ends" {
  (rows, readers, dead_ends) = each(
    ("a@ mailbox", "a@", ""),
    ("a@ alias b@ / b@ group c@ d@ / c@ mailbox / d@ deleted", "c@", "d@"),
    ("a@ mailbox me@home.test", "a@ me@home.test", ""),
    ("a@ forward me@home.test", "me@home.test", ""),
    ("a@ alias gone@", "", "gone@"),
    ("a@ group", "", "a@"),
    ("b@ mailbox", "", "a@"),
    ("*@ catch-all b@ / b@ mailbox", "b@", ""),
    ("a@ alias gone@ / *@ catch-all b@ / b@ mailbox", "b@", ""),
    ("a@ deleted / *@ catch-all b@ / b@ mailbox", "", "a@"),
    ("*@y.test catch-all b@ / b@ mailbox", "", "a@"),
    // Two ways to one mailbox aren't a loop.
    ("a@ group b@ c@ / b@ alias d@ / c@ alias d@ / d@ mailbox", "d@", ""),
  )
  route = route_of_a(rows)
  expect shorten(route.readers.keys()) == readers
  expect shorten(route.dead_ends.keys()) == dead_ends
  expect route.circle == []
}

test "a loop is found wherever it is on the way" {
  (rows, circle, readers) = each(
    ("a@ alias a@", "a@", ""),
    ("a@ alias b@ / b@ forward c@ / c@ forward b@", "b@ c@", ""),
    ("a@ mailbox b@ / b@ mailbox a@", "a@ b@", "a@ b@"),
    ("*@ catch-all gone@", "*@ gone@", ""),
  )
  route = route_of_a(rows)
  expect shorten(route.circle.sorted()) == circle
  expect shorten(route.readers.keys()) == readers
}

test "the way to a reader is the shortest one" {
  route = route_of_a("a@ group b@ d@ / b@ alias c@ / c@ alias e@ / d@ alias e@ / e@ mailbox")
  expect shorten(route.way_to("e@x.test")) == "a@ d@ e@"
}

test "a chain of two thousand hops is followed to its end" {
  chain = List.filled_by(2000, i => "h{i}@ alias h{i + 1}@").join(" / ")
  expect shorten(route_of_a("a@ alias h0@ / {chain} / h2000@ mailbox").readers.keys()) == "h2000@"
}

test "a loop of two thousand hops is found whole, and in order" {
  chain = List.filled_by(2000, i => "h{i}@ alias h{(i + 1) % 2000}@").join(" / ")
  expect route_of_a("a@ alias h0@ / {chain}").circle == List.filled_by(2000, i => "h{i}@x.test")
}

test "groups that share their members aren't searched once for each way to them" {
  layers = List.filled_by(60, i => {
    "l{i}@ group l{i + 1}@ r{i + 1}@ / r{i}@ group l{i + 1}@ r{i + 1}@"
  })

  route = route_of_a("a@ group l0@ z@ / {layers.join(" / ")} / z@ alias z@")
  expect route.circle == ["z@x.test"]
}
