import ./busy_hosts
import ./model
import ./shorthand { hosts_of }

// Reads back the lines under a title, and checks the count beside it.
fn items_under(text: Str, title: Str) -> List<Text> {
  block = text.split_text("\n\n").list().first_where(part => part.starts_with(title))
    else panic("no {title}")
  lines = block.lines()
  expect lines[0] == "{title} ({lines.size - 1})"
  lines[1..].map(line => Text(line.trim_prefix("- ")))
}

// Reads back one of the lists in a line such as "a@x.test: bouncing; bounces at b@x.test,
// c@x.test".
fn listed_after(line: Str, verb: Str) -> List<Text> {
  rest = line.cut_text(" {verb} ").1 else return []
  rest.cut(';').0.split_text(", ").list().map(address => Text(address)).sorted()
}

fn hundred(name: Str, domain: Str) -> List<Text> {
  List.filled_by(100, i => "{name}{i.zero_pad(2)}@{domain}")
}

test "no list in a difference is cut short, whether it's open or accepted" {
  (lost, gained) = (hundred("was", "else.test"), hundred("now", "else.test"))
  (gone, ring) = (hundred("gone", "x.test"), hundred("ring", "x.test"))
  hops = List.filled_by(100, i => "{ring[i]} alias {ring[(i + 1) % 100]}").join(" / ")
  hosts =
    hosts_of("a@ group {lost.join(" ")}", "a@ group {(gained + gone).join(" ")} {ring[0]} / {hops}")
  report = Report(hosts)
  (is_accepted, title) = each((false, "STILL TO DECIDE"), (true, "ACCEPTED AS INTENDED"))
  var plan = Plan()
  if is_accepted { plan.accept(report.findings["a@x.test"]) }
  expect items_under(write(hosts, report, plan, [], [], []), title)[0]
    == [
      "a@x.test: looping",
      "loops through {ring.join(", ")}",
      "bounces at {gone.join(", ")}",
      "starts reaching {gained.join(", ")}",
      "stops reaching {lost.join(", ")}",
    ].join("; ")
}

test "all the mail that a new reader would get is named" {
  (direct, caught) = (hundred("a", "x.test"), hundred("b", "x.test"))
  hosts = hosts_of(
    caught.map(address => "{address} mailbox").join(" / "),
    (direct + ["*@"]).map(address => "{address} alias spy@else.test").join(" / "),
  )
  sources = direct + (caught + ["*@x.test"]).map(address => "{address} (by catch-all)")
  expect items_under(write(hosts, Report(hosts), Plan(), [], [], []), "WOULD START RECEIVING MAIL")
    == ["spy@else.test (outside): mail for {sources.join(", ")}"]
}

test "no section is cut short" {
  people = hundred("p", "x.test")
  hosts = hosts_of("", people.map(address => "{address} mailbox").join(" / "))
  text = write(hosts, Report(hosts), Plan(), changes.between(Map(), hosts.after.rows), [], [])
  expect items_under(text, "CHANGES TO MAKE ON THE NEW HOST")
    == people.map(address => "[ ] {address}: Create this mailbox.")
  expect items_under(text, "STILL TO DECIDE")
    == people.map(address => "{address}: new; starts reaching {address}")
  expect items_under(text, "WOULD START RECEIVING MAIL")
    == people.map(address => "{address}: mail for {address}")
}

test "the text reads back as the model's differences and new readers" (seed: u32) {
  hosts = busy_hosts.from_seed(seed)
  (report, outcomes) = (Report(hosts), model.outcomes(hosts))
  differences = outcomes.keys().filter(address => outcomes[address].verdict != :unchanged)
  (chosen, others) = (differences[..differences.size / 2], differences[differences.size / 2..])
  var plan = Plan()
  for address in chosen { plan.accept(report.findings[address]) }
  text = write(hosts, report, plan, [], [], [])

  broken = differences.filter(address => outcomes[address].is_already_broken)
  var sections: List<(Str, List<Text>)> = [
    ("STILL TO DECIDE", others.filter(address => not broken.has(address))),
    ("ACCEPTED AS INTENDED", chosen.filter(address => not broken.has(address))),
  ]
  if broken.is_empty() {
    expect not text.contains("ALREADY BROKEN")
  } else {
    sections.push(("ALREADY BROKEN BEFORE THE MOVE", broken))
  }

  for (title, expected) in sections {
    lines = items_under(text, title)
    expect lines.map(line => Text(line.cut(':').0)).sorted() == expected.sorted()
    for line in lines {
      address = line.cut(':').0
      outcome = outcomes[address]
      expect line.starts_with("{address}: {outcome.verdict.name};")
      expect listed_after(line, "starts reaching") == outcome.gained().keys().sorted()
      expect listed_after(line, "stops reaching") == outcome.lost().keys().sorted()
      expect listed_after(line, "bounces at") == outcome.after.dead_ends.keys().sorted()
      expect listed_after(line, "loops through") == outcome.after.looped().keys().sorted()
    }
  }

  gains = items_under(text, "WOULD START RECEIVING MAIL").flat_map(line => {
    reader = line.cut(':').0.trim_suffix(" (outside)")
    listed_after(line, "mail for")
      .map(source => "{reader} gets {source.trim_suffix(" (by catch-all)")}")
  })

  expected_gains = outcomes.keys()
    .flat_map(address => outcomes[address].gained().map(reader => "{reader} gets {address}"))
  expect gains.sorted() == expected_gains.sorted()
}
