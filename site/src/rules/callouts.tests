import ./busy_hosts
import ./model
import ./shorthand { hosts_of }

fn sentences(before: Str, after: Str, most: Size) -> List<Text> {
  hosts = hosts_of("p@ mailbox / {before}", "p@ mailbox / {after}")
  all(hosts, Report(hosts)).map(callout => callout.sentence(hosts.home, most))
}

test "mail comes through a catch-all however many aliases lead to it" {
  chain = "a@ alias b@ / b@ alias c@ / c@ alias gone@"
  expect sentences(chain, "{chain} / d@ alias p@ / *@ catch-all p@", 6)
    == ["Gets mail for d@, and through a catch-all for a@, b@, c@ and any unlisted address."]
}

test "the addresses that a sentence has no room for are counted" {
  aliases = List.filled_by(5, i => "a{i}@ alias p@ / b{i}@ alias gone@").join(" / ")
  expect sentences("", "{aliases} / *@ catch-all p@", 2)
    == ["Gets mail for a0@, a1@ and 3 others, and through a catch-all for b0@, b1@ and 4 others."]
}

test "the callouts agree with the model" (seed: u32) {
  hosts = busy_hosts.from_seed(seed)
  outcomes = model.outcomes(hosts)
  callouts = all(hosts, Report(hosts))
  new_readers = Set.of(outcomes.values().flat_map(outcome => outcome.gained().keys()))
  expect callouts.map(callout => callout.reader).sorted() == new_readers.keys().sorted()
  for callout in callouts {
    gained = outcomes.keys().filter(address => outcomes[address].gained().has(callout.reader))
    expect (callout.direct + callout.caught).sorted() == gained.sorted()
    expect callout.is_outside == not hosts.after.rows.has(callout.reader)
    for address in gained {
      // If several ways are equally short, any of them will do.
      ways = outcomes[address].after.shortest_ways_to(callout.reader)
      expect ways.any(way => way.any(stop => stop.starts_with("*")) == callout.caught.has(address))
    }
  }
}
