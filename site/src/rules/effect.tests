import ./busy_hosts
import ./plan { Plan }
import ./rows { Row }
import ./shorthand { hosts_of }

test "a fix that only moves the trouble says so" {
  (after, target, warning) = each(
    ("a@ alias gone@", "left@x.test", "Leaves a@ bouncing."),
    ("a@ alias b@ / b@ alias b@ / c@ alias c@", "c@x.test", "Leaves a@ looping."),
    ("a@ alias p@else.test", "q@else.test", "Leaves a@ rerouted."),
  )
  hosts = hosts_of("a@ group p@else.test q@else.test", after)
  fix = Fix { address: "a@x.test", row: Row(:alias, [target]) }
  expect of(hosts, Report(hosts), fix).warnings(hosts.home) == [warning]
}

test "a fix that starts a second loop says so" {
  rows = "a@ group b@ z@ / b@ alias b@ / z@ mailbox"
  hosts = hosts_of(rows, rows)
  fix = Fix { address: "z@x.test", row: Row(:mailbox, ["a@x.test"]) }
  expect of(hosts, Report(hosts), fix).warnings(hosts.home) == ["Leaves z@ and a@ looping."]
}

test "any fix names each difference that it would alter, and each new reader" (seed: u32) {
  hosts = busy_hosts.from_seed(seed)
  other = busy_hosts.from_seed(seed +% 1)

  // The page only offers fixes for the customer's own addresses.
  listed = hosts.before.rows.keys() + other.after.rows.keys().filter(row => hosts.after.owns(row))
  address = listed[seed % listed.size]
  fix = Fix { address, row: other.after.rows.get(address) }
  foretold = of(hosts, Report(hosts), fix)

  var plan = Plan(), new_readers = Set<Text>()
  plan.try_fix(fix, hosts.after.rows)
  fixed = plan.laid_over(hosts)
  for examined in Report(hosts).findings.keys() + [address] {
    (was, now) = (finding.examine(hosts, examined), finding.examine(fixed, examined))
    plan.accept(was)
    is_named = foretold.disturbed.get(now.verdict) is some(named) and named.has(now.address)
    expect is_named == plan.leaves_open(now)
    expect foretold.mended.has(now.address)
      == (was.verdict != :unchanged and now.verdict == :unchanged)
    new_readers.add_all(now.gained.difference(was.gained))
  }

  expect foretold.new_readers == new_readers
}

test "an address that would leave the counts for a catch-all is said to, and gets no verdict" (
  seed: u32,
) {
  hosts = busy_hosts.from_seed(seed)
  report = Report(hosts)
  for address, _ in hosts.after.rows {
    foretold = of(hosts, report, Fix { address, row: none })
    left = hosts.after.rows.filter((other, _) => other != address)
    is_caught = not hosts.before.rows.has(address) and left.has("*@{addresses.domain(address)}")
    said = foretold.warnings("").filter(warning => warning.contains("catch-all"))
    if is_caught {
      expect said == ["Leaves {address} to the catch-all."]
      expect not foretold.mended.has(address)
      expect not foretold.disturbed.any((_, named) => named.has(address))
    } else {
      expect said == []
    }
  }
}
