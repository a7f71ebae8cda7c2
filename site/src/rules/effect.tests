import ./busy_hosts
import ./plan { Plan }
import ./renamed_hosts
import ./rows { Row }
import ./shorthand { anns_office, hosts_of, new_ann, old_ann }

test "a fix that only moves the trouble says so" {
  (after, target, warning) = each(
    ("a@ alias gone@", "left@x.test", "Leaves a@ bouncing."),
    ("a@ alias b@ / b@ alias b@ / c@ alias c@", "c@x.test", "Leaves a@ looping."),
    ("a@ alias p@else.test", "q@else.test", "Leaves a@ rerouted."),
  )
  hosts = hosts_of("a@ group p@else.test q@else.test", after)
  fix = Fix { address: "a@x.test", row: Row(:alias, [target]) }
  expect of(hosts, Report(hosts), fix).warnings(hosts.home) == [warning]
}

test "a fix that starts a second loop says so" {
  rows = "a@ group b@ z@ / b@ alias b@ / z@ mailbox"
  hosts = hosts_of(rows, rows)
  fix = Fix { address: "z@x.test", row: Row(:mailbox, ["a@x.test"]) }
  expect of(hosts, Report(hosts), fix).warnings(hosts.home) == ["Leaves z@ and a@ looping."]
}

test "any fix names each difference that it would alter, and each new reader" (seed: u32) {
  hosts = busy_hosts.from_seed(seed)
  other = busy_hosts.from_seed(seed +% 1)

  // The page only offers fixes for the customer's own addresses.
  listed = hosts.before.rows.keys() + other.after.rows.keys().filter(row => hosts.after.owns(row))
  address = listed[seed % listed.size]
  compare_with_trying(hosts, Fix { address, row: other.after.rows.get(address) })
}

test "so does a fix that makes a rename start or stop applying" (seed: u32) {
  (hosts, lines) = renamed_hosts.from_seed(seed)
  for (from, to) in lines {
    if addresses.is_catch_all(to) or not hosts.after.owns(to) { continue }
    for address in [from, to] {
      compare_with_trying(hosts, Fix {
        address,
        row: if seed % 2 == 0 { Row(:mailbox) } else { none },
      })
    }
  }
}

test "a fix that makes an address expected mends it, and gives no new mail" {
  (after, summary) = each(
    ("{new_ann} / ann.lee@ mailbox spy@out.test", "Mends ann.lee@, ann@ and pay@."),
    ("ann@ alias ann.lee@ / {anns_office}", "Mends ann@ and pay@."),
  )
  hosts = hosts_of(old_ann, after, "ann@ ann.lee@")
  fix = Fix { address: "ann.lee@x.test", row: Row(:mailbox) }
  expect of(hosts, Report(hosts), fix).summary(hosts.home) == summary
}

test "a fix that turns a gained reader into somebody else names that mail too" {
  hosts = hosts_of(old_ann, "{old_ann} / hr@ group ann@", "ann@ ann.lee@")
  fix = Fix { address: "ann.lee@x.test", row: Row(:mailbox) }
  expect of(hosts, Report(hosts), fix).warnings(hosts.home)
    == ["Leaves ann@, pay@ and hr@ rerouted.", "Gives new mail to ann@."]
}

fn compare_with_trying(hosts: Hosts, fix: Fix) {
  foretold = of(hosts, Report(hosts), fix)

  var plan = Plan(), new_readers = Set<Text>()
  plan.try_fix(fix, hosts.after.rows)
  fixed = plan.laid_over(hosts)
  for examined in Report(hosts).findings.keys() + [fix.address] {
    (was, now) = (finding.examine(hosts, examined), finding.examine(fixed, examined))
    plan.accept(was)
    is_named = foretold.disturbed.get(now.verdict) is some(named) and named.has(now.address)

    // An address that's left to a catch-all gets no verdict.
    is_caught = not fixed.lists(examined) and fixed.after.rows.has("*@{addresses.domain(examined)}")
    expect (foretold.left_to_catch_all == examined) == is_caught

    // What a fix is said to do takes no account of whether an address is already broken.
    expect is_named
      == (plan.leaves_open(Finding { ..now, is_already_broken: false }) and not is_caught)
    expect foretold.mended.has(now.address)
      == (not is_caught
        and was.verdict != :unchanged
        and not was.is_expected
        and (now.verdict == :unchanged or now.is_expected))
    if not now.is_expected { new_readers.add_all(now.gained.difference(was.gained)) }
  }

  expect foretold.new_readers == new_readers
}

test "an address that would leave the counts for a catch-all is said to, and gets no verdict" (
  seed: u32,
) {
  hosts = busy_hosts.from_seed(seed)
  report = Report(hosts)
  for address, _ in hosts.after.rows {
    foretold = of(hosts, report, Fix { address, row: none })
    left = hosts.after.rows.filter((other, _) => other != address)
    is_caught = not hosts.before.rows.has(address) and left.has("*@{addresses.domain(address)}")
    said = foretold.warnings("").filter(warning => warning.contains("catch-all"))
    if is_caught {
      expect said == ["Leaves {address} to the catch-all."]
      expect not foretold.mended.has(address)
      expect not foretold.disturbed.any((_, named) => named.has(address))
    } else {
      expect said == []
    }
  }
}

test "a fix that leaves an address already broken doesn't mend it" {
  rows = "a@ group p@ left@ / p@ mailbox"
  hosts = hosts_of(rows, "{rows} / a@ group typo@")
  fix = Fix { address: "a@x.test", row: hosts.before.rows["a@x.test"] }
  expect of(hosts, Report(hosts), fix).summary(hosts.home)
    == "Mends no address by itself. Leaves a@ bouncing."
}
