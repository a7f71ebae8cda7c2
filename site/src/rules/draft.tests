import ./busy_hosts
import ./shorthand { hosts_of, shorten }

test "adding a target by hand keeps the row's kind and all its other targets" (seed: u32) {
  hosts = busy_hosts.from_seed(seed)
  for address, row in hosts.after.rows {
    var draft = Draft(hosts, address)
    expect draft.check(hosts) == :untouched
    draft.targets.push(" Zed@Else.test")
    longer = Row(row.kind, row.targets + ["zed@else.test"])
    expected: Check = if row.kind == :deleted {
      :untouched
    } else {
      :ready(Fix { address, row: longer })
    }

    expect draft.check(hosts) == expected
  }
}

test "the rows on either way can be edited, but an outside address can't" {
  hosts = hosts_of("a@ alias b@ / b@ mailbox", "a@ alias c@ / c@ forward me@home.test")
  expect shorten(editable_on(hosts, finding.examine(hosts, "a@x.test"))) == "a@ c@ b@"
}
