import ./busy_hosts
import ./model
import ./shorthand { hosts_of }

fn alias_a(targets: [Text]) -> Fix { Fix { address: "a@x.test", row: Row(:alias, targets) } }

test "an acceptance lapses while the difference is another one" {
  pasted = hosts_of("a@ mailbox", "a@ alias p@else.test")
  var plan = Plan()
  plan.accept(finding.examine(pasted, "a@x.test"))
  plan.try_fix(
    alias_a(["p@else.test", each("spy@else.test", "gone@x.test", "a@x.test")]),
    pasted.after.rows,
  )
  expect plan.leaves_open(finding.examine(plan.laid_over(pasted), "a@x.test"))
  plan.drop_fix("a@x.test")
  expect plan.accepts(finding.examine(plan.laid_over(pasted), "a@x.test"))
}

fn finding_for_a(after: Str) -> Finding {
  finding.examine(hosts_of("a@ mailbox", after), "a@x.test")
}

test "an accepted bounce is open again when it bounces somewhere else" {
  (after, is_open) = each(
    ("a@ group gone@ other@", true),
    ("a@ group gone@ left@ other@", true),
    ("a@ group gone@", true),
    ("a@ group left@ via@ / via@ alias gone@", false),
  )
  var plan = Plan()
  plan.accept(finding_for_a("a@ group gone@ left@"))
  expect plan.leaves_open(finding_for_a(after)) == is_open
}

test "an accepted loop is open again when it loops somewhere else" {
  (after, is_open) = each(
    ("a@ alias b@ / b@ alias d@ / d@ alias b@", true),
    ("a@ alias b@ / b@ alias c@ / c@ alias a@", true),
    ("a@ alias c@ / b@ alias c@ / c@ alias b@", false),
  )
  var plan = Plan()
  plan.accept(finding_for_a("a@ alias b@ / b@ alias c@ / c@ alias b@"))
  expect plan.leaves_open(finding_for_a(after)) == is_open
}

test "an accepted loop is open again when a second one starts beside it" {
  rows = "a@ group b@ z@ / b@ alias b@ / z@ mailbox"
  var plan = Plan()
  plan.accept(finding_for_a(rows))
  expect plan.leaves_open(finding_for_a("{rows} a@"))
}

test "an acceptance lasts just while every path of its mail ends as it did" (seed: u32) {
  hosts = busy_hosts.from_seed(seed)
  was = model.outcomes(hosts)
  var plan = Plan()
  for address, _ in was { plan.accept(finding.examine(hosts, address)) }

  listed = hosts.after.rows.keys()
  (from, to) = (listed[seed % listed.size], listed[seed / 100 % listed.size])
  row = hosts.after.rows[from]
  longer = Row(row.kind, row.targets + [to.replace("*", "zed")])
  plan.try_fix(Fix { address: from, row: longer }, hosts.after.rows)
  fixed = plan.laid_over(hosts)
  for address, now in model.outcomes(fixed) {
    seen = was[address].after
    is_same = seen.readers == now.after.readers
      and seen.dead_ends == now.after.dead_ends
      and seen.looped() == now.after.looped()
    expect plan.accepts(finding.examine(fixed, address)) == (is_same and not now.is_already_broken)
  }
}

test "a new dead end, or a new address in a loop, needs a decision until it's accepted" (
  seed: u32,
) {
  for hosts in [busy_hosts.from_seed(seed), busy_hosts.with_a_detour(seed)] {
    for address, outcome in model.outcomes(hosts) {
      is_worse = not outcome.before.dead_ends.has_all(outcome.after.dead_ends)
        or not outcome.before.looped().has_all(outcome.after.looped())
      if outcome.verdict is not :bouncing | :looping or not is_worse { continue }
      found = finding.examine(hosts, address)
      var plan = Plan()
      expect plan.leaves_open(found)
      plan.accept(found)
      expect plan.accepts(found) and not plan.leaves_open(found)
    }
  }
}

test "a plan that was saved before loops were recorded can still be read" {
  seen = `{"verdict": "bouncing", "gained": [], "lost": ["a@x.test"], "dead_ends": ["a@x.test"]}`
  plan = json.decode<Plan>(`{"fixes": {}, "accepted": {"a@x.test": ` + seen + `}}`)
  expect plan.accepts(finding_for_a("a@ deleted"))
}

test "taking back a fix leaves the one for a similar address" {
  similar = each("joann@x.test", "nn@x.test", "ann@x.test.example", "ann@shop.x.test")
  pasted = hosts_of("ann@ mailbox / {similar} mailbox", "p@ mailbox")
  var plan = Plan()
  for address in ["ann@x.test", similar] {
    plan.try_fix(Fix { address, row: Row(:mailbox) }, pasted.after.rows)
  }

  plan.drop_fix("ann@x.test")
  expect plan.laid_over(pasted).after.rows.keys() == ["p@x.test", similar]
}

test "a fix doesn't carry over to another customer's exports" {
  var plan = Plan()
  plan.try_fix(alias_a(["p@x.test"]), Map())
  other = hosts_of("a@y.test mailbox", "a@y.test mailbox")
  expect plan.laid_over(other) == other and plan.set_aside(other) == []
}

test "a fix that was saved without its row is set aside, unless it's done" {
  fix = `{"address": "a@x.test", "row": {"kind": "mailbox", "targets": []}}`
  plan = json.decode<Plan>(`{"fixes": {"a@x.test": ` + fix + `}, "accepted": {}}`)
  (after, set_aside) = each(("p@ mailbox", 1), ("a@ deleted", 1), ("a@ mailbox", 0))
  pasted = hosts_of("a@ mailbox", after)
  expect plan.laid_over(pasted) == pasted and plan.set_aside(pasted).size == set_aside
}

test "once it's been saved, a fix still applies to its own row, and to no other" {
  exports = ["p@ mailbox", "a@ deleted", "a@ alias p@", "a@ group p@", "a@ group p@ q@"].map(
    after => hosts_of("a@ mailbox", after)
  )
  rows = exports.map(hosts => copy hosts.after.rows.get("a@x.test"))
  (seen, asked, later) = (each(0..5), each(0..5), each(0..5))
  var tried = Plan()
  tried.try_fix(Fix { address: "a@x.test", row: rows[asked] }, exports[seen].after.rows)
  plan = json.decode<Plan>(json.encode(tried))
  expect plan.laid_over(exports[later]).after.rows.get("a@x.test")
    == rows[if later == seen { asked } else { later }]
  expect plan.set_aside(exports[later]).is_empty() == (later == seen or later == asked)
}
