import ./shorthand { hosts_of }

fn alias_a(targets: [Text]) -> Fix { Fix { address: "a@x.test", row: Row(:alias, targets) } }

test "an acceptance lapses while the difference is another one" {
  pasted = hosts_of("a@ mailbox", "a@ alias p@else.test")
  var plan = Plan()
  plan.accept(finding.examine(pasted, "a@x.test"))
  plan.try_fix(alias_a(["p@else.test", each("spy@else.test", "gone@x.test", "a@x.test")]))
  expect plan.leaves_open(finding.examine(plan.laid_over(pasted), "a@x.test"))
  plan.drop_fix("a@x.test")
  expect plan.accepts(finding.examine(plan.laid_over(pasted), "a@x.test"))
}

test "a fix doesn't carry over to another customer's exports" {
  var plan = Plan()
  plan.try_fix(alias_a(["p@x.test"]))
  other = hosts_of("a@y.test mailbox", "a@y.test mailbox")
  expect plan.laid_over(other) == other
}
