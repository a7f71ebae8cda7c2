import ./model
import ./plan { Fix, Plan }
import ./renamed_hosts
import ./rows { Row }
import ./shorthand { hosts_of, new_ann, old_ann, spell_out }

test "a line that renames nobody says why" {
  (line, why) = each(
    ("bo@ bo@", "Both sides are the same."),
    ("*@ *@", "Both sides are the same."),
    ("pay@ hr@", "pay@x.test isn't a mailbox on the old host."),
    ("bo@ ann@", "ann@x.test isn't a mailbox on the new host."),
    ("bo@ bo@guest.test", "guest.test isn't ticked as moving."),
    (
      "*@ *@y.test",
      "No old mailbox at x.test has a new one of the same name at y.test, unless another line has one of them.",
    ),
  )
  summary = of(
    hosts_of(old_ann, new_ann, line),
    renames.read(spell_out(line)),
    Set.of([Text("guest.test")]),
  )
  expect summary.applied == [] and summary.idle.map(idle => idle.why) == [why]
}

test "a fix can make a rename apply, or stop it" {
  pasted = hosts_of(old_ann, each(old_ann, new_ann), "ann@ ann.lee@")
  row = each(Row(:mailbox), Row(:deleted))
  var plan = Plan()
  plan.try_fix(Fix { address: "ann.lee@x.test", row }, pasted.after.rows)
  expect applied_on(plan.laid_over(pasted)).is_empty() == (row.kind == :deleted)
}

test "the model's renames are listed, and a line is idle if it makes none of them" (seed: u32) {
  (hosts, lines) = renamed_hosts.from_seed(seed)
  summary = of(hosts, renames.read(renamed_hosts.written(lines)), Set())
  applied = model.applied(hosts, lines)
  expect summary.applied.map(rename => (rename.from, rename.to)) == applied
  swept = applied
    .filter(rename => not lines.has(rename))
    .map(((from, to)) => ("*@{addresses.domain(from)}", "*@{addresses.domain(to)}"))
  expect summary.idle.map(idle => lines[idle.number - 1])
    == lines.filter(line => not applied.has(line) and not swept.has(line))
}
