import ./busy_hosts
import ./shorthand { rows_of }
import ./small_hosts { Listing, rows_from }

test "an instruction says only what has to change" {
  (pasted, fixed, expected) = each(
    ("", "a@ mailbox", "Create this mailbox."),
    ("", "*@ catch-all p@", "Create this catch-all. Send to p@x.test."),
    ("a@ alias p@", "a@ deleted", "Make it refuse all mail."),
    ("a@ deleted", "a@ mailbox", "Change from deleted to mailbox."),
    ("a@ group p@ q@", "a@ group q@ r@", "Send to r@x.test. Stop sending to p@x.test."),
  )
  expect between(rows_of(pasted), rows_of(fixed)).map(change => change.instruction()) == [expected]
}

test "an instruction names every member who joins or leaves" {
  leaving = List.filled_by(100, i => "was{i.zero_pad(2)}@x.test").join(", ")
  joining = leaving.replace("was", "now")
  changes = between(rows_of("a@ group p@ {leaving}"), rows_of("a@ group p@ {joining}"))
  expect changes.map(change => change.instruction())
    == ["Send to {joining}. Stop sending to {leaving}."]
}

fn takes_mail(row: Row?) -> Bool { row is some(given) and given.kind != :deleted }

fn sends_to(row: Row?, address: Str) -> Bool { row is some(given) and given.targets.has(address) }

fn needs(change: Change, other: Change) -> Bool {
  takes_mail(other.now)
    and not takes_mail(other.was)
    and sends_to(change.now, other.address)
    and not sends_to(change.was, other.address)
}

fn needs_in_the_end(changes: [Change], start: Change, goal: Change) -> Bool {
  var needed: List<Change> = [start]
  for _ in changes {
    needed = changes.filter(other => needed.any(change => change == other or needs(change, other)))
  }

  needed.has(goal)
}

fn expect_working_order(pasted: Rows, fixed: Rows) {
  changes = between(pasted, fixed)
  for at, change in changes {
    for later in changes[at + 1..] {
      if needs(change, later) { expect needs_in_the_end(changes, later, change) }
      if change.now is none { expect later.now is none }
    }
  }

  download = in_working_order(pasted, fixed)
  expect download == fixed
  expect download.keys().filter(address => pasted.get(address) != fixed.get(address))
    == changes.filter(change => change.now is not none).map(change => change.address)
}

test "no change needs a later one, outside a circle" (pasted: Listing, fixed: Listing) {
  expect_working_order(rows_from(pasted), rows_from(fixed))
}

test "no change needs a later one on busy hosts" (seed: u32, other_seed: u32) {
  expect_working_order(
    busy_hosts.from_seed(seed).after.rows,
    busy_hosts.from_seed(other_seed).after.rows,
  )
}

test "a circle of new rows comes after what it needs, and before what needs it" {
  pasted = rows_of("gone@ mailbox / all@ group p@ / z@ deleted / p@ mailbox")
  fixed = rows_of("all@ group p@ b@ / p@ mailbox / a@ alias b@ / b@ group a@ z@ / z@ mailbox")
  order = between(pasted, fixed).map(change => change.address.cut('@').0).join(" ")
  expect order is "z a b all gone" | "z b a all gone"
}
