// Busy hosts on which some mailboxes have moved, with renames that are right, wrong and idle.
import random
import ./busy_hosts
import ./hosts { Hosts }
import ./model { Rename }
import ./renames
import ./rows { Row, Rows }

const domains: List<Text> = ["x.test", "shop.x.test", "y.test"]

pub fn from_seed(seed: u32) -> (Hosts, List<Rename>) {
  busy = busy_hosts.from_seed(seed)
  var rng = random.new(seed +% 1), lines = List<Rename>()
  var before = copy busy.before.rows, after = copy busy.after.rows
  listed = busy.before.rows.keys().filter(address => not address.starts_with("*"))
  for from in listed {
    if busy.before.rows[from].kind != :mailbox or rng.chance(0.5) { continue }
    to = if rng.chance(0.6) { "new.{from}" } else { "{from.cut('@').0}@{domains[rng.below(3)]}" }
    if rng.chance(0.2) {
      before[from] = Row(:mailbox, ["home@out.test"])
      after[from] = Row(:mailbox, ["home@out.test"])
    }

    move_mailbox(edit rng, edit after, from, to)
    add_line(edit lines, (from, to))
  }

  for from in rng.sample(listed, min(2, listed.size)) {
    add_line(edit lines, (from, listed[rng.below(listed.size)]))
  }

  for _ in 0..rng.below(3) {
    add_line(edit lines, ("*@{domains[rng.below(3)]}", "*@{domains[rng.below(3)]}"))
  }

  (Hosts(before, after, renames.read(written(lines))), lines)
}

pub fn written(lines: [Rename]) -> Text { lines.map(((from, to)) => "{from} {to}").join("\n") }

fn add_line(edit lines: List<Rename>, line: Rename) {
  if not lines.any(other => other.0 == line.0 or other.1 == line.1) { lines.push(line) }
}

// The old address becomes an alias, goes, or stays as it is. Some groups get the new address.
fn move_mailbox(edit rng: random.Rng, edit rows: Rows, from: Text, to: Text) {
  var targets: List<Text> = if rows.get(from) is some(row) { copy row.targets } else { [] }
  if rng.chance(0.2) { targets.push("spy@else.test") }
  if rng.chance(0.6) {
    rows[from] = Row(:alias, [to])
  } else if rng.chance(0.5) {
    rows.swap_remove(from)
  }

  for address in rows.keys() {
    if rng.chance(0.5) { continue }
    row = copy rows[address]
    rows[address] =
      Row(row.kind, row.targets.map(target => if target == from { to } else { target }))
  }

  rows[to] = Row(:mailbox, targets)
}

test "the hard cases of renaming each turn up in at least one pair in ten" {
  pairs = List.filled_by(100, seed => {
    (hosts, lines) = from_seed(u32(seed))
    model.outcomes(hosts, lines).values()
  })

  is_common = each(is_expected_and_forwards, keeps_a_renamed_reader, changes_hands)
  expect pairs.count(outcomes => outcomes.any(is_common)) >= 10
}

fn is_expected_and_forwards(outcome: model.Outcome) -> Bool {
  outcome.is_expected and outcome.after.readers.size > 1
}

fn keeps_a_renamed_reader(outcome: model.Outcome) -> Bool {
  outcome.verdict == :unchanged and outcome.before.readers != outcome.after.readers
}

fn changes_hands(outcome: model.Outcome) -> Bool { outcome.gained().has_any(outcome.lost()) }
