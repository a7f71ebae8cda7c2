// Generated pairs of hosts that look almost alike, as real ones do. They have up to three domains
// with a catch-all each, outside readers, and groups too large to be named or drawn in full.
import random
import ./hosts { Hosts }
import ./model
import ./rows { Kind, Row, Rows }

// Some names and domains end with others, so that a loose comparison mixes them up.
const names: List<Text> = ["ann", "joann", "bo", "cy", "di"]
const domains: List<Text> = ["x.test", "shop.x.test", "y.test"]
const outsiders: List<Text> = ["ann@else.test", "bo@else.test", "ann@x.test.example"]
const moving_in: List<Text> = ["ann@else.test", "cy@else.test", "*@else.test"]

const own_addresses = domains.flat_map(domain => names.map(name => "{name}@{domain}"))
const row_addresses = own_addresses + domains.map(domain => "*@{domain}")
const all_targets = own_addresses + outsiders

pub fn from_seed(seed: u32) -> Hosts {
  var rng = random.new(seed), before: Rows = Map()
  for address in row_addresses { redraw(edit rng, edit before, address) }
  var after = copy before
  for _ in 0..=rng.below(8) {
    redraw(edit rng, edit after, row_addresses[rng.below(row_addresses.size)])
  }

  for _ in 0..rng.below(5) { add_target(edit rng, edit after) }

  // The new host may also take over a domain that the old one sent mail out to.
  if rng.chance(0.3) {
    redraw(edit rng, edit after, moving_in[rng.below(moving_in.size)])
  }

  Hosts(before, after)
}

// Two hosts that differ in one group. It lists itself on the old, and an alias for itself on the
// new, so its loops widen and nothing else changes.
pub fn with_a_detour(seed: u32) -> Hosts {
  var rng = random.new(seed +% 1), before = copy from_seed(seed).after.rows
  address = own_addresses[rng.below(own_addresses.size)]
  before["detour@x.test"] = Row(:alias, [address])
  targets: List<Text> = if before.get(address) is some(row) { copy row.targets } else { [] }
  before[address] = Row(:group, targets + [address])
  var after = copy before
  after[address] = Row(:group, targets + ["detour@x.test"])
  Hosts(before, after)
}

// Gives the address another row, or none.
fn redraw(edit rng: random.Rng, edit rows: Rows, address: Str) {
  rows.swap_remove(address)
  is_catch_all = address.starts_with("*")
  if rng.chance(if is_catch_all { 0.1 } else { 0.35 }) { return }
  size = if rng.chance(0.4) { rng.below(12) } else { 1 }
  row = if not is_catch_all and rng.chance(0.55) {
    Row(:mailbox)
  } else {
    targets = List.filled_by(size, _ => all_targets[rng.below(all_targets.size)])
    Row(Kind.all[rng.below(Kind.all.size)], targets)
  }

  if row.flaw(address) is none { rows[address] = row }
}

// One more target can start a bounce or a loop, and leave the readers as they were.
fn add_target(edit rng: random.Rng, edit rows: Rows) {
  address = rng.choice(rows.keys()) else return
  row = copy rows[address]
  rows[address] = Row(row.kind, row.targets + rng.sample(own_addresses, 1))
}

test "the hard cases each turn up in at least one pair in ten" {
  pairs = List.filled_by(100, seed => model.outcomes(from_seed(u32(seed))).values())
  is_common = each(
    passes_between_catch_alls, meets_a_catch_all_late, gains_many_readers, only_starts_to_bounce,
    only_starts_to_loop, meets_several_loops, already_bounced, already_looped,
    has_old_trouble_and_other_readers,
  )
  expect pairs.count(outcomes => outcomes.any(is_common)) >= 10
}

test "a detour always widens a loop" (seed: u32) {
  expect model.outcomes(with_a_detour(seed)).values().any(only_widens_its_loops)
}

fn ways_to_new_readers(outcome: model.Outcome) -> List<List<Text>> {
  outcome.after.ways.filter(way => not outcome.before.readers.has(way[way.size - 1]))
}

fn passes_between_catch_alls(outcome: model.Outcome) -> Bool {
  ways_to_new_readers(outcome).any(way => way.count(stop => stop.starts_with("*")) > 1)
}

fn meets_a_catch_all_late(outcome: model.Outcome) -> Bool {
  ways_to_new_readers(outcome)
    .any(way => (way.find_where(stop => stop.starts_with("*")) else 0) > 1)
}

fn gains_many_readers(outcome: model.Outcome) -> Bool { outcome.gained().size > 5 }

fn only_starts_to_bounce(outcome: model.Outcome) -> Bool {
  outcome.verdict == :bouncing
    and outcome.before.dead_ends.is_empty()
    and outcome.before.readers == outcome.after.readers
}

fn only_starts_to_loop(outcome: model.Outcome) -> Bool {
  outcome.verdict == :looping
    and outcome.before.circles.is_empty()
    and outcome.before.readers == outcome.after.readers
}

fn meets_several_loops(outcome: model.Outcome) -> Bool {
  outcome.after.circles.first() is some(first) and first.size < outcome.after.looped().size
}

fn already_bounced(outcome: model.Outcome) -> Bool {
  outcome.is_already_broken and outcome.verdict == :bouncing
}

fn already_looped(outcome: model.Outcome) -> Bool {
  outcome.is_already_broken and outcome.verdict == :looping
}

fn has_old_trouble_and_other_readers(outcome: model.Outcome) -> Bool {
  outcome.verdict is :bouncing | :looping
    and outcome.before.dead_ends.has_all(outcome.after.dead_ends)
    and outcome.before.looped().has_all(outcome.after.looped())
    and outcome.before.readers != outcome.after.readers
}

fn only_widens_its_loops(outcome: model.Outcome) -> Bool {
  not outcome.before.circles.is_empty()
    and not outcome.before.looped().has_all(outcome.after.looped())
    and outcome.before.dead_ends.has_all(outcome.after.dead_ends)
    and outcome.before.readers == outcome.after.readers
}
