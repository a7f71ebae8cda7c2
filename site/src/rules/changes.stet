// The changes that would turn the new host, as it was pasted, into the one with her fixes.
import graph
import ./rows { Row, Rows }

pub data Change { address: Text, was: Row?, now: Row? }

// A fix that a later export already has isn't a change, so only the remaining ones are listed.
pub fn between(pasted: Rows, fixed: Rows) -> List<Change> {
  claim every change in result {
    change.was == pasted.get(change.address)
      and change.now == fixed.get(change.address)
      and change.was != change.now
  }

  claim every address: Text {
    pasted.get(address) == fixed.get(address) or any change in result { change.address == address }
  }

  claim every later in 0..result.size {
    every earlier in 0..later { result[earlier].address != result[later].address }
  }

  // Removals come last, since a row may be needed until the one that replaces it is there.
  claim every i in 1..result.size { result[i - 1].now is not none or result[i].now is none }

  var changes = List<Change>()
  listed = Set.of(fixed.keys() + pasted.keys())
  for address in listed {
    invariant every change in changes { not _rest.has(change.address) }

    if pasted.get(address) != fixed.get(address) {
      changes.push(Change { address, was: pasted.get(address), now: fixed.get(address) })
    }
  }

  prove every address: Text {
    pasted.get(address) == fixed.get(address) or any change in changes { change.address == address }
  }

  order = in_working_order(pasted, fixed)
  changes.sorted_by(change => (change.now is none, order.position(change.address) else order.size))
}

// The fixed rows, each after those that have to be created or brought back before it can be made.
// Rows that need each other in a circle are kept together.
pub fn in_working_order(pasted: Rows, fixed: Rows) -> Rows {
  var needs = List<(Text, Text)>()
  for address, now in fixed {
    for target in now.targets_beyond(pasted.get(address) else Row(now.kind)) {
      if is_open(fixed, target) and not is_open(pasted, target) { needs.push((address, target)) }
    }
  }

  order = graph.strongly_connected_components(fixed.keys(), needs).flatten()
  Map.of(order, address => (address, fixed[address]))
}

fn is_open(rows: Rows, address: Str) -> Bool {
  rows.get(address) is some(row) and row.kind != :deleted
}

// What to do at the new host. It names only the targets that change, since a group can be large.
pub fn Change.instruction(self) -> Text {
  now = @now else return "Remove its row."
  if now.kind == :deleted { return "Make it refuse all mail." }
  was = @was else Row(now.kind)
  (added, dropped) = (now.targets_beyond(was), was.targets_beyond(now))
  var steps = List<Text>()
  if @was is none { steps.push("Create this {now.role(@address)}.") }
  if was.kind != now.kind {
    steps.push("Change from {was.kind.name} to {now.kind.name}.")
  }

  if not added.is_empty() { steps.push("Send to {added.join(", ")}.") }
  if not dropped.is_empty() { steps.push("Stop sending to {dropped.join(", ")}.") }
  steps.join(" ")
}
