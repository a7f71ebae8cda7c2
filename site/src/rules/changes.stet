// The changes that would turn the new host, as it was pasted, into the one with her fixes.
import ./rows { Row, Rows }

pub data Change { address: Text, was: Row?, now: Row? }

// A fix that a later export already has isn't a change, so only the remaining ones are listed.
pub fn between(pasted: Rows, fixed: Rows) -> List<Change> {
  claim every change in result {
    change.was == pasted.get(change.address)
      and change.now == fixed.get(change.address)
      and change.was != change.now
  }

  claim every address: Text {
    pasted.get(address) == fixed.get(address) or any change in result { change.address == address }
  }

  var changes = List<Change>()
  for address in Set.of(pasted.keys() + fixed.keys()) {
    if pasted.get(address) != fixed.get(address) {
      changes.push(Change { address, was: pasted.get(address), now: fixed.get(address) })
    }
  }

  changes
}
