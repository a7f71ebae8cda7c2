// Old addresses, each paired with the new one that the renames ask for.
import ./renames { Renames }
import ./rows { Rows }

// No address is in two pairs on the same side.
pub type Pairs { pub readonly new_of: Map<Text, Text>, pub readonly old_of: Map<Text, Text> }
  claim every from, to in @new_of { @old_of.get(to) == from }
  claim every to, from in @old_of { @new_of.get(from) == to }

pub fn Pairs.new(renames: Renames, old_rows: Rows) -> Pairs {
  claim every from: Text {
    result.new_of.get(from) == if old_rows.has(from) { renames.asked_for(from) } else { none }
  }

  var new_of = Map<Text, Text>(), old_of = Map<Text, Text>()
  for from, _ in old_rows {
    to = renames.asked_for(from) else continue
    if old_of.has(to) { panic("no two lines ask for the same new address") }
    new_of[from] = to
    old_of[to] = from
  }

  Pairs { new_of, old_of }
}
