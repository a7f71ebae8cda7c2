// What makes two findings for an address the same difference. An acceptance saves one, and a fix
// is said to disturb an address if it gives it another.
import json { Json }
import ./finding { Finding, Verdict }

pub type Difference {
  verdict: Verdict,
  gained: Set<Text>,
  lost: Set<Text>,
  dead_ends: Set<Text>,
  // The addresses in all of its loops. Older plans were saved without this, so a loop that they
  // accepted is open again.
  looped: Set<Text> = Set(),
  // Accepting that Ann gets some mail doesn't accept it for whoever takes over her address.
  new_owners: Set<Text> = Set(),
}

// Saved plans have `looped` under its earlier name.
pub Difference is Json { looped as "circle" }

pub fn Difference.new(found: Finding) -> Difference {
  Difference {
    verdict: found.verdict,
    gained: found.gained,
    lost: found.lost,
    dead_ends: found.after.dead_ends,
    looped: found.after.looped,
    new_owners: found.new_owners,
  }
}
