// The made-up pair of exports.
import ./export
import ./hosts { Hosts }

pub const old_text: Str = embed "sample_old.txt"
pub const new_text: Str = embed "sample_new.txt"

pub fn both_hosts() -> Hosts {
  Hosts(export.read(old_text).rows, export.read(new_text).rows)
}
