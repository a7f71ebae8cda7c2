// The made-up pair of exports.
import ./export
import ./figure { Figure }
import ./finding
import ./hosts { Hosts }

pub const old_text: Str = embed "sample_old.txt"
pub const new_text: Str = embed "sample_new.txt"

pub fn both_hosts() -> Hosts {
  Hosts(export.read(old_text).rows, export.read(new_text).rows)
}

// The address that best shows why matching rows aren't enough.
pub fn showpiece() -> Figure {
  hosts = both_hosts()
  Figure(hosts, finding.examine(hosts, "invoices@marlowe.example"))
}
