// Lets a test write an export on one line, as in "a@ mailbox / b@ alias a@". An address that ends
// at its @ is at x.test.
import ./export
import ./hosts { Hosts }
import ./renames
import ./rows { Rows }

pub fn spell_out(short: Str) -> Text {
  "{short} ".replace("@ ", "@x.test ").replace(" / ", "\n").trim()
}

pub fn rows_of(short: Str) -> Rows {
  found = export.read(spell_out(short))
  expect found.problems == []
  found.rows
}

pub fn shorten(addresses: [Text]) -> Text { addresses.join(" ").replace("@x.test", "@") }

pub fn hosts_of(before: Str, after: Str, renamed: Str = "") -> Hosts {
  found = renames.read(spell_out(renamed))
  expect found.problems == []
  Hosts(rows_of(before), rows_of(after), found)
}

// Ann's mailbox, before and after it's renamed.
pub const anns_office = "bo@ mailbox / pay@ group ann@ / hr@ group bo@"
pub const old_ann = "ann@ mailbox / {anns_office}"
pub const new_ann = "ann.lee@ mailbox / ann@ alias ann.lee@ / {anns_office}"
