// Small pieces of English that several sentences share.
import ./addresses
import ./rows { Row }

// What goes before the item at `index` in a list such as "a, b and c".
pub fn joint(index: Int, size: Int) -> Str {
  if index == 0 { "" } else if index == size - 1 { " and " } else { ", " }
}

pub fn series(items: [Text]) -> Text {
  List.filled_by(items.size, i => "{joint(i, items.size)}{items[i]}").join("")
}

pub fn counted(count: Int, one: Str, many: Str) -> Text {
  "{count.with_commas()} {if count == 1 { one } else { many }}"
}

pub fn address_count(count: Int) -> Text { counted(count, "address", "addresses") }

// An address as a sentence names it.
pub fn name(address: Str, home: Str) -> Text {
  if not addresses.is_catch_all(address) { return addresses.short(address, home) }
  domain = addresses.domain(address)
  if domain == home { "any unlisted address" } else { "any unlisted address at {domain}" }
}

// The same, in a sentence that's about the row and not about its mail.
pub fn row_name(address: Str, home: Str) -> Text {
  if address == "*@{home}" { "the catch-all" } else { addresses.short(address, home) }
}

pub fn row_or_none(address: Str, row: Row?) -> Text { row?.spelled(address) else "no row" }

pub fn fixes_set_aside(count: Int) -> Text { "{counted(count, "fix is", "fixes are")} set aside" }

// Names up to `most` addresses, and counts the rest.
pub fn name_some(all: [Text], home: Str, most: Size) -> Text {
  var names = all.first_items(most).map(address => name(address, home))
  if all.size > most { names.push(counted(all.size - most, "other", "others")) }
  series(names)
}

pub fn is_or_are(count: Int) -> Str {
  if count == 1 { "is" } else { "are" }
}

expect series(["a"]) == "a" and series(["a", "b", "c"]) == "a, b and c"

expect name_some(["a@x.test", "*@y.test", "c@x.test"], "x.test", 2)
  == "a@, any unlisted address at y.test and 1 other"
