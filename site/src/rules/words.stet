// Small pieces of English that several sentences share.

// What goes before the item at `index` in a list such as "a, b and c".
pub fn joint(index: Int, size: Int) -> Str {
  if index == 0 { "" } else if index == size - 1 { " and " } else { ", " }
}

pub fn series(items: [Text]) -> Text {
  List.filled_by(items.size, i => "{joint(i, items.size)}{items[i]}").join("")
}

pub fn addresses(count: Int) -> Text {
  "{count.with_commas()} {if count == 1 { "address" } else { "addresses" }}"
}

pub fn is_or_are(count: Int) -> Str {
  if count == 1 { "is" } else { "are" }
}

expect series(["a"]) == "a" and series(["a", "b", "c"]) == "a, b and c"
