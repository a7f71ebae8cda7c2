import test_tabs { css, open_tab, wait }
import ./page_steps { drawn_in, lines_of, open_renamed, open_sample, open_with, search_box }
import ./rules/shorthand { new_ann, old_ann }

with test_tabs

test "each figure runs from the address to its old and new readers" {
  tab = open_sample()
  expect lines_of(tab, "invoices@", "before")
    == ["accounts@ alias margit@ forward priya@ mailbox, stops getting it"]
  expect lines_of(tab, "invoices@", "after") == ["accounts@ alias margit@ deleted account, bounces"]
  expect lines_of(tab, "support@", "after") == ["help@ alias back to support@ loops"]
  expect lines_of(tab, "felix@", "before") == ["felix@ deleted account, bounces"]
  expect lines_of(tab, "hr@", "after")
    == ["*@ catch-all reception@ forward june@ mailbox, starts getting it"]
  expect lines_of(tab, "press@", "before")
    == ["media@ alias 3 more hops nadia@ mailbox", "wen@ mailbox, stops getting it"]
  expect tab.texts(css("[aria-label='invoices@'] .note"))
    == ["Its own row matches, but margit@ is now a deleted account."]
  expect tab.texts(css("[aria-label='help@'] header p")) == ["Looping group → alias"]
}

test "a branch is drawn from the line that it leaves" {
  tab = open_sample()
  expect tab.attribute(css("[aria-label='press@'] .before li:last-child path"), "d")
    == "M81 -22C87 -22 87 22 93 22H100"
  expect tab.attribute(css("[aria-label='sales@'] .after li:last-child path"), "d")
    == "M0 -66C6 -66 6 22 12 22H100"
}

test "the first screen shows an example" {
  tab = open_tab("/")
  expect lines_of(tab, "invoices@", "after") == ["accounts@ alias margit@ deleted account, bounces"]
}

test "the most urgent come first, and a count shows just its own addresses" {
  tab = open_sample()
  differences = "invoices@ accounts@ margit@ support@ help@ sales@ oskar@ felix@ hr@ press@ careers@ any unlisted address"
  expect drawn_in(tab) == differences and tab.is_visible("12 differences")
  tab.click("2 Looping")
  expect drawn_in(tab) == "support@ help@"
  tab.click("11 Unchanged")
  expect tab.count(css(".figure")) == 11
  tab.click(css(".count[aria-pressed=true]"))
  expect drawn_in(tab) == differences
}

test "a search finds all that a person reads, whichever count was picked" {
  tab = open_sample()
  tab.click("2 Looping")
  tab.type(search_box, " Priya")
  expect drawn_in(tab) == "priya@ invoices@ accounts@ margit@"
  tab.click(css(".new-readers button", text: "oskar@homemail.example"))
  expect drawn_in(tab) == "sales@ oskar@"
  tab.type(search_box, "zzz")
  expect tab.is_visible("0 addresses found") and tab.is_visible(css(".nothing"))
}

test "an address that neither host lists can be followed too" {
  tab = open_sample()
  tab.type(search_box, "invoises@")
  expect lines_of(tab, "invoises@", "after")
    == ["*@ catch-all reception@ forward june@ mailbox, starts getting it"]
  expect tab.is_visible("Not listed, so not counted")
  expect tab.texts(css(".note")) == ["The catch-all is new."]
}

test "a long list is in pages, and a new search starts at the first" {
  tab = open_with(List.filled_by(27, i => "p{i}@ mailbox").join(" / "), "p0@ mailbox")
  expect tab.count(css(".figure")) == 25
  tab.click("Next page")
  expect drawn_in(tab) == "p26@"
  tab.type(search_box, "p")
  expect drawn_in(tab).starts_with("p1@ p2@ ")
}

test "a fold names what's in it" {
  tab = open_with("a@ group {List.filled_by(6, i => "p{i}@y.test").join(" ")}", "a@ mailbox")
  expect lines_of(tab, "a@", "before").last() == "2 more each stops getting it"
  expect tab.attribute(css("li.fold b"), "data-tip") == "p4@y.test and p5@y.test"
}

test "the keyboard can show what's in a fold" {
  group = "a@ group {List.filled_by(6, i => "p{i}@y.test").join(" ")}"
  tab = open_with(group, "{group} gone@")
  tab.press_in("Fix a@", "shift+tab")
  wait(1s)
  expect tab.is_visible("p4@y.test and p5@y.test")
}

test "the keyboard stops at each sort of fold, on both sides" {
  (rows, tip) = each(
    ("a@ alias b@ / b@ alias c@ / c@ alias d@ / d@ alias gone@", "c@x.test → d@x.test"),
    ("a@ group b@ c@ d@ e@ f@ g@", "f@x.test and g@x.test"),
    ("a@ group b@ c@ / b@ alias b@ / c@ alias c@", "c@x.test"),
  )
  tab = open_with(rows, rows)
  tab.type(search_box, "a@")
  tab.focus("Fix a@")
  for side in ["after", "before"] {
    tab.press("shift+tab")
    wait(1s)
    expect tab.count(css("[aria-label='a@'] .{side} [data-tip]:focus")) == 1
    expect tab.is_visible(tip)
  }
}

test "hops are placed in order, outward from the address, and each line has its tone" {
  tab = open_sample()
  tab.resize(1280, 900)
  across = [
    ".before .landing",
    ".before .stop:last-child",
    ".before .stop:first-of-type",
    "h3",
    ".after .stop",
    ".after .landing",
  ].map(part => tab.bounding_box(css("[aria-label='invoices@'] {part}")).x)
  for i in 1..across.size { expect across[i - 1] < across[i] }
  expect tab.texts(css("[aria-label='sales@'] [data-tone=gained] b")) == ["oskar@homemail.example"]
}

test "only the domain with the most rows is left out of an address" {
  tab = open_with("a@y.test mailbox / a@ mailbox / b@ mailbox", "b@ mailbox")
  expect drawn_in(tab) == "a@y.test a@"
}

test "a search finds mail that only passed through an address on the old host" {
  tab = open_sample()
  tab.type(search_box, "comms@")
  expect drawn_in(tab) == "comms@ press@ media@"
}

test "a renamed reader is marked on both sides, whether she's kept, gained or lost" {
  tab = open_renamed("{old_ann} / it@ alias ann@", "{new_ann} / hr@ group ann@ / it@ alias bo@")
  expect lines_of(tab, "hr@", "after")
    == ["bo@ mailbox", "ann@ alias ann.lee@ was ann@ mailbox, starts getting it"]
  expect lines_of(tab, "it@", "before") == ["ann@ now ann.lee@ mailbox, stops getting it"]
  tab.type(search_box, "pay@")
  expect lines_of(tab, "pay@", "before") == ["ann@ now ann.lee@ mailbox"]
  expect lines_of(tab, "pay@", "after") == ["ann@ alias ann.lee@ was ann@ mailbox"]
}
