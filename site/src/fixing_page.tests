import test_tabs { BrowserTab, css }
import ./page_steps {
  counts_of, drawn_in, headline_of, instructions_in, lines_of, new_readers_of, open_sample,
  open_with, search_box, try_suggestion,
}
import ./rules/sample
import ./rules/shorthand { shorten }

with test_tabs

test "a fix changes the findings, and leaves both exports as they were pasted" {
  tab = open_sample()
  try_suggestion(tab, "invoices@", "Put margit@ back as it was")
  expect tab.is_visible("Mends margit@, invoices@ and accounts@.")
  tab.reload()
  expect headline_of(tab) == "2 addresses would loop and 5 would reach different people"
  expect counts_of(tab) == "0 2 5 2 14"
  expect tab.has_text(css(".headline"), "With your 1 fix")
  tab.click("Exports")
  expect tab.value("Old host's export") == sample.old_text
  expect tab.value("New host's export") == sample.new_text
}

test "a fix can be undone, and closing the dialog tries nothing" {
  tab = open_sample()
  try_suggestion(tab, "hr@", "Remove the catch-all")
  expect counts_of(tab) == "4 2 3 1 12" and not new_readers_of(tab).has("june@")
  tab.click("Undo")
  tab.click("Fix hr@")
  tab.press("escape")
  expect counts_of(tab) == "3 2 5 2 11" and new_readers_of(tab).has("june@")
  expect tab.count(css("dialog.fix")) == 0 and tab.is_disabled("Undo")
}

test "an accepted difference is open again once a fix makes it another one" {
  tab = open_sample()
  tab.click("Accept hr@")
  try_suggestion(tab, "felix@", "Remove the catch-all")
  expect tab.attribute("Accept hr@", "aria-pressed") == "false"
  expect tab.is_visible("10 differences need a decision.")
}

test "a suggestion shows every warning, down to the new readers" {
  shared = "a@ alias p@ / b@ group p@ gone@ / q@ mailbox"
  tab = open_with("{shared} / p@ alias q@", "{shared} spy@else.test / p@ deleted / c@ alias p@")
  tab.click("Fix p@")
  expect tab.texts(css(".suggestions li:first-child .danger")) == [
    "Leaves p@ and a@ rerouted.",
    "Leaves b@ bouncing.",
    "Counts c@ as new.",
    "Gives new mail to spy@else.test and q@.",
  ]
}

test "removing a row that only the new host has leaves its address to the catch-all" {
  tab = open_sample()
  tab.click("Fix careers@")
  expect tab.texts(css(".suggestions li:first-child .danger"))
    == ["Leaves careers@ to the catch-all.", "Gives new mail to june@."]
  tab.click("Try: Remove careers@")
  expect counts_of(tab) == "3 2 5 1 11"
}

test "the drawing of a row that's removed by hand says if it would leave the counts" {
  (name, leaves) = each(("careers@", true), ("press@", false))
  tab = open_sample()
  tab.click("Fix {name}")
  tab.type("Kind", "no row")
  expect tab.is_visible("Not listed, so not counted") == leaves
  expect tab.has_text(css(".draft-check"), "Leaves {name} to the catch-all.") == leaves
}

fn add_target(tab: BrowserTab, typed: Str) {
  tab.type("Sends mail on to", typed)
  tab.focus("Kind")
}

test "a row of her own is drawn before it's tried, and its new reader is called out" {
  tab = open_sample()
  tab.click("Fix invoices@")
  tab.type("Row", "margit@marlowe.example")
  tab.type("Kind", "forward")
  add_target(tab, "Books@Firm.example")
  expect tab.texts(css("dialog .after li"))
    == ["accounts@ alias margit@ forward books@firm.example outside, starts getting it"]
  expect tab.has_text(css(".draft-check"), "Gives new mail to books@firm.example.")
  tab.click("Try this row")
  expect counts_of(tab) == "0 2 8 2 11"
  expect new_readers_of(tab)[0] == "books@firm.example"
}

test "a half-written row can't be tried, and isn't there next time" {
  tab = open_sample()
  tab.click("Fix hr@")
  expect tab.is_disabled("Try this row")
  tab.type("Kind", "alias")
  expect tab.is_visible("Say where its mail goes.") and tab.is_disabled("Try this row")
  add_target(tab, "nobody")
  expect tab.is_visible("“nobody” isn't an address.") and tab.is_disabled("Try this row")
  tab.click("Close")
  tab.click("Fix hr@")
  expect tab.value("Kind") == ""
  tab.type("Kind", "alias")
  add_target(tab, "nadia@")
  tab.click("Try this row")
  expect tab.is_visible("Mends hr@.") and not drawn_in(tab).contains("hr@")
}

test "a row can be removed by hand" {
  tab = open_sample()
  tab.click("Fix press@")
  tab.type("Kind", "no row")
  tab.click("Try this row")
  expect lines_of(tab, "press@", "after")
    == ["*@ catch-all reception@ forward june@ mailbox, starts getting it"]
}

test "adding a member by hand keeps the group's others" {
  tab = open_sample()
  tab.click("Fix sales@")
  tab.type("Sends mail on to", "WE")
  tab.click(css("[role=option]", text: "wen@marlowe.example"))
  tab.click("Try this row")
  tab.click("Changes 1")
  expect instructions_in(tab) == ["Send to wen@marlowe.example."]
}

// The addresses p000@ and on, in shorthand.
fn staff(count: Int) -> List<Text> { List.filled_by(count, i => "p{i.zero_pad(3)}@") }

test "the mailbox that's missing from the end of a large group can be created" {
  set_time_limit(120s)
  mailboxes = staff(120).map(address => "{address} mailbox").join(" / ")
  before = "{mailboxes} / all@ group {staff(120).join(" ")}"
  tab = open_with(before, "{before} zoe@")
  tab.click("Fix all@")
  for address in ["p119@x.test", "zoe@x.test"] {
    tab.type("Row", address)
    expect tab.value("Row") == address
  }

  tab.type("Kind", "mailbox")
  tab.click("Try this row")
  expect counts_of(tab) == "0 0 1 1 120"
  expect tab.texts(css(".new-readers li")) == ["zoe@ Gets mail for all@ and zoe@."]
  tab.click("Changes 1")
  expect instructions_in(tab) == ["Create this mailbox."]
}

test "Row offers each of the customer's addresses on the way, and no others, however many" {
  set_time_limit(120s)
  people = staff(each(1, 150, 1100))
  chain = List.filled_by(people.size - 1, i => "{people[i]} alias {people[i + 1]} / ").join("")
  long = each(
    "all@ group {people.join(" ")} out@else.test",
    "all@ alias p000@ / {chain}{people[people.size - 1]} forward out@else.test",
  )
  short = "all@ mailbox / elsewhere@ mailbox"
  (before, after) = each((long, short), (short, long))
  tab = open_with(before, after)
  tab.type(search_box, "all@")
  tab.click("Fix all@")
  offered = tab.texts(css("select:has([value='all@x.test']) option"))
  expect shorten(offered.sorted()) == "all@ {people.sorted().join(" ")}"
}
