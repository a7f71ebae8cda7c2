import test_tabs { css, open_tab }
import ./page_steps {
  counts_of, drawn_in, headline_of, new_readers_of, open_sample, open_with, progress_of,
  type_new_export,
}

with test_tabs

test "an accepted difference is still counted, and its new reader still called out" {
  tab = open_sample()
  headline = headline_of(tab)
  tab.click("Accept oskar@")
  tab.click("Accept sales@")
  tab.reload()
  expect progress_of(tab) == "10 differences need a decision, and 2 are accepted."
  expect tab.count(css(".count[data-verdict=rerouted] svg.hollow")) == 2
  expect headline_of(tab) == headline and counts_of(tab) == "3 2 5 2 11"
  expect new_readers_of(tab).has("oskar@homemail.example")
}

test "an acceptance can be taken back, undone and redone" {
  tab = open_with("a@ mailbox / b@ mailbox", "a@ mailbox")
  (open, settled) = ("1 difference needs a decision.", "Every difference is accepted.")
  expect tab.is_visible(open) and tab.is_disabled("Undo")
  tab.click("Accept b@")
  expect tab.is_visible(settled)
  tab.click("Accept b@")
  expect tab.is_visible(open)
  tab.click("Undo")
  expect tab.is_visible(settled)
  tab.click("Redo")
  expect tab.is_visible(open) and tab.is_disabled("Redo")
}

test "two tabs share their decisions, and neither can undo the other's" {
  first = open_sample()
  second = open_tab("/")
  first.click("Accept oskar@")
  second.click("Accept hr@")
  expect first.is_disabled("Undo")
  first.click("Accept press@")
  expect second.is_visible("9 differences need a decision, and 3 are accepted.")
}

test "all of a new reader's mail can be accepted at once, and undone at once" {
  tab = open_sample()
  tab.click(css(".new-readers button", text: "june@"))
  tab.click("Accept all 3")
  tab.click("Show all differences")
  tab.click("Only undecided")
  expect drawn_in(tab) == "invoices@ accounts@ margit@ support@ help@ sales@ oskar@ press@ careers@"
  tab.click("Undo")
  expect tab.is_visible("12 differences need a decision.")
}

test "accepting all covers the later pages, and nothing outside the list" {
  tab = open_with(List.filled_by(30, i => "p{i}@ mailbox").join(" / "), "a@ mailbox")
  tab.click("30 Bouncing")
  tab.click("Accept all 30")
  expect tab.is_visible("1 difference needs a decision, and 30 are accepted.")
}

test "deciding the only address on the last page goes back a page" {
  tab = open_with(List.filled_by(27, i => "p{i}@ mailbox").join(" / "), "p0@ mailbox")
  tab.click("Only undecided")
  tab.click("Next page")
  tab.click("Accept p26@")
  expect tab.count(css(".figure")) == 25
}

test "an acceptance of two loops that an earlier page saved holds until the loops change" {
  rows = "p@ mailbox / a@ group b@ c@ / b@ alias b@"
  tab = open_with("p@ mailbox / a@ alias p@", "{rows} / c@ alias c@")
  tab.store(
    :local,
    "plan",
    `{"fixes":{},"tried_on":{},"accepted":{"a@x.test":{"verdict":"looping","gained":[],`
      + `"lost":["p@x.test"],"dead_ends":[],"circle":["b@x.test","c@x.test"],"new_owners":[]}}}`,
  )
  tab.reload()
  expect progress_of(tab) == "2 differences need a decision, and 1 is accepted."
  type_new_export(tab, "{rows} / c@ alias b@")
  expect progress_of(tab) == "3 differences need a decision."
}
