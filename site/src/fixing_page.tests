import test_tabs { css }
import ./page_steps {
  counts_of, drawn_in, headline_of, lines_of, new_readers_of, open_sample, try_suggestion,
}
import ./rules/sample

with test_tabs

test "a fix changes the findings, and leaves both exports as they were pasted" {
  tab = open_sample()
  try_suggestion(tab, "invoices@", "Put margit@ back as it was")
  expect tab.is_visible("Mends margit@, invoices@ and accounts@.")
  tab.reload()
  expect headline_of(tab) == "2 addresses would loop and 5 would reach different people"
  expect counts_of(tab) == "0 2 5 2 14"
  expect tab.has_text(css(".headline"), "With your 1 fix")
  tab.click("Exports")
  expect tab.value("Old host's export") == sample.old_text
  expect tab.value("New host's export") == sample.new_text
}

test "a fix can be undone, and closing the dialog tries nothing" {
  tab = open_sample()
  try_suggestion(tab, "hr@", "Remove the catch-all")
  expect counts_of(tab) == "4 2 3 1 12" and not new_readers_of(tab).has("june@")
  tab.click("Undo")
  tab.click("Fix hr@")
  tab.press("escape")
  expect counts_of(tab) == "3 2 5 2 11" and new_readers_of(tab).has("june@")
  expect tab.count(css("dialog.fix")) == 0 and tab.is_disabled("Undo")
}

test "an accepted difference is open again once a fix makes it another one" {
  tab = open_sample()
  tab.click("Accept hr@")
  try_suggestion(tab, "felix@", "Remove the catch-all")
  expect tab.attribute("Accept hr@", "aria-pressed") == "false"
  expect tab.is_visible("10 differences need a decision.")
}
