// Whole sessions, and what can interrupt them.
import test_tabs { css, open_tab }
import ./page_steps { counts_of, headline_of, new_readers_of, open_sample, try_suggestion }

with test_tabs

test "the made-up pair can be settled from start to finish" {
  tab = open_sample()
  try_suggestion(tab, "invoices@", "Put margit@ back as it was")
  try_suggestion(tab, "support@", "Put help@ back as it was")
  try_suggestion(tab, "sales@", "Put oskar@ back as it was")
  try_suggestion(tab, "hr@", "Put hr@ back as it was")
  try_suggestion(tab, "felix@", "Remove the catch-all")
  try_suggestion(tab, "press@", "Send press@ straight to nadia@ and wen@")
  tab.click("Accept careers@")
  expect headline_of(tab) == "1 address is new and 21 are unchanged"
  expect counts_of(tab) == "0 0 0 1 21" and new_readers_of(tab) == ["nadia@"]
  expect tab.is_visible("Every difference is accepted.") and tab.is_visible("Changes 6")
}

test "an export that another tab spoils closes the fix, and can be mended in peace" {
  tab = open_sample()
  tab.click("Fix hr@")
  other = open_tab("/")
  other.click("Exports")
  other.type("New host's export", "oops")
  expect tab.value("New host's export") == "oops" and tab.count(css("dialog.fix")) == 0
  tab.type("New host's export", "a@x.test mailbox")
  expect tab.is_enabled("Follow the mail")
  expect other.value("New host's export") == "a@x.test mailbox"
}

test "the page still works when the browser can't save" {
  tab = open_tab("/")
  tab.set_storage_full(true)
  tab.click("Open the made-up pair")
  try_suggestion(tab, "hr@", "Put hr@ back as it was")
  expect counts_of(tab) == "3 2 4 2 12"
}

test "the arrow keys move between the screens" {
  tab = open_sample()
  tab.press_in("Findings", "right")
  tab.press("right")
  expect tab.is_focused("Exports") and tab.is_visible("Follow the mail")
}

test "no run of clicks and typing breaks the page" {
  set_time_limit(120s)
  open_sample().run_random_steps(80)
}
