// Start over, once the exports have been emptied by hand.
import test_tabs { BrowserTab, open_tab }
import ./page_steps {
  as_file, counts_of, open_with, paste_over, progress_of, saved_in, start_over, try_suggestion,
}

with test_tabs

const old_pay = "ann@ mailbox / bo@ mailbox / pay@ group ann@ bo@"
const new_pay = "ann@ mailbox / bo@ mailbox / pay@ group ann@"

fn empty_exports(tab: BrowserTab) {
  tab.click("Exports")
  for field in ["Old host's export", "New host's export"] {
    tab.press_in(field, "ctrl+a")
    tab.press("backspace")
  }
}

fn paste_exports(tab: BrowserTab, before: Str, after: Str) {
  paste_over(tab, "Old host", as_file(before))
  paste_over(tab, "New host", as_file(after))
}

test "a tick can be erased once both exports are empty" {
  set_time_limit(120s)
  guest = "ann@ mailbox / g@p.test mailbox"
  tab = open_tab("/")
  expect tab.is_disabled("Start over")
  paste_exports(tab, guest, guest)
  tab.click("p.test is moving")
  empty_exports(tab)
  expect tab.is_enabled("Start over")
  tab.reload()
  start_over(tab)
  expect tab.is_disabled("Start over")
  paste_exports(tab, guest, guest)
  expect tab.is_checked("p.test is moving")
}

test "so can a fix, which Cancel keeps" {
  set_time_limit(120s)
  tab = open_with(old_pay, new_pay)
  try_suggestion(tab, "pay@", "Put pay@ back as it was")
  empty_exports(tab)
  tab.click("Start over")
  tab.click("Cancel")
  paste_exports(tab, old_pay, new_pay)
  tab.click("Follow the mail")
  expect counts_of(tab) == "0 0 0 0 3"
  empty_exports(tab)
  start_over(tab)
  expect not saved_in(tab).contains("x.test")
  paste_exports(tab, old_pay, new_pay)
  tab.click("Follow the mail")
  expect counts_of(tab) == "0 0 1 0 2"
}

test "so can an acceptance" {
  set_time_limit(120s)
  tab = open_with(old_pay, new_pay)
  tab.click("Accept pay@")
  empty_exports(tab)
  start_over(tab)
  paste_exports(tab, old_pay, new_pay)
  tab.click("Follow the mail")
  expect progress_of(tab) == "1 difference needs a decision."
}
