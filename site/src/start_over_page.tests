// Start over, once the exports have been emptied by hand.
import test_tabs { BrowserTab, open_blank_tab, open_tab }
import ./page_steps {
  as_file, counts_of, open_with, paste_exports, paste_over, paying, progress_of, saved_in,
  start_over, texts_in_boxes, try_suggestion,
}

with test_tabs

fn empty_exports(tab: BrowserTab) {
  tab.click("Exports")
  for field in ["Old host's export", "New host's export"] {
    tab.press_in(field, "ctrl+a")
    tab.press("backspace")
  }
}

test "a tick can be erased once both exports are empty" {
  set_time_limit(120s)
  guest = "ann@ mailbox / g@p.test mailbox"
  tab = open_tab("/")
  expect tab.is_disabled("Start over")
  paste_exports(tab, guest, guest)
  tab.click("p.test is moving")
  empty_exports(tab)
  expect tab.is_enabled("Start over")
  tab.reload()
  start_over(tab)
  expect tab.is_disabled("Start over")
  paste_exports(tab, guest, guest)
  expect tab.is_checked("p.test is moving")
}

test "so can a fix, which Cancel keeps" {
  set_time_limit(120s)
  tab = open_with(paying("ann@ bo@"), paying("ann@"))
  try_suggestion(tab, "pay@", "Put pay@ back as it was")
  empty_exports(tab)
  tab.click("Start over")
  tab.click("Cancel")
  paste_exports(tab, paying("ann@ bo@"), paying("ann@"))
  tab.click("Follow the mail")
  expect counts_of(tab) == "0 0 0 0 3"
  empty_exports(tab)
  start_over(tab)
  expect not saved_in(tab).contains("x.test")
  paste_exports(tab, paying("ann@ bo@"), paying("ann@"))
  tab.click("Follow the mail")
  expect counts_of(tab) == "0 0 1 0 2"
}

test "so can an acceptance" {
  set_time_limit(120s)
  tab = open_with(paying("ann@ bo@"), paying("ann@"))
  tab.click("Accept pay@")
  empty_exports(tab)
  start_over(tab)
  paste_exports(tab, paying("ann@ bo@"), paying("ann@"))
  tab.click("Follow the mail")
  expect progress_of(tab) == "1 difference needs a decision."
}

// What the page saves under each key, once she has used all that it offers.
fn saved_by_an_evening() -> List<(Text, Text)> {
  guest = "g@p.x.test mailbox"
  tab = open_with("{paying("ann@ bo@")} / {guest}", "{paying("ann@")} / {guest} / cy@ mailbox")
  try_suggestion(tab, "pay@", "Put pay@ back as it was")
  tab.click("Accept cy@")
  tab.click("Exports")
  tab.click("p.x.test is moving")
  paste_over(tab, "Renames", as_file("ann@ eve@"))
  tab.stored_keys(:local).filter_map(key => (key, try tab.stored(:local, key)))
}

// Another version of the page may have saved something that this one can't read, or not all of.
type Form = as_saved | unreadable | with_unknown_field | unread_copy | replaced_copy

test "whatever is saved, even by itself, Start over asks and then erases all of it" {
  set_time_limit(120s)
  form = each(Form.all)
  saved = saved_by_an_evening()
  expect saved.size >= 4
  for (key, text) in saved {
    tab = open_blank_tab(browser: key)
    match form {
      :as_saved => tab.store(:local, key, text)
      :unreadable => tab.store(:local, key, "[{text}]")
      :with_unknown_field => tab.store(:local, key, `{"later": "x.test", ` + text[1..])
      :unread_copy => tab.store(:local, "{key}.unread", text)
      :replaced_copy => tab.store(:local, "{key}.replaced", text)
    }

    tab.visit("/")
    tab.click("Start over")
    expect saved_in(tab).contains("x.test")
    tab.click("Erase")
    expect not saved_in(tab).contains("x.test") and tab.is_disabled("Start over")
    tab.close()
  }
}

test "Start over leaves nothing to undo, even when the browser can't save" {
  set_time_limit(120s)
  tab = open_tab("/")
  tab.set_storage_full(true)
  for _ in 0..2 {
    paste_exports(tab, paying("ann@ bo@"), paying("ann@"))
    paste_over(tab, "New host", as_file(paying("ann@ bo@")))
    start_over(tab)
    tab.press("ctrl+z")
    expect texts_in_boxes(tab) == ["", "", ""] and tab.is_disabled("Start over")
  }
}
