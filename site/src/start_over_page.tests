// Erasing her work, by Start over or by opening the made-up pair.
import test_tabs { BrowserTab, open_blank_tab, open_tab }
import ./page_steps {
  as_file, counts_of, drawn_in, new_office, old_office, open_pasted, open_renamed, open_sample,
  open_with, paste_exports, paste_over, paying, progress_of, save_renames, saved_in, search_box,
  start_over, texts_in_boxes, toggle_domain, try_suggestion,
}

with test_tabs

test "her own exports are only erased once she agrees" {
  button = each("Start over", "Open the made-up pair")
  tab = open_tab("/")
  tab.type("Old host's export", "a@x.test mailbox")
  tab.click(button)
  tab.click("Cancel")
  expect tab.value("Old host's export") == "a@x.test mailbox"
  tab.click(button)
  tab.click("Erase")
  expect tab.stored(:local, "exports") is some(saved) and not saved.contains("a@x.test")
}

test "erasing asks first even if only the new export is her own" {
  tab = if each(true, false) { open_sample() } else { open_tab("/") }
  tab.click("Exports")
  tab.type("New host's export", "a@x.test mailbox")
  tab.click("Open the made-up pair")
  tab.click("Cancel")
  expect tab.value("New host's export") == "a@x.test mailbox"
}

test "starting over asks first, and then forgets the decisions" {
  tab = open_sample()
  tab.click("Accept hr@")
  start_over(tab)
  tab.click("Open the made-up pair")
  expect tab.is_visible("12 differences need a decision.") and tab.is_disabled("Undo")
}

test "a tick is her own work, which is only erased once she agrees" {
  tab = open_sample()
  toggle_domain(tab, "marlowe.example")
  tab.click("Start over")
  tab.click("Cancel")
  expect not tab.is_checked("marlowe.example is moving")
  start_over(tab)
  tab.type("Old host's export", "a@marlowe.example mailbox")
  expect tab.is_checked("marlowe.example is moving")
}

test "starting over asks before it erases the renames, even with both exports blank" {
  set_time_limit(120s)
  tab = open_renamed("", "")
  tab.click("Start over")
  tab.click("Cancel")
  tab.reload()
  expect tab.value("Renames") == "ann@x.test ann.lee@x.test"
  start_over(tab)
  expect tab.value("Renames") == ""
  tab.reload()
  expect tab.value("Renames") == "" and tab.is_disabled("Start over")
}

test "renames are her own work, even beside the made-up pair" {
  set_time_limit(120s)
  tab = open_sample()
  save_renames(tab, "june@marlowe.example nadia@marlowe.example")
  for control in ["Exports", "Open the made-up pair", "Erase"] { tab.click(control) }
  expect counts_of(tab) == "3 2 5 2 11"
}

fn empty_exports(tab: BrowserTab) {
  tab.click("Exports")
  for field in ["Old host's export", "New host's export"] {
    tab.press_in(field, "ctrl+a")
    tab.press("backspace")
  }
}

test "a tick can be erased once both exports are empty" {
  set_time_limit(120s)
  guest = "ann@ mailbox / g@p.test mailbox"
  tab = open_tab("/")
  expect tab.is_disabled("Start over")
  paste_exports(tab, guest, guest)
  tab.click("p.test is moving")
  empty_exports(tab)
  expect tab.is_enabled("Start over")
  tab.reload()
  start_over(tab)
  expect tab.is_disabled("Start over")
  paste_exports(tab, guest, guest)
  expect tab.is_checked("p.test is moving")
}

test "so can a fix, which Cancel keeps" {
  set_time_limit(120s)
  tab = open_with(paying("ann@ bo@"), paying("ann@"))
  try_suggestion(tab, "pay@", "Put pay@ back as it was")
  empty_exports(tab)
  tab.click("Start over")
  tab.click("Cancel")
  paste_exports(tab, paying("ann@ bo@"), paying("ann@"))
  tab.click("Follow the mail")
  expect counts_of(tab) == "0 0 0 0 3"
  empty_exports(tab)
  start_over(tab)
  expect not saved_in(tab).contains("x.test")
  paste_exports(tab, paying("ann@ bo@"), paying("ann@"))
  tab.click("Follow the mail")
  expect counts_of(tab) == "0 0 1 0 2"
}

test "so can an acceptance" {
  set_time_limit(120s)
  tab = open_with(paying("ann@ bo@"), paying("ann@"))
  tab.click("Accept pay@")
  empty_exports(tab)
  start_over(tab)
  paste_exports(tab, paying("ann@ bo@"), paying("ann@"))
  tab.click("Follow the mail")
  expect progress_of(tab) == "1 difference needs a decision."
}

// What the page saves under each key, once she has used all that it offers.
fn saved_by_an_evening() -> List<(Text, Text)> {
  guest = "g@p.x.test mailbox"
  tab = open_with("{paying("ann@ bo@")} / {guest}", "{paying("ann@")} / {guest} / cy@ mailbox")
  try_suggestion(tab, "pay@", "Put pay@ back as it was")
  tab.click("Accept cy@")
  tab.click("Exports")
  tab.click("p.x.test is moving")
  paste_over(tab, "Renames", as_file("ann@ eve@"))
  tab.stored_keys(:local).filter_map(key => (key, try tab.stored(:local, key)))
}

// Another version of the page may have saved something that this one can't read, or not all of.
type Form = as_saved | unreadable | with_unknown_field | unread_copy | replaced_copy

test "whatever is saved, even by itself, Start over asks and then erases all of it" {
  set_time_limit(120s)
  form = each(Form.all)
  saved = saved_by_an_evening()
  expect saved.size >= 4
  for (key, text) in saved {
    tab = open_blank_tab(browser: key)
    match form {
      :as_saved => tab.store(:local, key, text)
      :unreadable => tab.store(:local, key, "[{text}]")
      :with_unknown_field => tab.store(:local, key, `{"later": "x.test", ` + text[1..])
      :unread_copy => tab.store(:local, "{key}.unread", text)
      :replaced_copy => tab.store(:local, "{key}.replaced", text)
    }

    tab.visit("/")
    tab.click("Start over")
    expect saved_in(tab).contains("x.test")
    tab.click("Erase")
    expect not saved_in(tab).contains("x.test") and tab.is_disabled("Start over")
    tab.close()
  }
}

test "undo brings back an export that she pasted over, but nothing after Start over" {
  set_time_limit(120s)
  (before, after) = (paying("ann@ bo@"), paying("ann@"))
  tab = open_pasted(before, after)
  paste_over(tab, "New host", as_file(paying("bo@")))
  tab.press("ctrl+z")
  expect texts_in_boxes(tab) == [as_file(before), as_file(after), ""]
  paste_over(tab, "New host", as_file(paying("bo@")))
  start_over(tab)
  tab.press("ctrl+z")
  expect texts_in_boxes(tab) == ["", "", ""] and not saved_in(tab).contains("x.test")
  tab.reload()
  expect texts_in_boxes(tab) == ["", "", ""]
}

test "undo doesn't bring back an export that she had emptied before Start over" {
  set_time_limit(120s)
  (tab, other) = (open_pasted(paying("ann@ bo@"), paying("ann@")), open_tab("/"))
  tab.press_in("New host's export", "ctrl+a")
  tab.press("backspace")
  start_over(each(tab, other))
  tab.press_in("New host's export", "ctrl+z")
  expect texts_in_boxes(tab) == ["", "", ""] and not saved_in(tab).contains("x.test")
}

test "Start over in another tab leaves nothing to redo" {
  set_time_limit(120s)
  tab = open_sample()
  tab.click("Accept hr@")
  tab.click("Undo")
  expect tab.is_enabled("Redo")
  other = open_tab("/")
  other.click("Start over")
  other.click("Open the made-up pair")
  tab.click("Findings")
  expect tab.is_disabled("Redo")
}

test "Start over leaves nothing to undo, even when the browser can't save" {
  set_time_limit(120s)
  tab = open_tab("/")
  tab.set_storage_full(true)
  for _ in 0..2 {
    paste_exports(tab, paying("ann@ bo@"), paying("ann@"))
    paste_over(tab, "New host", as_file(paying("ann@ bo@")))
    start_over(tab)
    tab.press("ctrl+z")
    expect texts_in_boxes(tab) == ["", "", ""] and tab.is_disabled("Start over")
  }
}

test "Start over forgets her search and her renames, and leaves what isn't the page's" {
  set_time_limit(120s)
  tab = open_renamed(old_office, new_office)
  tab.type(search_box, "pay")
  tab.store(:local, "other", "kept")
  start_over(tab)
  expect tab.is_disabled("Start over") and tab.stored(:local, "other") == "kept"
  paste_exports(tab, old_office, new_office)
  tab.click("Follow the mail")
  expect tab.value(search_box) == "" and tab.is_visible("4 differences")
  expect drawn_in(tab) == "ann@ pay@ hr@ ann.lee@"
}

test "once the browser can't save, Start over erases both what it saved and what it couldn't" {
  set_time_limit(120s)
  is_full_at_first = each(false, true)
  tab = open_tab("/")
  tab.set_storage_full(is_full_at_first)
  paste_exports(tab, "{old_office} / g@p.test mailbox", new_office)
  paste_over(tab, "Renames", as_file("ann@ ann.lee@"))
  for control in ["p.test is moving", "Follow the mail", "Accept pay@"] { tab.click(control) }
  tab.set_storage_full(true)
  start_over(tab)
  expect texts_in_boxes(tab) == ["", "", ""] and tab.is_disabled("Start over")
  expect not saved_in(tab).contains(".test")
}
