// Opening a file over an export.
import test_tabs { open_tab }
import ./page_steps { choose_file, drop_on }

with test_tabs

test "a file only replaces an export once she agrees" {
  tab = open_tab("/")
  tab.add_file("first.txt", "text/plain", "a@x.test mailbox".bytes)
  tab.add_file("second.txt", "text/plain", "b@x.test mailbox".bytes)
  choose_file(tab, "New host", "first.txt")
  expect tab.value("New host's export") == "a@x.test mailbox" and not tab.is_visible("Cancel")
  choose_file(tab, "New host", "second.txt")
  tab.click("Cancel")
  expect tab.value("New host's export") == "a@x.test mailbox"
  choose_file(tab, "New host", "second.txt")
  tab.click("Replace")
  expect tab.value("New host's export") == "b@x.test mailbox"
}

test "however a file arrives, it replaces nothing but a blank export unless she agrees" {
  set_time_limit(120s)
  (host, is_dropped) = (each("Old host", "New host"), each(false, true))
  typed = each("a@x.test mailbox", "# only a note", " \n")
  tab = open_tab("/")
  tab.type("{host}'s export", typed)
  tab.add_file("fresh.txt", "text/plain", "b@x.test mailbox".bytes)
  if is_dropped { drop_on(tab, host, ["fresh.txt"]) } else { choose_file(tab, host, "fresh.txt") }
  tab.press("escape")
  tab.reload()
  expect tab.value("{host}'s export") == if typed.is_blank() { "b@x.test mailbox" } else { typed }
}
