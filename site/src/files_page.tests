// Opening a file over an export.
import test_tabs { BrowserTab, css, open_tab }

with test_tabs

fn choose_file(tab: BrowserTab, host: Str, name: Str) {
  tab.type(css("[aria-label='{host}'] input[type=file]"), name)
}

test "a file only replaces an export once she agrees" {
  tab = open_tab("/")
  tab.add_file("first.txt", "text/plain", "a@x.test mailbox".bytes)
  tab.add_file("second.txt", "text/plain", "b@x.test mailbox".bytes)
  choose_file(tab, "New host", "first.txt")
  expect tab.value("New host's export") == "a@x.test mailbox" and not tab.is_visible("Cancel")
  choose_file(tab, "New host", "second.txt")
  tab.click("Cancel")
  expect tab.value("New host's export") == "a@x.test mailbox"
  choose_file(tab, "New host", "second.txt")
  tab.click("Replace")
  expect tab.value("New host's export") == "b@x.test mailbox"
}
