import test_tabs { css, open_tab }
import ./page_steps { drop_on, open_sample, try_suggestion }

with test_tabs

test "a pasted export is counted, and is still there after a reload" {
  tab = open_tab("/")
  tab.type("Old host's export", "a@x.test mailbox\nb@x.test alias a@x.test")
  tab.reload()
  expect tab.value("Old host's export") == "a@x.test mailbox\nb@x.test alias a@x.test"
  expect tab.value("New host's export") == ""
  expect tab.is_visible("2 addresses")
}

test "a line that can't be read is explained until it's mended" {
  tab = open_tab("/")
  tab.type("New host's export", "a@x.test mailbox\nb@x.test alias a")
  expect tab.texts(css(".problems li")) == ["Line 2: “a” isn't a whole address."]
  tab.type("New host's export", "oops\n".repeat(8))
  expect tab.texts(css(".problems li")).last() == "And 3 more."
  tab.type("New host's export", "a@x.test mailbox\n# b@x.test alias a")
  expect tab.count(css(".problems")) == 0
}

test "an export can be dropped as a file, if it's text" {
  tab = open_tab("/")
  tab.add_file("new.csv", "text/csv", "a@x.test,mailbox".bytes)
  tab.add_file("new.xlsx", "application/zip", [0x80, 0xc0, 0xff])
  drop_on(tab, "New host", ["new.csv"])
  drop_on(tab, "New host", ["new.xlsx"])
  expect tab.is_visible("That file isn't UTF-8 text.")
  expect tab.value("New host's export") == "a@x.test,mailbox"
}

test "a comment in a file ends at a carriage return" {
  tab = open_tab("/")
  tab.add_file(
    "new.csv",
    "text/csv",
    "a@x.test mailbox # Ann\rb@x.test forward spy@else.test".bytes,
  )
  drop_on(tab, "New host", ["new.csv"])
  expect tab.texts(css("[aria-label='New host'] .row-count")) == ["2 addresses"]
}

test "a file is read as the lines that its field shows, however they end" {
  set_time_limit(120s)
  (first, second) = (each("\n", "\r\n", "\r"), each("\n", "\r\n", "\r"))
  tab = open_tab("/")
  tab.add_file("new.csv", "text/csv", "a@x.test,mailbox{first}b@x.test,mailbox{second}oops".bytes)
  drop_on(tab, "New host", ["new.csv"])
  expect tab.texts(css(".problems li")) == ["Line 3: “oops” isn't a whole address."]
  expect tab.is_visible("2 addresses")
}

test "her own exports are only erased once she agrees" {
  button = each("Start over", "Open the made-up pair")
  tab = open_tab("/")
  tab.type("Old host's export", "a@x.test mailbox")
  tab.click(button)
  tab.click("Cancel")
  expect tab.value("Old host's export") == "a@x.test mailbox"
  tab.click(button)
  tab.click("Erase")
  expect tab.stored(:local, "exports") is some(saved) and not saved.contains("a@x.test")
}

test "erasing asks first even if only the new export is her own" {
  tab = if each(true, false) { open_sample() } else { open_tab("/") }
  tab.click("Exports")
  tab.type("New host's export", "a@x.test mailbox")
  tab.click("Open the made-up pair")
  tab.click("Cancel")
  expect tab.value("New host's export") == "a@x.test mailbox"
}

test "each screen fits a phone, and opens at its top" {
  tab = open_sample()
  tab.resize(360, 700)
  try_suggestion(tab, "hr@", "Put hr@ back as it was")
  for screen in ["Findings", "Changes 1", "Exports"] {
    tab.click(screen)
    expect not tab.overflows_horizontally(css("html"))
  }

  tab.click("Follow the mail")
  expect 0.0 < tab.bounding_box(css("h1")).y < 300.0
}
