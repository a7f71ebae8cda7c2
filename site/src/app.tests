import test_tabs { css, open_tab }
import ./page_steps { open_sample, try_suggestion }

with test_tabs

test "a pasted export is counted, and is still there after a reload" {
  tab = open_tab("/")
  tab.type("Old host's export", "a@x.test mailbox\nb@x.test alias a@x.test")
  tab.reload()
  expect tab.value("Old host's export") == "a@x.test mailbox\nb@x.test alias a@x.test"
  expect tab.value("New host's export") == ""
  expect tab.is_visible("2 addresses")
}

test "a line that can't be read is explained until it's mended" {
  tab = open_tab("/")
  tab.type("New host's export", "a@x.test mailbox\nb@x.test alias a")
  expect tab.texts(css(".problems li")) == ["Line 2: “a” isn't a whole address."]
  tab.type("New host's export", "oops\n".repeat(8))
  expect tab.texts(css(".problems li")).last() == "And 3 more."
  tab.type("New host's export", "a@x.test mailbox\n# b@x.test alias a")
  expect tab.count(css(".problems")) == 0
}

test "each screen fits a phone, and opens at its top" {
  tab = open_sample()
  tab.resize(360, 700)
  try_suggestion(tab, "hr@", "Put hr@ back as it was")
  for screen in ["Findings", "Changes 1", "Exports"] {
    tab.click(screen)
    expect not tab.overflows_horizontally(css("html"))
  }

  tab.click("Follow the mail")
  expect 0.0 < tab.bounding_box(css("h1")).y < 300.0
}
