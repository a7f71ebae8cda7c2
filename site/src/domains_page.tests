// Saying which domains are moving.
import test_tabs { BrowserTab, css }
import ./page_steps { counts_of, new_readers_of, open_with }

with test_tabs

const shared = "guest@gmail.test mailbox / ann@ mailbox / bo@ mailbox / pay@ group ann@ bo@"

fn open_with_spy() -> BrowserTab { open_with(shared, "{shared} spy@gmail.test") }

fn toggle(tab: BrowserTab, domain: Str) {
  tab.click("Exports")
  tab.click("{domain} is moving")
}

test "a new reader at a guest's domain is called out once that's unticked" {
  tab = open_with_spy()
  expect counts_of(tab) == "1 0 0 0 3"
  toggle(tab, "gmail.test")
  tab.click("Follow the mail")
  for _ in 0..2 {
    expect counts_of(tab) == "0 0 1 0 2" and new_readers_of(tab) == ["spy@gmail.test"]
    expect tab.texts(css(".new-readers li .kicker")) == ["Outside"]
    tab.reload()
  }
}
