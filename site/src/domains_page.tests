// Saying which domains are moving.
import test_tabs { BrowserTab, css }
import ./page_steps { counts_of, new_readers_of, open_saved, open_with }
import ./rules/busy_hosts
import ./rules/export

with test_tabs

const shared = "guest@gmail.test mailbox / ann@ mailbox / bo@ mailbox / pay@ group ann@ bo@"

fn open_with_spy() -> BrowserTab { open_with(shared, "{shared} spy@gmail.test") }

fn toggle(tab: BrowserTab, domain: Str) {
  tab.click("Exports")
  tab.click("{domain} is moving")
}

test "a new reader at a guest's domain is called out once that's unticked" {
  tab = open_with_spy()
  expect counts_of(tab) == "1 0 0 0 3"
  toggle(tab, "gmail.test")
  tab.click("Follow the mail")
  for _ in 0..2 {
    expect counts_of(tab) == "0 0 1 0 2" and new_readers_of(tab) == ["spy@gmail.test"]
    expect tab.texts(css(".new-readers li .kicker")) == ["Outside"]
    tab.reload()
  }
}

fn without_lines_for(text: Str, domain: Str) -> Text {
  text.lines().filter(line => not line.cut(' ').0.ends_with("@{domain}")).join("\n")
}

fn findings_in(tab: BrowserTab) -> List<Text> {
  tab.texts(css("h1, .count, .new-readers, .figure"))
}

test "unticking a domain gives the findings that deleting its lines would, and deletes none" {
  set_time_limit(120s)
  (hosts, domain) = (busy_hosts.from_seed(each(1, 2)), each("x.test", "shop.x.test", "y.test"))
  (old_text, new_text) = (export.write(hosts.before.rows), export.write(hosts.after.rows))
  by_hand = open_saved(without_lines_for(old_text, domain), without_lines_for(new_text, domain))
  expected = findings_in(by_hand)
  by_hand.close()

  tab = open_saved(old_text, new_text)
  expect findings_in(tab) != expected
  toggle(tab, domain)
  expect tab.value("Old host's export") == old_text and tab.value("New host's export") == new_text
  tab.click("Follow the mail")
  expect findings_in(tab) == expected
}
