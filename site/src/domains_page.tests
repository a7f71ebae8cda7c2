// Saying which domains are moving.
import test_tabs { BrowserTab, css, open_tab }
import ./page_steps {
  copied_from, counts_of, instructions_in, lines_of, new_readers_of, open_saved, open_with, paying,
  toggle_domain, try_suggestion, type_new_export,
}
import ./rules/busy_hosts
import ./rules/export

with test_tabs

const shared = "guest@gmail.test mailbox / {paying("ann@ bo@")}"

fn open_with_spy() -> BrowserTab { open_with(shared, "{shared} spy@gmail.test") }

test "a new reader at a guest's domain is called out once that's unticked" {
  tab = open_with_spy()
  expect counts_of(tab) == "1 0 0 0 3"
  toggle_domain(tab, "gmail.test")
  tab.click("Follow the mail")
  for _ in 0..2 {
    expect counts_of(tab) == "0 0 1 0 2" and new_readers_of(tab) == ["spy@gmail.test"]
    expect tab.texts(css(".new-readers li .kicker")) == ["Outside"]
    tab.reload()
  }
}

fn without_lines_for(text: Str, domain: Str) -> Text {
  text.lines().filter(line => not line.cut(' ').0.ends_with("@{domain}")).join("\n")
}

fn findings_in(tab: BrowserTab) -> List<Text> {
  tab.texts(css("h1, .count, .new-readers, .figure"))
}

test "unticking a domain gives the findings that deleting its lines would, and deletes none" {
  set_time_limit(120s)
  (hosts, domain) = (busy_hosts.from_seed(each(1, 2)), each("x.test", "shop.x.test", "y.test"))
  (old_text, new_text) = (export.write(hosts.before.rows), export.write(hosts.after.rows))
  by_hand = open_saved(without_lines_for(old_text, domain), without_lines_for(new_text, domain))
  expected = findings_in(by_hand)
  by_hand.close()

  tab = open_saved(old_text, new_text)
  expect findings_in(tab) != expected
  toggle_domain(tab, domain)
  expect tab.value("Old host's export") == old_text and tab.value("New host's export") == new_text
  tab.click("Follow the mail")
  expect findings_in(tab) == expected
}

test "each domain in either export is listed with its addresses, and begins ticked" {
  tab = open_with(
    "{shared} / a@old.test deleted",
    "{shared} spy@out.test / *@new.test catch-all bo@",
  )
  tab.click("Exports")
  expect tab.texts(css(".domains tbody tr"))
    == ["x.test 3", "gmail.test 1", "old.test 1", "new.test 1"]
  expect tab.count(css(".domains input:checked")) == 4
}

test "a dropped forward to an unticked domain loses its reader" {
  tab = open_with("{shared} / inv@ forward books@gmail.test", shared)
  toggle_domain(tab, "gmail.test")
  tab.click("Follow the mail")
  expect counts_of(tab) == "1 0 0 0 3"
  expect lines_of(tab, "inv@", "before") == ["books@gmail.test outside, stops getting it"]
}

test "with no domain ticked, nothing is compared, and the page says why" {
  tab = open_with_spy()
  for domain in ["gmail.test", "x.test"] { toggle_domain(tab, domain) }
  tab.reload()
  expect tab.is_visible("Nothing is compared, because no domain is ticked as moving.")
  for button in ["Follow the mail", "Findings", "Changes"] { expect tab.is_disabled(button) }
  toggle_domain(tab, "x.test")
  expect tab.is_enabled("Follow the mail") and tab.count(css(".go .danger")) == 0
}

test "an export that the ticks leave with no rows isn't compared" {
  (before, after, side) =
    each(("a@y.test mailbox", shared, "old"), (shared, "a@y.test mailbox", "new"))
  tab = open_with(before, after)
  toggle_domain(tab, "y.test")
  expect tab.is_disabled("Follow the mail")
  expect tab.has_text(css(".go"), "the {side} export has no address at a ticked domain")
}

test "an unticked domain's fixes are left out until it's ticked again" {
  (now, changes, set_aside) = each(("guest@gmail.test deleted", "Changes 1", 0), ("", "Changes", 1))
  tab = open_with(
    "ann@ mailbox / guest@gmail.test mailbox",
    "ann@ mailbox / guest@gmail.test deleted",
  )
  try_suggestion(tab, "guest@gmail.test", "Put guest@gmail.test back as it was")
  toggle_domain(tab, "gmail.test")
  type_new_export(tab, "ann@ mailbox / {now}")
  tab.click("Changes")
  expect instructions_in(tab) == [] and tab.count(css(".set-aside")) == 0
  toggle_domain(tab, "gmail.test")
  tab.click(changes)
  expect tab.count(css(".set-aside")) == set_aside
}

test "the download keeps an unticked domain's rows as they were pasted" {
  tab = open_with(shared, "{shared} spy@gmail.test / cy@ alias bo@")
  toggle_domain(tab, "gmail.test")
  tab.click("Follow the mail")
  try_suggestion(tab, "pay@", "Put pay@ back as it was")
  try_suggestion(tab, "cy@", "Remove cy@")
  tab.click("Changes 2")
  tab.click("Download the fixed list")
  expect tab.downloads()[0].text() == """
    guest@gmail.test mailbox
    ann@x.test mailbox
    bo@x.test mailbox
    pay@x.test group ann@x.test, bo@x.test

    """
}

test "two tabs share their ticks" {
  (first, second) = (open_with_spy(), open_tab("/"))
  toggle_domain(first, "gmail.test")
  expect counts_of(second) == "0 0 1 0 2"
  toggle_domain(second, "x.test")
  expect not first.is_checked("x.test is moving") and not first.is_checked("gmail.test is moving")
}

fn expect_scope(tab: BrowserTab, note: Str) {
  tab.click("Findings")
  expect tab.texts(css(".scope")) == [note]
  expect copied_from(tab).lines()[2] == note
}

test "the findings and the copied text name the domains that are moving, and those left out" {
  tab = open_with_spy()
  expect_scope(
    tab,
    "In the exports, 3 addresses at x.test and 1 address at gmail.test are taken to be moving.",
  )
  toggle_domain(tab, "gmail.test")
  expect_scope(
    tab,
    "In the exports, 3 addresses at x.test are taken to be moving. 1 address at gmail.test is left out.",
  )
}
