// What becomes of a fix when a fresh export is pasted.
import test_tabs { BrowserTab, css, open_tab }
import ./page_steps {
  copied_from, counts_of, instructions_in, lines_of, new_readers_of, open_with, paying,
  try_suggestion, type_new_export,
}

with test_tabs

fn open_with_pay_put_back() -> BrowserTab {
  tab = open_with(paying("ann@ bo@"), paying("ann@"))
  try_suggestion(tab, "pay@", "Put pay@ back as it was")
  tab
}

test "a finished fix doesn't hide a reader that a later export adds" {
  tab = open_with_pay_put_back()
  type_new_export(tab, paying("bo@ ann@"))
  type_new_export(tab, paying("bo@ ann@ spy@out.test"))
  expect new_readers_of(tab) == ["spy@out.test"] and counts_of(tab) == "0 0 1 0 2"
}

test "a fix that's set aside is listed apart, and can be tried again or taken back" {
  tab = open_with_pay_put_back()
  type_new_export(tab, paying("bo@ ann@"))
  tab.click("Changes")
  expect instructions_in(tab) == [] and tab.count(css(".set-aside")) == 0
  type_new_export(tab, paying("bo@ ann@ spy@out.test"))
  expect tab.texts(css(".headline .set-aside b")) == ["1 fix is set aside"]
  tab.click("See why")
  (asked, present) = ("group ann@x.test, bo@x.test", "group ann@x.test, bo@x.test, spy@out.test")
  expect instructions_in(tab) == [] and tab.texts(css("td.spelled")) == [asked, present]
  expect copied_from(tab).contains("""
    CHANGES TO MAKE ON THE NEW HOST (0)

    FIXES SET ASIDE, NOT TO BE MADE (1)
    - pay@x.test: asked for {asked}; the export now has {present}

    """)

  tab.click("Try again pay@x.test")
  expect instructions_in(tab) == ["Stop sending to spy@out.test."]
  tab.click("Findings")
  expect counts_of(tab) == "0 0 0 0 3" and tab.count(css(".set-aside")) == 0
  tab.click("Undo")
  tab.click("See why")
  tab.click("Take back pay@x.test")
  tab.click("Findings")
  expect tab.count(css(".set-aside")) == 0 and new_readers_of(tab) == ["spy@out.test"]
  tab.click("Undo")
  expect tab.is_visible("1 fix is set aside")
}

test "a fix stays set aside after a reload, and applies again to the earlier export" {
  tab = open_with_pay_put_back()
  type_new_export(tab, paying("ann@ spy@out.test"))
  for _ in 0..2 {
    expect tab.is_visible("1 fix is set aside") and counts_of(tab) == "0 0 1 0 2"
    expect lines_of(tab, "pay@", "before").has("bo@ mailbox, stops getting it")
    expect lines_of(tab, "pay@", "after").has("spy@out.test outside, starts getting it")
    tab.reload()
  }

  type_new_export(tab, "ANN@X.TEST MAILBOX / BO@X.TEST MAILBOX / PAY@X.TEST GROUP ANN@X.TEST")
  expect counts_of(tab) == "0 0 0 0 3" and tab.count(css(".set-aside")) == 0
  tab.click("Changes 1")
  expect instructions_in(tab) == ["Send to bo@x.test."]
}

test "a second fix for an address belongs to the pasted row, and not to the first fix's" {
  tab = open_with_pay_put_back()
  tab.click("3 Unchanged")
  tab.click("Fix pay@")
  tab.type("Kind", "deleted")
  tab.click("Try this row")
  expect counts_of(tab) == "1 0 0 0 2" and tab.count(css(".set-aside")) == 0
}

test "an export that's pasted in another tab sets a fix aside in this one" {
  tab = open_with_pay_put_back()
  type_new_export(open_tab("/"), "ann@ mailbox / bo@ mailbox")
  tab.click("See why")
  expect tab.texts(css("td.spelled")) == ["group ann@x.test, bo@x.test", "no row"]
}
