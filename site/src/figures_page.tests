import test_tabs { css, open_tab }
import ./page_steps { lines_of, open_sample }

with test_tabs

test "each figure runs from the address to its old and new readers" {
  tab = open_sample()
  expect lines_of(tab, "invoices@", "before")
    == ["accounts@ alias margit@ forward priya@ mailbox, stops getting it"]
  expect lines_of(tab, "invoices@", "after") == ["accounts@ alias margit@ deleted account, bounces"]
  expect lines_of(tab, "support@", "after") == ["help@ alias back to support@ loops"]
  expect lines_of(tab, "felix@", "before") == ["felix@ deleted account, bounces"]
  expect lines_of(tab, "hr@", "after")
    == ["*@ catch-all reception@ forward june@ mailbox, starts getting it"]
  expect lines_of(tab, "press@", "before")
    == ["media@ alias 3 more hops nadia@ mailbox", "wen@ mailbox, stops getting it"]
  expect tab.texts(css("[aria-label='invoices@'] .note"))
    == ["Its own row matches, but margit@ is now a deleted account."]
  expect tab.texts(css("[aria-label='help@'] header p")) == ["Looping group → alias"]
}

test "a branch is drawn from the line that it leaves" {
  tab = open_sample()
  expect tab.attribute(css("[aria-label='press@'] .before li:last-child path"), "d")
    == "M81 -20C87 -20 87 20 93 20H100"
  expect tab.attribute(css("[aria-label='sales@'] .after li:last-child path"), "d")
    == "M0 -60C6 -60 6 20 12 20H100"
}

test "the first screen shows an example" {
  tab = open_tab("/")
  expect lines_of(tab, "invoices@", "after") == ["accounts@ alias margit@ deleted account, bounces"]
}
