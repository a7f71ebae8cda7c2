// Opening files in the boxes.
import test_tabs { css, open_tab }
import ./page_steps {
  as_file, boxes, choose_file, counts_of, drop_on, field_of, new_readers_of, paste_over,
  texts_in_boxes,
}

with test_tabs

const refusal = "Nothing was read. Open one file at a time, or paste them one after another."

test "an export can be dropped as a file, if it's text" {
  tab = open_tab("/")
  tab.add_file("new.csv", "text/csv", "a@x.test,mailbox".bytes)
  tab.add_file("new.xlsx", "application/zip", [0x80, 0xc0, 0xff])
  drop_on(tab, "New host", ["new.csv"])
  drop_on(tab, "New host", ["new.xlsx"])
  expect tab.is_visible("That file isn't UTF-8 text.")
  expect tab.value("New host's export") == "a@x.test,mailbox"
}

test "a comment in a file ends at a carriage return" {
  tab = open_tab("/")
  tab.add_file(
    "new.csv",
    "text/csv",
    "a@x.test mailbox # Ann\rb@x.test forward spy@else.test".bytes,
  )
  drop_on(tab, "New host", ["new.csv"])
  expect tab.texts(css("[aria-label='New host'] .row-count")) == ["2 addresses"]
}

test "a file is read as the lines that its field shows, however they end" {
  set_time_limit(120s)
  (first, second) = (each("\n", "\r\n", "\r"), each("\n", "\r\n", "\r"))
  tab = open_tab("/")
  tab.add_file("new.csv", "text/csv", "a@x.test,mailbox{first}b@x.test,mailbox{second}oops".bytes)
  drop_on(tab, "New host", ["new.csv"])
  expect tab.texts(css(".problems li")) == ["Line 3: “oops” isn't a whole address."]
  expect tab.is_visible("2 addresses")
}

test "a file only replaces an export once she agrees" {
  tab = open_tab("/")
  tab.add_file("first.txt", "text/plain", "a@x.test mailbox".bytes)
  tab.add_file("second.txt", "text/plain", "b@x.test mailbox".bytes)
  choose_file(tab, "New host", "first.txt")
  expect tab.value("New host's export") == "a@x.test mailbox" and not tab.is_visible("Cancel")
  choose_file(tab, "New host", "second.txt")
  tab.click("Cancel")
  expect tab.value("New host's export") == "a@x.test mailbox"
  choose_file(tab, "New host", "second.txt")
  tab.click("Replace")
  expect tab.value("New host's export") == "b@x.test mailbox"
}

test "however a file arrives, it replaces nothing but a blank export unless she agrees" {
  set_time_limit(120s)
  (host, is_dropped) = (each("Old host", "New host"), each(false, true))
  typed = each("a@x.test mailbox", "# only a note", " \n")
  tab = open_tab("/")
  tab.type("{host}'s export", typed)
  tab.add_file("fresh.txt", "text/plain", "b@x.test mailbox".bytes)
  if is_dropped { drop_on(tab, host, ["fresh.txt"]) } else { choose_file(tab, host, "fresh.txt") }
  tab.press("escape")
  tab.reload()
  expect tab.value("{host}'s export") == if typed.is_blank() { "b@x.test mailbox" } else { typed }
}

test "two files that are dropped together are refused, and can be pasted one after the other" {
  set_time_limit(120s)
  users = as_file("ann@ mailbox / bo@ mailbox")
  groups = as_file("pay@ group ann@ spy@else.test")
  tab = open_tab("/")
  tab.add_file("users.csv", "text/csv", users.bytes)
  tab.add_file("groups.csv", "text/csv", groups.bytes)
  drop_on(tab, "New host", ["users.csv", "groups.csv"])
  expect tab.value("New host's export") == "" and tab.is_visible(refusal)
  paste_over(tab, "Old host", users + as_file("pay@ group ann@"))
  for part in [users, groups] { tab.paste("New host's export", part) }
  tab.click("Follow the mail")
  expect counts_of(tab) == "0 0 1 0 2" and new_readers_of(tab) == ["spy@else.test"]
}

test "whatever files arrive, a box reads all of them or says that it hasn't" {
  set_time_limit(120s)
  (box, typed) = (each(boxes), each("", "# her own"))
  tab = open_tab("/")
  tab.type(field_of(box), typed)
  tab.add_file("a.txt", "text/plain", "# first".bytes)
  tab.add_file("b.csv", "text/csv", "# second".bytes)
  tab.add_file("empty.txt", "text/plain", "".bytes)
  tab.add_file("picture.png", "image/png", [0x89, 0x50, 0xff])
  before = texts_in_boxes(tab)
  for names in ["a.txt b.csv", "picture.png a.txt", "b.csv empty.txt", "empty.txt b.csv a.txt"] {
    expect not tab.is_visible(refusal)
    drop_on(tab, box, names.words().list())
    expect texts_in_boxes(tab) == before and not tab.is_visible("Replace")
    expect tab.is_visible(refusal)
    tab.reload()
  }

  drop_on(tab, box, ["b.csv"])
  if not typed.is_empty() { tab.click("Replace") }
  expect tab.value(field_of(box)) == "# second" and not tab.is_visible(refusal)
}
