// Typing addresses into "Sends mail on to".
import test_tabs { BrowserTab, css }
import ./page_steps { instructions_in, open_with }
import ./rules/shorthand { spell_out }

with test_tabs

const field = "Sends mail on to"

// On the old host, pay@ goes to ann@ and bo@.
fn open_pay(mailboxes: Str, new_members: Str) -> BrowserTab {
  rows = mailboxes.words().list().map(address => "{address} mailbox / ").join("")
  tab = open_with("{rows}pay@ group ann@ bo@", "{rows}pay@ group {new_members}")
  tab.click("Fix pay@")
  tab
}

fn enter(tab: BrowserTab, typed: Str) {
  tab.type(field, typed)
  tab.press("enter")
}

fn chips_in(tab: BrowserTab) -> List<Text> {
  tab.texts(css(".chip")).map(chip => Text(chip.trim_suffix(" ×")))
}

fn expect_change(tab: BrowserTab, instruction: Str) {
  tab.click("Try this row")
  tab.click("Changes 1")
  expect instructions_in(tab) == [instruction]
}

test "Enter adds the address that she typed, however many others contain it" {
  others = each("joann@", "cann@ dann@ eann@ fann@ gann@ hann@ joann@")
  tab = open_pay("{others} ann@ bo@", "bo@")
  enter(tab, each("ann@x.test", "ann@", "Ann@X.test"))
  expect tab.texts(css(".draft-check")) == ["Mends pay@."]
  expect_change(tab, "Send to ann@x.test.")
}

test "Enter adds an address that isn't listed, though a listed one contains it" {
  tab = open_pay("joann@ ann@ bo@ jozoe@", "bo@")
  enter(tab, "zoe@x.test")
  expect tab.texts(css(".draft-check")) == ["Mends no address by itself. Leaves pay@ bouncing."]
  expect_change(tab, "Send to zoe@x.test.")
}

test "Enter adds nobody if the address is already there" {
  tab = open_pay("joann@ ann@ bo@ jozoe@", "ann@")
  enter(tab, each("ann@x.test", "ann@", "Ann@X.test"))
  expect chips_in(tab) == ["ann@x.test"] and tab.value(field) == ""
  expect tab.is_disabled("Try this row")
}

test "Enter on part of a name adds the first address that has it" {
  tab = open_pay("joann@ ann@ bo@", "bo@")
  enter(tab, each("joa", "ann"))
  expect_change(tab, "Send to joann@x.test.")
}

test "she can still choose another address that contains what she typed" {
  tab = open_pay("cann@ joann@ ann@ bo@", each("bo@", "ann@"))
  tab.type(field, each("ann", "ann@", "ann@x.test"))
  if each(true, false) {
    tab.click(css("[role=option]", text: "joann@x.test"))
  } else {
    for _ in 0..3 {
      if tab.texts(css("[role=option][aria-selected=true]")) != ["joann@x.test"] {
        tab.press("down")
      }
    }

    tab.press("enter")
  }

  expect_change(tab, "Send to joann@x.test.")
}

test "Enter and Tab add the address that she typed and no other, whoever is listed or there" {
  set_time_limit(120s)

  // Each name is part of the next.
  mailboxes = each("a@ cba@ dcba@", "cba@ ba@ a@")
  members = spell_out(each("bo@", "bo@ ba@", "bo@ cba@ a@"))
  present = members.words().list().map(word => Text(word))
  (typed, meant) = each(
    ("ba@", "ba@x.test"),
    ("ba@x.test", "ba@x.test"),
    (" BA@X.test ", "ba@x.test"),
    ("ba@x.test.example", "ba@x.test.example"),
    ("ba@x.te", "ba@x.te"),
  )
  var chips = List<List<Text>>()
  tab = open_pay("{mailboxes} ann@ bo@", members)
  for key in ["tab", "enter"] {
    tab.click("Close")
    tab.click("Fix pay@")
    tab.type(field, typed)
    tab.press(key)
    chips.push(chips_in(tab))
  }

  expect chips[0] == chips[1]
  if present.has(meant) {
    expect chips[1] == present.sorted() and tab.is_disabled("Try this row")
  } else {
    tab.click("Try this row")
    tab.click("Fix pay@")
    expect chips_in(tab) == (present + [Text(meant)]).sorted()
  }
}
