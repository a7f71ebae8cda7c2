import test_tabs { css }
import ./page_steps {
  copied_from, counts_of, headline_of, instructions_in, new_office, old_office, open_renamed,
  open_sample, open_with, paying, try_suggestion, type_new_export,
}

with test_tabs

test "what's copied has the changes, what's open, what's accepted and the new readers" {
  tab = open_with(
    "p@ mailbox / a@ alias p@ / b@ alias p@ / c@ mailbox / d@ alias p@",
    "p@ mailbox / a@ forward spy@else.test / b@ deleted / d@ alias d@ / *@ catch-all me@home.test",
  )
  try_suggestion(tab, "a@", "Put a@ back as it was")
  tab.click("Accept any unlisted address")
  expect copied_from(tab, changes: 1) == """
    With the changes below, 1 address would bounce, 1 would loop and 1 would reach different people.
    Of 6 addresses in all, 2 are unchanged and 1 is new.

    CHANGES TO MAKE ON THE NEW HOST (1)
    - [ ] a@x.test: Change from forward to alias. Send to p@x.test. Stop sending to spy@else.test.

    STILL TO DECIDE (3)
    - b@x.test: bouncing; bounces at b@x.test; stops reaching p@x.test
    - d@x.test: looping; loops through d@x.test; stops reaching p@x.test
    - c@x.test: rerouted; starts reaching me@home.test; stops reaching c@x.test

    ACCEPTED AS INTENDED (1)
    - *@x.test: new; starts reaching me@home.test

    WOULD START RECEIVING MAIL (1)
    - me@home.test (outside): mail for c@x.test (by catch-all), *@x.test (by catch-all)

    """
}

test "each fix is listed, and can be taken back" {
  tab = open_sample()
  try_suggestion(tab, "hr@", "Put hr@ back as it was")
  try_suggestion(tab, "felix@", "Remove the catch-all")
  tab.click("Changes 2")
  expect headline_of(tab) == "2 changes to make on the new host"
  expect instructions_in(tab)
    == ["Create this alias. Send to nadia@marlowe.example.", "Remove its row."]
  tab.click("Take back hr@marlowe.example")
  tab.click("Take back *@marlowe.example")
  expect headline_of(tab) == "No changes to make on the new host yet"
  tab.click("Findings")
  expect counts_of(tab) == "3 2 5 2 11"
}

test "taking back one of many fixes leaves all the others listed" {
  people = ["ann@", "joann@", "bo@", "cy@", "di@", "ed@", "flo@"]
  tab = open_with(people.map(name => "{name} mailbox").join(" / "), "p@ mailbox")
  for name in people { try_suggestion(tab, name, "Put {name} back as it was") }
  tab.click("Changes 7")
  tab.click("Take back ann@x.test")
  expect tab.texts(css("tbody td:first-child")) == people[1..].map(name => "{name}x.test")
}

test "a change drops off the list once a fresh export has it" {
  tab = open_sample()
  try_suggestion(tab, "invoices@", "Put margit@ back as it was")
  tab.click("Changes 1")
  tab.click("Download the fixed list")
  tab.click("Findings")
  try_suggestion(tab, "hr@", "Put hr@ back as it was")
  tab.click("Exports")
  tab.type("New host's export", "")
  tab.paste("New host's export", tab.downloads()[0].text())
  expect tab.has_text(css(".go"), "The findings will include your 1 fix.")
  tab.click("Follow the mail")
  expect counts_of(tab) == "0 2 4 2 15"
  tab.click("Changes 1")
  expect instructions_in(tab) == ["Create this alias. Send to nadia@marlowe.example."]
}

test "a change that had dropped off is only listed again for the row that it was tried on" {
  rows = "p@x.test mailbox\ns@x.test group p@x.test"
  tab = open_with(rows, "p@ mailbox")
  try_suggestion(tab, "s@", "Put s@ back as it was")
  tab.click("Exports")
  tab.type("New host's export", rows)
  expect tab.is_visible("Changes")
  tab.type("New host's export", "{rows} spy@else.test")
  tab.click("Changes")
  expect headline_of(tab) == "No changes to make on the new host yet"
  tab.click("Exports")
  tab.type("New host's export", "p@x.test mailbox")
  tab.click("Changes 1")
  expect instructions_in(tab) == ["Create this group. Send to p@x.test."]
}

test "a mailbox is created before a group sends to it, on the page and in what leaves it" {
  rows = paying("ann@")
  tab = open_with("{rows} zoe@ / zoe@ mailbox", rows)
  for name in ["pay@", "zoe@"] { try_suggestion(tab, name, "Put {name} back as it was") }
  tab.click("Changes 2")
  expect instructions_in(tab) == ["Create this mailbox.", "Send to zoe@x.test."]
  expect copied_from(tab, changes: 2).contains("zoe@x.test: Create this mailbox.\n- [ ] pay@")
  tab.click("Download the fixed list")
  expect tab.downloads()[0].text().lines().map(line => line.cut('@').0)
    == ["ann", "bo", "zoe", "pay"]

  type_new_export(tab, "{rows} / zoe@ deleted")
  expect tab.is_visible("1 fix is set aside") and counts_of(tab) == "2 0 0 0 2"
}

test "the copied text has all nine sections, in order" {
  tab = open_renamed(old_office, new_office, "ann@ ann.lee@ / pay@ hr@")
  for name in ["hr@", "pay@"] { try_suggestion(tab, name, "Put {name} back as it was") }
  type_new_export(tab, "{new_office} / pay@ group bo@ / it@ alias bo@")
  tab.click("Accept it@")
  text = copied_from(tab, changes: 1)
  expect text.starts_with(
    "With the changes below, 1 address would bounce and 1 would reach different people.\n"
  )
  expect text.split_text("\n\n").list()[1..].map(section => section.lines()[0]) == [
    "CHANGES TO MAKE ON THE NEW HOST (1)",
    "FIXES SET ASIDE, NOT TO BE MADE (1)",
    "STILL TO DECIDE (1)",
    "ACCEPTED AS INTENDED (1)",
    "WOULD START RECEIVING MAIL (2)",
    "ALREADY BROKEN BEFORE THE MOVE (1)",
    "RENAMED MAILBOXES' NEW ADDRESSES, AS EXPECTED (1)",
    "RENAMES THAT APPLY (1)",
    "LINES THAT RENAME NOBODY (1)",
  ]
}
