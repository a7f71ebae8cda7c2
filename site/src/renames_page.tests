// The list of renames, and which of them apply.
import test_tabs { css }
import ./page_steps {
  counts_of, instructions_in, open_renamed, open_sample, open_with, paste_new, save_renames,
  type_renames,
}
import ./rules/shorthand { anns_office, new_ann, old_ann, spell_out }

with test_tabs

test "a rename outlasts a reload and a fresh export, and alters neither export" {
  set_time_limit(120s)
  tab = open_with(old_ann, new_ann)
  exports = tab.stored(:local, "exports")
  expect counts_of(tab) == "0 0 2 1 2"
  type_renames(tab, `"Ann@x.test","Ann.Lee@x.test" # married`)
  expect counts_of(tab) == "0 0 0 1 4" and tab.stored(:local, "exports") == exports
  tab.reload()
  expect counts_of(tab) == "0 0 0 1 4"
  paste_new(tab, "{new_ann} / hr@ group ann@")
  expect counts_of(tab) == "0 0 1 1 3"
}

test "a malformed or clashing line stops the comparison, and a repeated one doesn't" {
  set_time_limit(120s)
  tab = open_with(old_ann, new_ann)
  tab.click("Exports")
  for line in ["bo@ ann.lee@", "ann@ bo@", "bo@", "*@ bo@"] {
    tab.type("Renames", spell_out("ann@ ann.lee@ / {line}"))
    expect tab.texts(css("[aria-label=Renames] .problems b")) == ["Line 2:"]
    expect tab.is_disabled("Follow the mail") and tab.is_disabled("Findings")
  }

  type_renames(tab, "ann@ ann.lee@ / ann@ ann.lee@")
  expect counts_of(tab) == "0 0 0 1 4"
}

test "starting over asks before it erases the renames, even with both exports blank" {
  set_time_limit(120s)
  tab = open_renamed("", "")
  tab.click("Start over")
  tab.click("Cancel")
  tab.reload()
  expect tab.value("Renames") == "ann@x.test ann.lee@x.test"
  tab.click("Start over")
  tab.click("Erase")
  expect tab.value("Renames") == ""
  tab.reload()
  expect tab.value("Renames") == "" and tab.is_disabled("Start over")
}

test "renames are her own work, even beside the made-up pair" {
  set_time_limit(120s)
  tab = open_sample()
  save_renames(tab, "june@marlowe.example nadia@marlowe.example")
  for control in ["Exports", "Open the made-up pair", "Erase"] { tab.click(control) }
  expect counts_of(tab) == "3 2 5 2 11"
}

test "a lost old address is sent to the new one, and reopening it leaves that fix alone" {
  set_time_limit(120s)
  after = "ann.lee@ mailbox / {anns_office}"
  tab = open_renamed(old_ann, after)
  expect counts_of(tab) == "2 0 0 1 2"
  tab.click("Fix ann@")
  expect tab.texts(css(".suggestions b")) == ["Send ann@ straight to ann.lee@"]
  tab.click("Try: Send ann@ straight to ann.lee@")
  expect counts_of(tab) == "0 0 0 1 4"
  tab.click("Changes 1")
  expect instructions_in(tab) == ["Create this alias. Send to ann.lee@x.test."]

  paste_new(tab, "{after} / ann.lee@ mailbox spy@out.test")
  for control in ["Accept ann@", "Accept ann@"] { tab.click(control) }
  expect counts_of(tab) == "0 0 2 1 2"
  tab.click("Changes 1")
  expect instructions_in(tab) == ["Create this alias. Send to ann.lee@x.test."]
}
