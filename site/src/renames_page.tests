// The list of renames, and which of them apply.
import test_tabs { css }
import ./page_steps {
  copied_from, counts_of, drawn_in, instructions_in, open_renamed, open_with, progress_of,
  save_renames, type_new_export, type_renames,
}
import ./rules/shorthand { anns_office, new_ann, old_ann, spell_out }

with test_tabs

test "a rename outlasts a reload and a fresh export, and alters neither export" {
  set_time_limit(120s)
  tab = open_with(old_ann, new_ann)
  exports = tab.stored(:local, "exports")
  expect counts_of(tab) == "0 0 2 1 2"
  type_renames(tab, `"Ann@x.test","Ann.Lee@x.test" # married`)
  expect counts_of(tab) == "0 0 0 1 4" and tab.stored(:local, "exports") == exports
  tab.reload()
  expect counts_of(tab) == "0 0 0 1 4"
  type_new_export(tab, "{new_ann} / hr@ group ann@")
  expect counts_of(tab) == "0 0 1 1 3"
}

test "a malformed or clashing line stops the comparison, and a repeated one doesn't" {
  set_time_limit(120s)
  tab = open_with(old_ann, new_ann)
  tab.click("Exports")
  for line in ["bo@ ann.lee@", "ann@ bo@", "bo@", "*@ bo@"] {
    tab.type("Renames", spell_out("ann@ ann.lee@ / {line}"))
    expect tab.texts(css("[aria-label=Renames] .problems b")) == ["Line 2:"]
    expect tab.is_disabled("Follow the mail") and tab.is_disabled("Findings")
  }

  type_renames(tab, "ann@ ann.lee@ / ann@ ann.lee@")
  expect counts_of(tab) == "0 0 0 1 4"
}

test "a lost old address is sent to the new one, and reopening it leaves that fix alone" {
  set_time_limit(120s)
  after = "ann.lee@ mailbox / {anns_office}"
  tab = open_renamed(old_ann, after)
  expect counts_of(tab) == "2 0 0 1 2"
  tab.click("Fix ann@")
  expect tab.texts(css(".suggestions b")) == ["Send ann@ straight to ann.lee@"]
  tab.click("Try: Send ann@ straight to ann.lee@")
  expect counts_of(tab) == "0 0 0 1 4"
  tab.click("Changes 1")
  expect instructions_in(tab) == ["Create this alias. Send to ann.lee@x.test."]

  type_new_export(tab, "{after} / ann.lee@ mailbox spy@out.test")
  for control in ["Accept ann@", "Accept ann@"] { tab.click(control) }
  expect counts_of(tab) == "0 0 2 1 2"
  tab.click("Changes 1")
  expect instructions_in(tab) == ["Create this alias. Send to ann.lee@x.test."]
}

test "Findings counts the renames and the idle lines, and Changes and the copied text list them" {
  tab = open_renamed(old_ann, new_ann, "ann@ ann.lee@ / pay@ hr@")
  expect counts_of(tab) == "0 0 0 1 4"
  expect tab.texts(css(".renames")) == ["1 rename applies, and 1 line renames nobody. See which"]
  tab.click("See which")
  expect tab.texts(css(".applied td")) == ["ann@x.test", "ann.lee@x.test"]
  expect tab.texts(css(".idle td"))
    == ["2", "pay@x.test", "hr@x.test", "pay@x.test isn't a mailbox on the old host."]
  sections = """
    RENAMES THAT APPLY (1)
    - ann@x.test is now ann.lee@x.test

    LINES THAT RENAME NOBODY (1)
    - Line 2, pay@x.test hr@x.test: pay@x.test isn't a mailbox on the old host.

    """
  expect copied_from(tab).ends_with(sections)

  save_renames(tab, "# none yet")
  tab.click("Findings")
  expect tab.count(css(".renames")) == 0
}

test "Findings says nothing of idle lines when there are none" {
  expect open_renamed(old_ann, new_ann).texts(css(".renames")) == ["1 rename applies. See which"]
}

test "a whole domain can be renamed, with exceptions, while it's ticked" {
  set_time_limit(120s)
  moved = "ann@y.test mailbox / rob@y.test mailbox / ann@ alias ann@y.test / bo@ alias rob@y.test"
  tab = open_renamed(old_ann, "pay@ group ann@ / hr@ group bo@ / {moved}", "*@ *@y.test")
  expect tab.is_visible("1 rename applies") and counts_of(tab) == "0 0 2 2 2"
  expect drawn_in(tab) == "hr@ bo@ rob@y.test"
    and progress_of(tab) == "3 differences need a decision."

  type_renames(tab, "*@ *@y.test / bo@ rob@y.test")
  expect counts_of(tab) == "0 0 0 2 4" and progress_of(tab) == ""

  for control in ["Exports", "y.test is moving", "Follow the mail"] { tab.click(control) }
  expect tab.texts(css(".renames")) == ["0 renames apply, and 2 lines rename nobody. See which"]
  expect counts_of(tab) == "0 0 4 0 0"
  expect tab.texts(css(".new-readers li .kicker")) == ["Outside", "Outside"]
}
