// Who is called out when mailboxes are renamed, and which addresses need a decision.
import test_tabs { BrowserTab, css }
import ./page_steps {
  copied_from, counts_of, drawn_in, new_readers_of, open_renamed, progress_of, save_renames,
}
import ./rules/shorthand { anns_office, new_ann, old_ann }

with test_tabs

const one_renamed = "1 renamed mailbox gets mail at its new address."

fn callouts_in(tab: BrowserTab) -> List<Text> {
  (readers, mail) = (new_readers_of(tab), tab.texts(css(".new-readers li p")))
  List.filled_by(readers.size, i => "{readers[i]}: {mail[i]}")
}

test "a renamed mailbox's new address is counted and called out, but needs no decision" {
  tab = open_renamed(old_ann, new_ann)
  for _ in 0..2 {
    expect counts_of(tab) == "0 0 0 1 4" and progress_of(tab) == "" and drawn_in(tab) == ""
    expect tab.texts(css(".new-readers")) == [one_renamed]
    tab.click("Only undecided")
    tab.click(one_renamed)
    expect drawn_in(tab) == "ann.lee@" and tab.is_visible("1 expected address")
    expect tab.texts(css(".figure button")) == ["Fix…"]
    tab.click("1 New")
    expect drawn_in(tab) == "ann.lee@"
    tab.reload()
  }
}

test "the copied text says whom an expected address stops reaching" {
  tab = open_renamed("{old_ann} / *@ catch-all bo@", "{new_ann} / *@ catch-all bo@")
  expect counts_of(tab) == "0 0 1 0 5" and progress_of(tab) == ""
  section = """
    WOULD START RECEIVING MAIL (0)

    RENAMED MAILBOXES' NEW ADDRESSES, AS EXPECTED (1)
    - ann.lee@x.test: rerouted; starts reaching ann.lee@x.test; stops reaching bo@x.test
    """
  text = copied_from(tab)
  expect text.contains(section) and text.contains("STILL TO DECIDE (0)")
}

test "a renamed reader's entry has only her other new mail, but pressing her shows it all" {
  tab = open_renamed(old_ann, "{new_ann} / hr@ group ann@")
  expect counts_of(tab) == "0 0 1 1 3" and callouts_in(tab) == ["ann.lee@: Gets mail for hr@."]
  tab.click("ann.lee@")
  expect drawn_in(tab) == "hr@ ann.lee@"
}

test "a new address that also reaches somebody else isn't expected" {
  tab = open_renamed(old_ann, "{new_ann} / ann.lee@ mailbox spy@out.test")
  expect counts_of(tab) == "0 0 2 1 2" and progress_of(tab) == "3 differences need a decision."
  expect callouts_in(tab)
    == ["spy@out.test: Gets mail for ann@, pay@ and ann.lee@.", "ann.lee@: Gets mail for ann.lee@."]
  expect not tab.is_visible(one_renamed)
}

test "whoever takes over an address is called out" {
  (after, lines, counts, callouts) = each(
    (
      "{old_ann} / ann.lee@ mailbox",
      "ann@ ann.lee@",
      "0 0 2 1 2",
      "ann@: Gets mail for ann@ and pay@.",
    ),
    (
      old_ann,
      "ann@ bo@ / bo@ ann@",
      "0 0 4 0 0",
      "ann@: Gets mail for ann@ and pay@. bo@: Gets mail for bo@ and hr@.",
    ),
    ("ann@ alias bo@ / {anns_office}", "ann@ bo@", "0 0 2 0 2", "bo@: Gets mail for bo@ and hr@."),
  )
  tab = open_renamed(old_ann, after, lines)
  expect counts_of(tab) == counts and callouts_in(tab).join(" ") == callouts
}

test "an acceptance isn't counted while its address is expected" {
  tab = open_renamed(old_ann, new_ann, "")
  tab.click("Accept ann.lee@")
  save_renames(tab, "ann@ ann.lee@")
  expect progress_of(tab) == ""
  save_renames(tab, "")
  expect progress_of(tab) == "2 differences need a decision, and 1 is accepted."
}

test "a rename that alters an accepted difference opens it, until the rename is taken out" {
  tab = open_renamed(old_ann, "{new_ann} / pay@ group bo@", "")
  tab.click("Accept pay@")
  save_renames(tab, "ann@ ann.lee@")
  expect counts_of(tab) == "0 0 1 1 3" and progress_of(tab) == "1 difference needs a decision."
  expect tab.texts(css("[data-tone=gained] b")) == ["bo@"]
    and tab.count(css("[data-tone=lost]")) == 0
  save_renames(tab, "")
  expect tab.attribute("Accept pay@", "aria-pressed") == "true"
}

test "an accepted reader stays accepted, unless their address turns out to be somebody else's" {
  (member, is_accepted) = each(("ann.lee@", true), ("ann@", false))
  tab = open_renamed(old_ann, "{old_ann} / ann.lee@ mailbox / hr@ group {member}", "")
  tab.click("Accept hr@")
  save_renames(tab, "ann@ ann.lee@")
  expect tab.attribute("Accept hr@", "aria-pressed") == "{is_accepted}"
}

fn for_staff(line: fn(Int) -> Text) -> Text { List.filled_by(120, i => line(i + 1)).join(" / ") }

test "one leak stands out among 120 renamed mailboxes" {
  groups = "{for_staff(n => "all@ group u{n}@")} / pay@ group u1@"
  tab = open_renamed(
    "{for_staff(n => "u{n}@ mailbox")} / {groups}",
    "{for_staff(n => "v{n}@ mailbox / u{n}@ alias v{n}@")} / {groups} u2@",
    for_staff(n => "u{n}@ v{n}@"),
  )
  expect counts_of(tab) == "0 0 1 120 121"
  expect drawn_in(tab) == "pay@" and progress_of(tab) == "1 difference needs a decision."
  expect callouts_in(tab) == ["v2@: Gets mail for pay@."]
  expect tab.is_visible("120 renamed mailboxes get mail at their new addresses.")
}
