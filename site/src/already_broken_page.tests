// Addresses that bounced or looped before the move, and are no worse after it.
import test_tabs { BrowserTab, css }
import ./page_steps {
  copied_from, counts_of, drawn_in, headline_of, new_readers_of, open_renamed, open_with,
  progress_of, save_exports, search_box, try_suggestion,
}

with test_tabs

const groups = "bo@ mailbox / pay@ group ann@ / all@ group ann@ bo@ left@"
const office = "ann@ mailbox / left@ deleted / {groups} / staff@ alias all@"
const with_typo = "{office} / all@ group typo@"
const two_broken = "2 addresses were already broken before the move."

fn line_of(tab: BrowserTab) -> Text { tab.texts(css(".already-broken")).join("") }

test "what was already broken is counted, but isn't drawn at first and needs no decision" {
  tab = open_with(office, office)
  expect counts_of(tab) == "2 0 0 0 4" and headline_of(tab) == "2 addresses would bounce"
  expect progress_of(tab) == "" and drawn_in(tab) == ""
  tab.click("2 Bouncing")
  expect drawn_in(tab) == "all@ staff@"
  expect tab.texts(css(".figure button")) == ["Fix…", "Fix…"]
  expect tab.texts(css(".figure footer small")) == ["Already broken", "Already broken"]
  tab.type(search_box, "staff")
  expect drawn_in(tab) == "staff@"
}

test "a line counts them, and pressing it shows them even if only the undecided were shown" {
  tab = open_with(office, office)
  tab.click("Only undecided")
  tab.click(two_broken)
  expect drawn_in(tab) == "all@ staff@" and not tab.is_checked("Only undecided")
  expect tab.is_visible("2 already broken") and tab.texts(css(".figure button")) == ["Fix…", "Fix…"]
  tab.click("Show all differences")
  expect drawn_in(tab) == ""

  no_alias = "ann@ mailbox / left@ deleted / {groups}"
  save_exports(tab, no_alias, no_alias)
  expect line_of(tab) == "1 address was already broken before the move."
}

test "it can still be fixed, and Undo brings the line back" {
  tab = open_with(office, office)
  tab.click(two_broken)
  tab.click("Fix all@")
  expect tab.texts(css(".suggestions b")).first() == "Drop left@ from all@"
  expect tab.texts(css(".suggestions .effect")).first() == "Mends all@ and staff@."
  tab.click("Try: Drop left@ from all@")
  expect counts_of(tab) == "0 0 0 0 6" and tab.is_visible("Changes 1") and line_of(tab) == ""
  tab.click("Undo")
  expect line_of(tab) == two_broken
}

test "it's judged after fixes" {
  tab = open_with(office, with_typo)
  try_suggestion(tab, "all@", "Put all@ back as it was")
  expect line_of(tab) == two_broken and progress_of(tab) == ""
}

test "it's judged after ticks" {
  set_time_limit(120s)
  tab = open_with(
    "{office} / all@ group cy@y.test / cy@y.test mailbox",
    "{office} / all@ group cy@y.test",
  )
  expect line_of(tab) == "" and progress_of(tab) == "3 differences need a decision."
  for control in ["Exports", "y.test is moving", "Follow the mail"] { tab.click(control) }
  expect line_of(tab) == two_broken and progress_of(tab) == ""
}

test "a long list of them starts at its first page" {
  rows = List.filled_by(27, i => "p{i}@ alias left@").join(" / ")
  tab = open_with("{rows} / {rows.replace("p", "q").replace("alias left@", "mailbox")}", rows)
  tab.click("Next page")
  tab.click("27 addresses were already broken before the move.")
  expect drawn_in(tab).starts_with("p0@ p1@ ") and tab.count(css(".figure")) == 25
}

test "the copied text has it in a section of its own, with each dead end and loop" {
  rows = "{office} / a@ forward b@ / b@ forward a@"
  sections = """
    STILL TO DECIDE (0)

    ACCEPTED AS INTENDED (0)

    WOULD START RECEIVING MAIL (0)

    ALREADY BROKEN BEFORE THE MOVE (4)
    - all@x.test: bouncing; bounces at left@x.test
    - staff@x.test: bouncing; bounces at left@x.test
    - a@x.test: looping; loops through a@x.test, b@x.test
    - b@x.test: looping; loops through b@x.test, a@x.test

    """
  expect copied_from(open_with(rows, rows)).ends_with(sections)
}

test "a dead end is the same one, whether it's deleted or unknown" {
  tab = open_with(office, "ann@ mailbox / {groups} / staff@ alias all@ / pay@ group bo@")
  expect counts_of(tab) == "2 0 1 0 3"
  expect drawn_in(tab) == "pay@" and progress_of(tab) == "1 difference needs a decision."
  tab.click(two_broken)
  expect drawn_in(tab) == "all@ staff@"
}

test "a new dead end needs a decision, and its acceptance waits while it's already broken" {
  tab = open_with(office, with_typo)
  expect counts_of(tab) == "2 0 0 0 4" and progress_of(tab) == "2 differences need a decision."
  expect line_of(tab) == ""
  tab.click("Accept all@")
  save_exports(tab, with_typo, with_typo)
  expect line_of(tab) == two_broken and progress_of(tab) == "" and tab.count(css("svg.hollow")) == 0
  save_exports(tab, office, with_typo)
  expect progress_of(tab) == "1 difference needs a decision, and 1 is accepted."
  expect tab.attribute("Accept all@", "aria-pressed") == "true"
  expect tab.attribute("Accept staff@", "aria-pressed") == "false"
  save_exports(tab, with_typo, office)
  expect counts_of(tab) == "2 0 0 0 4" and line_of(tab) == two_broken and progress_of(tab) == ""
}

test "accepting all skips what was already broken" {
  added = "team@ alias left@ / empty@ group"
  tab = open_with(office, "{office} / {added}")
  expect counts_of(tab) == "4 0 0 0 4" and drawn_in(tab) == "team@ empty@"
  tab.click("4 Bouncing")
  expect drawn_in(tab) == "all@ staff@ team@ empty@"
  tab.click("Accept all 2")
  expect progress_of(tab) == "Every difference is accepted." and tab.count(css("svg.hollow")) == 2

  // Nothing was recorded for the other two, so they're open once they aren't already broken.
  save_exports(tab, office.replace("bo@ left@", "bo@"), "{office} / {added}")
  expect progress_of(tab) == "2 differences need a decision, and 2 are accepted."
}

test "a loop needs a decision once it has a new address" {
  rows = "{office} / a@ forward b@ / b@ forward a@"
  tab = open_with(rows, rows)
  expect counts_of(tab) == "2 2 0 0 4" and progress_of(tab) == ""
  expect line_of(tab) == "4 addresses were already broken before the move."
  save_exports(tab, rows, "{office} / a@ forward b@ / b@ forward c@ / c@ forward a@")
  expect counts_of(tab) == "2 3 0 0 4" and drawn_in(tab) == "a@ b@ c@"
  expect progress_of(tab) == "3 differences need a decision." and line_of(tab) == two_broken
}

test "a renamed member leaves a group already broken" {
  after = "ann.lee@ mailbox / ann@ alias ann.lee@ / left@ deleted / {groups} / staff@ alias all@"
  tab = open_renamed(office, after)
  expect counts_of(tab) == "2 0 0 1 4" and progress_of(tab) == "" and drawn_in(tab) == ""
  expect tab.texts(css(".renames")) == ["1 rename applies. See which"]
    and line_of(tab) == two_broken
}

test "an old bounce doesn't excuse a reader who's gained or lost" {
  (members, change) = each(
    ("ann@ bo@ left@ spy@out.test", "starts reaching spy@out.test"),
    ("ann@ left@", "stops reaching bo@x.test"),
  )
  tab = open_with(office, office.replace("ann@ bo@ left@", members))
  expect drawn_in(tab) == "staff@ all@" and progress_of(tab) == "2 differences need a decision."
  expect new_readers_of(tab).has("spy@out.test") == members.contains("spy") and line_of(tab) == ""
  text = copied_from(tab)
  expect text.contains("DECIDE (2)\n- all@x.test: bouncing; bounces at left@x.test; {change}\n")
  expect not text.contains("ALREADY BROKEN")
}
