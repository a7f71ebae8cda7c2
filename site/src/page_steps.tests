// What the page tests share.
import json
import test_tabs { BrowserTab, css, open_blank_tab, open_tab }
import ./rules/sample
import ./rules/shorthand { spell_out }

// An office where Ann's mailbox is renamed, all@ was already broken and an outsider joins two
// groups.
const staff = "bo@ mailbox / left@ deleted / all@ group bo@ left@"
pub const old_office = "ann@ mailbox / {staff} / pay@ group ann@ / hr@ group bo@"
const leaks = "pay@ group ann@ spy@out.test / hr@ group bo@ spy@out.test"
pub const new_office = "ann.lee@ mailbox / ann@ alias ann.lee@ / {staff} / {leaks}"

// A smaller one, in which only the members of pay@ vary.
pub fn paying(members: Str) -> Text { "ann@ mailbox / bo@ mailbox / pay@ group {members}" }

// Opens the page at its findings, with two exports that are written in shorthand.
pub fn open_with(before: Str, after: Str) -> BrowserTab {
  open_saved(spell_out(before), spell_out(after))
}

pub fn open_sample() -> BrowserTab { open_saved(sample.old_text, sample.new_text) }

pub fn open_saved(old_text: Str, new_text: Str) -> BrowserTab {
  tab = open_blank_tab()
  store_exports(tab, old_text, new_text)
  tab.visit("/")
  tab
}

fn store_exports(tab: BrowserTab, old_text: Str, new_text: Str) {
  tab.store(:local, "exports", json.fill(`{"old_text": ?, "new_text": ?}`, old_text, new_text))
}

pub fn headline_of(tab: BrowserTab) -> Text { tab.texts(css("h1")).join("") }

// Bouncing, looping, rerouted, new and unchanged.
pub fn counts_of(tab: BrowserTab) -> Text { tab.texts(css(".count b")).join(" ") }

pub fn new_readers_of(tab: BrowserTab) -> List<Text> { tab.texts(css(".new-readers li b")) }

// The words along each line of an address's figure. `side` is "before" or "after".
pub fn lines_of(tab: BrowserTab, name: Str, side: Str) -> List<Text> {
  tab.texts(css(".figure[aria-label='{name}'] .{side} li"))
}

pub const search_box = "Find an address or a reader"

pub fn drawn_in(tab: BrowserTab) -> Text { tab.texts(css("#addresses h3")).join(" ") }

pub fn try_suggestion(tab: BrowserTab, name: Str, title: Str) {
  tab.click("Fix {name}")
  tab.click("Try: {title}")
}

// Replaces the new export with one that's written in shorthand, and goes back to the findings.
pub fn type_new_export(tab: BrowserTab, after: Str) {
  tab.click("Exports")
  tab.type("New host's export", spell_out(after))
  tab.click("Follow the mail")
}

// Saves both exports as another tab would.
pub fn save_exports(tab: BrowserTab, before: Str, after: Str) {
  store_exports(tab, spell_out(before), spell_out(after))
}

// Replaces the renames, and goes back to the findings.
pub fn type_renames(tab: BrowserTab, lines: Str) {
  tab.click("Exports")
  tab.type("Renames", spell_out(lines))
  tab.click("Follow the mail")
}

// Saves the renames as another tab would. That's quicker, as the Exports screen needs Chromium.
pub fn save_renames(tab: BrowserTab, lines: Str) {
  tab.store(:local, "renames", json.fill(`{"text": ?}`, spell_out(lines)))
}

pub fn open_renamed(before: Str, after: Str, lines: Str = "ann@ ann.lee@") -> BrowserTab {
  tab = open_with(before, after)
  save_renames(tab, lines)
  tab
}

// Goes to Exports, and ticks or unticks a domain.
pub fn toggle_domain(tab: BrowserTab, domain: Str) {
  tab.click("Exports")
  tab.click("{domain} is moving")
}

pub fn progress_of(tab: BrowserTab) -> Text { tab.texts(css(".progress")).join("") }

pub fn instructions_in(tab: BrowserTab) -> List<Text> { tab.texts(css("td.instruction")) }

// Goes to Changes, whose tab has to count this many, and copies them.
pub fn copied_from(tab: BrowserTab, changes: Int = 0) -> Text {
  tab.click(if changes == 0 { "Changes" } else { "Changes {changes}" })
  tab.click("Copy the changes")
  tab.copied() else panic("nothing was copied")
}

// The titles of the three boxes on the Exports screen.
pub const boxes: List<Text> = ["Old host", "New host", "Renames"]

pub fn field_of(box: Str) -> Text {
  if box == "Renames" { box } else { "{box}'s export" }
}

pub fn texts_in_boxes(tab: BrowserTab) -> List<Text> { boxes.map(box => tab.value(field_of(box))) }

// Spells out shorthand as a real export or file would have it, with a line break at the end.
pub fn as_file(short: Str) -> Text { "{spell_out(short)}\n" }

// Selects all that's in a box, and pastes in its place.
pub fn paste_over(tab: BrowserTab, box: Str, text: Str) {
  tab.press_in(field_of(box), "ctrl+a")
  tab.paste(field_of(box), text)
}

// Pastes two exports that are written in shorthand.
pub fn paste_exports(tab: BrowserTab, before: Str, after: Str) {
  paste_over(tab, "Old host", as_file(before))
  paste_over(tab, "New host", as_file(after))
}

// Opens the page at its Exports screen, with two pastes to undo.
pub fn open_pasted(before: Str, after: Str) -> BrowserTab {
  tab = open_tab("/")
  paste_exports(tab, before, after)
  tab
}

pub fn choose_file(tab: BrowserTab, box: Str, name: Str) {
  tab.type(css("[aria-label='{box}'] input[type=file]"), name)
}

pub fn drop_on(tab: BrowserTab, box: Str, names: [Str]) {
  tab.drop_files(css("[aria-label='{box}'] .drop-zone"), names)
}

pub fn start_over(tab: BrowserTab) {
  tab.click("Start over")
  tab.click("Erase")
}

// All that the browser has saved for the page.
pub fn saved_in(tab: BrowserTab) -> Text {
  tab.stored_keys(:local).filter_map(key => tab.stored(:local, key)).join("\n")
}
