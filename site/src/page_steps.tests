// What the page tests share.
import json
import test_tabs { BrowserTab, css, open_blank_tab }
import ./rules/sample
import ./rules/shorthand { spell_out }

// Opens the page at its findings, with two exports that are written in shorthand.
pub fn open_with(before: Str, after: Str) -> BrowserTab {
  open_saved(spell_out(before), spell_out(after))
}

pub fn open_sample() -> BrowserTab { open_saved(sample.old_text, sample.new_text) }

pub fn open_saved(old_text: Str, new_text: Str) -> BrowserTab {
  tab = open_blank_tab()
  store_exports(tab, old_text, new_text)
  tab.visit("/")
  tab
}

fn store_exports(tab: BrowserTab, old_text: Str, new_text: Str) {
  tab.store(:local, "exports", json.fill(`{"old_text": ?, "new_text": ?}`, old_text, new_text))
}

pub fn headline_of(tab: BrowserTab) -> Text { tab.texts(css("h1")).join("") }

// Bouncing, looping, rerouted, new and unchanged.
pub fn counts_of(tab: BrowserTab) -> Text { tab.texts(css(".count b")).join(" ") }

pub fn new_readers_of(tab: BrowserTab) -> List<Text> { tab.texts(css(".new-readers li b")) }

// The words along each line of an address's figure. `side` is "before" or "after".
pub fn lines_of(tab: BrowserTab, name: Str, side: Str) -> List<Text> {
  tab.texts(css(".figure[aria-label='{name}'] .{side} li"))
}

pub fn drawn_in(tab: BrowserTab) -> Text { tab.texts(css("#addresses h3")).join(" ") }

pub fn try_suggestion(tab: BrowserTab, name: Str, title: Str) {
  tab.click("Fix {name}")
  tab.click("Try: {title}")
}

// Replaces the new export with one that's written in shorthand, and goes back to the findings.
pub fn paste_new(tab: BrowserTab, after: Str) {
  tab.click("Exports")
  tab.type("New host's export", spell_out(after))
  tab.click("Follow the mail")
}

// Saves both exports as another tab would.
pub fn save_exports(tab: BrowserTab, before: Str, after: Str) {
  store_exports(tab, spell_out(before), spell_out(after))
}

// Replaces the renames, and goes back to the findings.
pub fn type_renames(tab: BrowserTab, lines: Str) {
  tab.click("Exports")
  tab.type("Renames", spell_out(lines))
  tab.click("Follow the mail")
}

// Saves the renames as another tab would. That's quicker, as the Exports screen needs Chromium.
pub fn save_renames(tab: BrowserTab, lines: Str) {
  tab.store(:local, "renames", json.fill(`{"text": ?}`, spell_out(lines)))
}

pub fn open_renamed(before: Str, after: Str, lines: Str = "ann@ ann.lee@") -> BrowserTab {
  tab = open_with(before, after)
  save_renames(tab, lines)
  tab
}

pub fn progress_of(tab: BrowserTab) -> Text { tab.texts(css(".progress")).join("") }

pub fn instructions_in(tab: BrowserTab) -> List<Text> { tab.texts(css("td.instruction")) }
