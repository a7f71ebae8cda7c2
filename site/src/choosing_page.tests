// Choosing which addresses are drawn.
import test_tabs { BrowserTab, css }
import ./page_steps { drawn_in, new_office, old_office, open_renamed, search_box }

with test_tabs

fn title_of(tab: BrowserTab) -> Text { tab.texts(css("#addresses h2")).join("") }
fn pressed_counts(tab: BrowserTab) -> List<Text> { tab.texts(css(".count[aria-pressed=true]")) }

type Step = press(control: Text) | search(text: Text)

test "each choice replaces the one before" {
  tab = open_renamed(old_office, new_office)
  tab.click("Exports")
  steps: List<(Step, Text, Text)> = [
    (:press("Follow the mail"), "2 differences", "pay@ hr@"),
    (:search("bo@"), "3 addresses found", "bo@ all@ hr@"),
    (:press("1 renamed mailbox gets mail at its new address."), "1 expected address", "ann.lee@"),
    (:press("1 address was already broken before the move."), "1 already broken", "all@"),
    (:press("spy@out.test"), "2 addresses whose mail spy@out.test would start getting", "pay@ hr@"),
    (:press("2 Rerouted"), "2 rerouted", "pay@ hr@"),
    (:search("pay"), "1 address found", "pay@"),
    (:search(""), "2 differences", "pay@ hr@"),
  ]
  for (step, title, drawn) in steps {
    match step {
      :press(control) => tab.click(control)
      :search(text) => tab.type(search_box, text)
    }

    expect title_of(tab) == title and drawn_in(tab) == drawn
    expect tab.value(search_box) == if step is :search(text) { text } else { "" }
    expect pressed_counts(tab).join("") == if title == "2 rerouted" { "2 Rerouted" } else { "" }
    is_narrowed = title != "2 differences"
    expect tab.is_visible("Show all differences") == is_narrowed
    expect tab.is_visible("Accept all 2") == (is_narrowed and drawn == "pay@ hr@")
  }
}

test "a count leaves Only undecided ticked, and outlasts it when she goes to Changes and back" {
  tab = open_renamed(old_office, new_office)
  for control in ["Accept pay@", "Only undecided", "2 Rerouted"] { tab.click(control) }
  expect tab.is_checked("Only undecided") and title_of(tab) == "2 rerouted"
  expect drawn_in(tab) == "hr@"
  for screen in ["Changes", "Findings"] { tab.click(screen) }
  expect pressed_counts(tab) == ["2 Rerouted"] and not tab.is_checked("Only undecided")
  expect drawn_in(tab) == "pay@ hr@"
}

test "a search for spaces stays in its box, and draws the differences" {
  tab = open_renamed(old_office, new_office)
  tab.type(search_box, "  ")
  expect tab.value(search_box) == "  " and title_of(tab) == "2 differences"
  expect drawn_in(tab) == "pay@ hr@" and tab.is_visible("Show all differences")
}
