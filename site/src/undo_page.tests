// Undo and redo by keyboard, in the three boxes.
import random
import test_tabs { BrowserTab, open_tab }
import ./page_steps {
  as_file, boxes, choose_file, drop_on, field_of, headline_of, new_office, old_office, open_pasted,
  paste_over, paying, start_over, texts_in_boxes,
}

with test_tabs

const old_text = as_file(paying("ann@ bo@"))
const new_text = as_file(paying("ann@"))
const other_text = as_file(paying("bo@"))

fn open_file(tab: BrowserTab, box: Str, text: Str, is_dropped: Bool) {
  is_blank = tab.value(field_of(box)).is_blank()
  tab.add_file("fresh.txt", "text/plain", text.bytes)
  if is_dropped { drop_on(tab, box, ["fresh.txt"]) } else { choose_file(tab, box, "fresh.txt") }
  if not is_blank { tab.click("Replace") }
}

test "undo brings back exactly what a file replaced, and redo the file" {
  set_time_limit(120s)
  (box, earlier, file) = each(
    ("Old host", old_text, other_text),
    ("New host", new_text, other_text),
    ("Renames", as_file("ann@ eve@"), as_file("bo@ cy@")),
  )
  tab = open_pasted(old_text, new_text)
  for _ in 0..2 { paste_over(tab, box, earlier) }
  pasted = texts_in_boxes(tab)
  open_file(tab, box, file, each(false, true))
  for key in ["ctrl+z", "ctrl+z", "ctrl+shift+z"] {
    tab.press(key)
    expect texts_in_boxes(tab) == pasted
  }

  tab.press("ctrl+shift+z")
  expect tab.value(field_of(box)) == file
  tab.press("ctrl+z")
  tab.reload()
  expect headline_of(tab) == "1 address would reach different people"
  tab.click("Exports")
  expect texts_in_boxes(tab) == pasted
}

test "redo brings back the whole of a paste over an export" {
  tab = open_pasted(old_text, new_text)
  paste_over(tab, "New host", other_text)
  for key in ["ctrl+z", "ctrl+shift+z"] { tab.press(key) }
  expect tab.value("New host's export") == other_text
  for _ in 0..2 { tab.press("ctrl+z") }
  expect texts_in_boxes(tab) == [old_text, "", ""]
}

// Each way that a box's text can change without her editing it there.
type Replacement = chosen_file | dropped_file | other_tab | erased | erased_in_other_tab

fn edit_by_hand(tab: BrowserTab, box: Str, line: Str, edit rng: random.Rng) {
  tab.focus(field_of(box))
  match rng.below(4) {
    0 => tab.press("z")
    1 => tab.paste(field_of(box), line)
    2 => paste_over(tab, box, line)
    else => {
      tab.press("ctrl+a")
      tab.press("backspace")
    }
  }
}

test "whatever replaces her edits, undo and redo only give a box a text that it has held" {
  set_time_limit(180s)
  (replacement, seed) = (each(Replacement.all), each(1, 2))
  var rng = random.new(10 * Int(replacement) + seed)
  (tab, other) = (open_tab("/"), open_tab("/"))

  // Each box and the texts that it has held since she last started over.
  var held = Set.of(boxes.map(box => (box, Text(""))))
  for round, box in boxes {
    paste_over(tab, box, "# first {round}\n")
    for turn in 0..3 {
      for name in boxes { held.add((name, tab.value(field_of(name)))) }
      edited = if rng.chance(0.7) { box } else { boxes[rng.below(boxes.size)] }
      edit_by_hand(tab, edited, "# edit {round}.{turn}\n", edit rng)
    }

    for name in boxes { held.add((name, tab.value(field_of(name)))) }
    fresh = "# fresh {round}\n"
    match replacement {
      :chosen_file | :dropped_file => open_file(tab, box, fresh, replacement == :dropped_file)
      :other_tab => paste_over(other, box, fresh)
      :erased | :erased_in_other_tab => {
        // There has to be something to erase, even if she has emptied this box.
        paste_over(tab, boxes[(round + 1) % boxes.size], fresh)
        start_over(if replacement == :erased { tab } else { other })
        held.clear()
        expect texts_in_boxes(tab) == ["", "", ""]
      }
    }

    for name in boxes { held.add((name, tab.value(field_of(name)))) }
    if rng.chance(0.5) { tab.focus(field_of(boxes[rng.below(boxes.size)])) }
    for _ in 0..8 {
      tab.press(if rng.chance(0.65) { "ctrl+z" } else { "ctrl+shift+z" })
      for name in boxes { expect held.has((name, tab.value(field_of(name)))) }
    }
  }
}

test "her own edits are undone and redone in order, from box to box" {
  tab = open_pasted(old_text, new_text)
  tab.press("ctrl+a")
  tab.press("backspace")
  tab.press("ctrl+z")
  expect texts_in_boxes(tab) == [old_text, new_text, ""]
  for _ in 0..2 { tab.press("ctrl+z") }
  expect texts_in_boxes(tab) == ["", "", ""]
  for _ in 0..2 { tab.press("ctrl+shift+z") }
  expect texts_in_boxes(tab) == [old_text, new_text, ""]
}

test "undo takes back a run of typing, and selects what it had replaced" {
  tab = open_pasted(old_text, new_text)
  tab.press("ctrl+a")
  for key in ["#", "space", "a", "b", "backspace"] { tab.press(key) }
  expect tab.value("New host's export") == "# a"
  tab.press_in("Open a file: Old host", "ctrl+z")
  expect tab.value("New host's export") == new_text and tab.is_focused("New host's export")
  tab.press("z")
  expect tab.value("New host's export") == "z"
}

test "a line break ends a run of typing, and Ctrl+Y redoes" {
  tab = open_tab("/")
  tab.focus("Renames")
  for key in ["#", "enter", "a", "b", "ctrl+z"] { tab.press(key) }
  expect tab.value("Renames") == "#\n"
  tab.press("ctrl+z")
  expect tab.value("Renames") == "#"
  tab.press("ctrl+y")
  expect tab.value("Renames") == "#\n"
}

test "Ctrl+Z on another screen leaves the boxes alone, and so does a press after she comes back" {
  tab = open_pasted(old_text, new_text)
  tab.click("Follow the mail")
  tab.press("ctrl+z")
  tab.click("Exports")
  tab.press_in("New host's export", "ctrl+z")
  expect texts_in_boxes(tab) == [old_text, new_text, ""]
}

test "the unread lines and the caret follow an undo and a redo" {
  set_time_limit(120s)
  message = "Line 7: “zoë” isn't a whole address."
  tab = open_pasted(old_office, old_office)
  tab.paste("New host's export", "zoë\n")
  expect tab.is_visible(message) and tab.is_disabled("Follow the mail")
  tab.press("ctrl+z")
  expect not tab.is_visible(message) and tab.is_enabled("Follow the mail")
  tab.press("ctrl+shift+z")
  expect tab.is_visible(message) and tab.is_disabled("Follow the mail")
  tab.press("z")
  expect tab.value("New host's export") == "{as_file(old_office)}zoë\nz"
}

test "undo keeps what another tab has put in a box, and the next press goes on to the box before" {
  set_time_limit(120s)
  (ours, theirs) = (as_file(old_office), as_file(new_office))
  tab = open_pasted(old_office, old_office)
  other = open_tab("/")
  other.click("Exports")
  paste_over(other, "New host", theirs)
  tab.press_in("New host's export", "ctrl+z")
  for either in [tab, other] { expect texts_in_boxes(either) == [ours, theirs, ""] }
  tab.press("ctrl+z")
  for either in [tab, other] { expect texts_in_boxes(either) == ["", theirs, ""] }
}

test "an indent is saved, and is a step of its own" {
  set_time_limit(120s)
  (tab, other) = (open_tab("/"), open_tab("/"))
  tab.focus("Renames")
  for (key, text) in [
    ("#", "#"),
    ("enter", "#\n"),
    ("tab", "#\n  "),
    ("shift+tab", "#\n"),
    ("ctrl+z", "#\n  "),
    ("ctrl+z", "#\n"),
  ] {
    tab.press(key)
    expect tab.value("Renames") == text and other.value("Renames") == text
  }
}
