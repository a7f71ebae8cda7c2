// The text in each of the three boxes, with Undo. Every change is saved as it's made.
import ../rules/edits { Box, Edits, Selection, Version }
import ./pasted
import ./renaming

var history = Edits()

// What was last selected in each box. Undoing the next change selects it again.
var selections = Map<Box, Selection>()

pub fn text_in(box: Box) -> Text {
  match box {
    :old_host => pasted.old_text
    :new_host => pasted.new_text
    :renames => renaming.text
  }
}

pub fn note_selection(box: Box, selection: Selection?) { @selections[box] = selection else return }

pub fn change(after: Version, is_keystroke: Bool = false) {
  box = after.box
  before = Version { box, text: text_in(box), selection: @selections.get(box) else (0, 0) }
  @history.record(before, after, is_keystroke)
  save(after)
}

// These return what they've put in a box.
pub fn undo() -> Version? {
  version = try @history.undo()
  save(version)
  version
}

pub fn redo() -> Version? {
  version = try @history.redo()
  save(version)
  version
}

// Call it when a box's text changes. If no step left that text there, another tab did.
pub fn notice_change(box: Box) {
  text = text_in(box)
  if @history.text_left_in(box) == text { return }
  @history.supersede(Version { box, text })
  @selections.swap_remove(box)
}

pub fn forget_steps() {
  @history = Edits()
  @selections.clear()
}

fn save(version: Version) {
  @selections[version.box] = version.selection
  if version.text == text_in(version.box) { return }
  match version.box {
    :old_host => pasted.set_old(version.text)
    :new_host => pasted.set_new(version.text)
    :renames => renaming.set(version.text)
  }
}
