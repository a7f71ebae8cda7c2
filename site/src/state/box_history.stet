// Undo and redo in the three boxes. A browser's own would replay its steps on a text that a file
// has replaced, and Chromium's redo can drop lines, so the page never lets them run.
import widgets/shortcuts
import ../rules/edits { Edits, Version }

var history = Edits()

// What a box has to show next, until it takes it.
pub var restored: Version? = none

pub fn take_restored() -> Version? { @restored.take() }

pub fn record(before: Version, after: Version, is_typed: Bool) {
  @history.record(before, after, is_typed)
}

pub fn supersede(present: Version) { @history.supersede(present) }
pub fn clear() { @history = Edits() }

pub fn hear_key(key: KeyEvent) {
  match shortcuts.keys_of(key) else return {
    "mod+z" => @restored = @history.undo()
    "mod+shift+z" => @restored = @history.redo()
    "mod+y" if key.ctrl => @restored = @history.redo()
    else => return
  }

  key.prevent_default()
}

// The browser's menus have Undo and Redo too.
pub fn hear_input(input: TextEvent) {
  match input.input_type {
    "historyUndo" => @restored = @history.undo()
    "historyRedo" => @restored = @history.redo()
    else => return
  }

  input.prevent_default()
}
