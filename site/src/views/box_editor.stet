// The field in a box, and the keys that undo and redo in it. A browser's own undo would replay its
// steps on a text that a file has replaced, and Chromium's redo can drop lines, so they never run.
import browser
import extra/code_view
import widgets/shortcuts
import ../rules/clipboard
import ../rules/edits { Box, Version }
import ../rules/export { Problem }
import ../state/boxes

// The browser's names for the edits that make up a run of typing.
const keystrokes: List<Text> = [
  "insertText", "insertCompositionText", "deleteContentBackward", "deleteContentForward",
]

pub view BoxEditor(box: Box, example: Str, problems: [Problem]) {
  live saved = boxes.text_in(box)

  // A CodeField has to have a var to edit. Nothing else reads this one.
  var shown: Text = @saved

  // A CodeField makes the edits for Enter and Tab itself, with no beforeinput, so they end a run.
  var is_keystroke = false

  task show_saved {
    restart on @saved

    @shown = @saved
    boxes.notice_change(box)
  }

  <code_view.CodeField
    id="box-{box.name}"
    aria-label={box.label}
    placeholder={example}
    value={edit @shown}
    marks={marks(@saved, problems)}
    on.paste={
      // The drop zone takes pasted files, but mustn't take the picture that comes with cells.
      content_types = event.files.map(file => Files.content_type(file))
      if not clipboard.has_files(event.text, content_types) { event.stop_propagation() }
    }
    on.keydown={boxes.note_selection(box, event.selection)}
    on.beforeinput={
      // An input method selects the word that it's composing.
      if not event.is_composing { boxes.note_selection(box, event.selection) }
      @is_keystroke = keystrokes.has(event.input_type)
      hear_undo_menu(event)
    }
    on.input={
      edited = Version { box, text: value, selection: event.selection else (0, 0) }
      boxes.change(edited, is_keystroke: replace(edit @is_keystroke, false))
    }
  />
}

fn marks(text: Str, problems: [Problem]) -> List<code_view.Mark> {
  lines = text.lines()
  problems.filter_map(problem => {
    code_view.Mark { line: problem.line, start: 0, end: (try lines.get(problem.line - 1)).size }
  })
}

// The page calls this, since the keys work wherever the focus is.
pub fn hear_undo_key(key: KeyEvent) {
  restored = match shortcuts.keys_of(key) else return {
    "mod+z" => boxes.undo()
    "mod+shift+z" => boxes.redo()
    "mod+y" if key.ctrl => boxes.redo()
    else => return
  }

  key.prevent_default()
  if restored is some(version) { select(version) }
}

// The browser's menus have Undo and Redo too.
fn hear_undo_menu(input: TextEvent) {
  restored = match input.input_type {
    "historyUndo" => boxes.undo()
    "historyRedo" => boxes.redo()
    else => return
  }

  input.prevent_default()
  if restored is some(version) { select(version) }
}

action select(version: Version) {
  restart if running

  await next_draw()
  id = "box-{version.box.name}"
  field = document.get_element_by_id(id)?.as<HTMLTextAreaElement>() else return
  (start, end) = version.selection
  field.set_selection_range(
    version.text.first_bytes(start).utf16_size(),
    version.text.first_bytes(end).utf16_size(),
  )

  // A field only scrolls to its selection as it takes the focus.
  field.blur()
  field.focus()
}
