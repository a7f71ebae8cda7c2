// One host's export, or the renames, with the lines that can't be read marked and explained.
import browser
import page
import uploads
import extra/code_view
import widgets/dialog
import widgets/toasts
import ../rules/clipboard
import ../rules/edits { Version }
import ../rules/export { Export, Problem }
import ../rules/words
import ../state/box_history
import ../state/renaming

const problems_shown = 5

// The browser's names for the edits that make up a run of typing.
const typing_inputs: List<Text> = [
  "insertText", "insertCompositionText", "deleteContentBackward", "deleteContentForward",
]

const export_example = """
  ann@example.com    mailbox
  sales@example.com  group      ann@example.com
  *@example.com      catch-all  sales@example.com
  """

const renames_example = """
  ann@example.com  ann.lee@example.com
  *@old.example    *@new.example
  """

pub view ExportField(title: Str, text: Str, found: Export, on.change: Text) {
  <PasteField
    title={title}
    name="{title}'s export"
    remark={if text.is_blank() { "" } else { words.address_count(found.rows.size) }}
    example={export_example}
    text={text}
    problems={found.problems}
    on.change={on.change(value)}
  />
}

pub view RenamesField() {
  <PasteField
    title="Renames"
    name="Renames"
    remark="Optional"
    example={renames_example}
    text={renaming.text}
    problems={renaming.list.problems}
    on.change={renaming.set(value)}
  />
}

view PasteField(
  title: Str,
  name: Str,
  remark: Str,
  example: Str,
  text: Str,
  problems: [Problem],
  on.change: Text,
) {
  // A CodeField edits a var, so two tasks keep this one in step with the saved text.
  var draft: Text = text
  var id = page.uuid()

  // What the next edit starts from.
  var latest = Version { box: name, text }

  // A CodeField makes the edits for Enter and Tab itself, with no beforeinput, so they end a run.
  var is_typing = false

  task show_saved {
    restart on text

    if @draft != text {
      show(Version { box: name, text })
      box_history.supersede(@latest)
    }
  }

  task save_draft {
    restart on @draft

    if @draft != text { on.change(@draft) }
  }

  task show_restored {
    loop {
      await until box_history.restored?.box == name
      if box_history.take_restored() is some(version) {
        show(version)
        select(@id, version)
      }
    }
  }

  fn show(version: Version) {
    @draft = version.text
    @latest = version
  }

  fn note_selection(selection: (Int, Int)?) { @latest.selection = selection else return }

  fn record(edited: Version, is_typed: Bool) {
    box_history.record(@latest, edited, is_typed)
    show(edited)
  }

  action open(files: List<File>) {
    queue if running

    // They could be parts of one export, or one from each host.
    if files.size > 1 {
      toasts.show(
        "Nothing was read. Open one file at a time, or paste them one after another.",
        kind: :error,
      )
      return
    }

    file = files.first() else return
    contents = await Files.read_text(file) else {
      toasts.show("That file isn't UTF-8 text.", kind: :error)
      return
    }

    if @draft.is_blank() or await may_replace(name) {
      // A browser does the same to the line endings of text that's pasted.
      record(Version { box: name, text: contents.replace("\r\n", "\n").replace("\r", "\n") }, false)
    }
  }

  <section class="field ruled" aria-label={title}>
    <uploads.DropZone class="export-drop" on.files={open(value)}>
      <header>
        <h2 class="kicker">{title}</h2>
        <span class="row-count muted">{remark}</span>
        <uploads.FileButton
          class="ghost small"
          aria-label="Open a file: {title}"
          multiple={false}
          on.files={open(value)}
        >
          "Open a file"
        </uploads.FileButton>
      </header>
      <code_view.CodeField
        id="box-{@id}"
        aria-label={name}
        placeholder={example}
        value={edit @draft}
        marks={marks(text, problems)}
        on.paste={
          // The drop zone takes pasted files, but mustn't take the picture that comes with cells.
          content_types = event.files.map(file => Files.content_type(file))
          if not clipboard.has_files(event.text, content_types) { event.stop_propagation() }
        }
        on.keydown={note_selection(event.selection)}
        on.beforeinput={
          // An input method selects the word that it's composing.
          if not event.is_composing { note_selection(event.selection) }
          @is_typing = typing_inputs.has(event.input_type)
          box_history.hear_input(event)
        }
        on.input={
          edited = Version { box: name, text: value, selection: event.selection else (0, 0) }
          record(edited, replace(edit @is_typing, false))
        }
      />
    </uploads.DropZone>
    if not problems.is_empty() { <Problems problems={problems}/> }
  </section>
}

action select(id: Str, version: Version) {
  restart if running

  await next_draw()
  field = document.get_element_by_id("box-{id}")?.as<HTMLTextAreaElement>() else return
  (start, end) = version.selection
  field.set_selection_range(
    version.text.first_bytes(start).utf16_size(),
    version.text.first_bytes(end).utf16_size(),
  )

  // A field only scrolls to its selection as it takes the focus.
  field.blur()
  field.focus()
}

fn may_replace(name: Str) -> Bool {
  question = "Replace the {name.lower_ascii()}?"
  detail = "The file takes the place of all that's there, including any lines that you've mended."
  await dialog.confirm(question, detail: detail, accept: "Replace", is_destructive: true)
}

view Problems(problems: [Problem]) {
  <div class="problems" role="status">
    <ul>
      for problem in problems.first_items(problems_shown) {
        <li><b>"Line {problem.line}: "</b>{problem.message}</li>
      }
      if problems.size > problems_shown {
        <li>"And {(problems.size - problems_shown).with_commas()} more."</li>
      }
    </ul>
    <p class="muted">
      "A skipped line could hide a reader. Mend each one, or put # and a space in front of it."
    </p>
  </div>
}

fn marks(text: Str, problems: [Problem]) -> List<code_view.Mark> {
  lines = text.lines()
  problems.filter_map(problem => {
    code_view.Mark { line: problem.line, start: 0, end: (try lines.get(problem.line - 1)).size }
  })
}
