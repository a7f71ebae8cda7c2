// Reads a file that's chosen for a box, or dropped or pasted on it.
import browser
import uploads
import widgets/dialog
import widgets/toasts
import ../rules/edits { Box }
import ../state/boxes

// `heading` goes beside the button, and the children below it.
pub view FileZone(box: Box, heading: view(), children: view(), on.open: Text) {
  action open(files: List<File>) {
    queue if running

    // They could be parts of one export, or one from each host.
    if files.size > 1 {
      toasts.show(
        "Nothing was read. Open one file at a time, or paste them one after another.",
        kind: :error,
      )
      return
    }

    file = files.first() else return
    contents = await Files.read_text(file) else {
      toasts.show("That file isn't UTF-8 text.", kind: :error)
      return
    }

    if boxes.text_in(box).is_blank() or await may_replace(box) {
      // A browser does the same to the line endings of text that's pasted. This isn't awaited, so
      // that it does nothing if the box has gone, as it has after Start over.
      _ = on.open(contents.replace("\r\n", "\n").replace("\r", "\n"))
    }
  }

  <uploads.DropZone class="file-zone" on.files={open(value)}>
    <header>
      heading()
      <uploads.FileButton
        class="ghost small"
        aria-label="Open a file: {box.title}"
        multiple={false}
        on.files={open(value)}
      >
        "Open a file"
      </uploads.FileButton>
    </header>
    children()
  </uploads.DropZone>
}

fn may_replace(box: Box) -> Bool {
  question = "Replace the {box.label.lower_ascii()}?"
  detail = "The file takes the place of all that's there, including any lines that you've mended."
  await dialog.confirm(question, detail: detail, accept: "Replace", is_destructive: true)
}
