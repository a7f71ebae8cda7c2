// The boxes for the exports and the renames, with the lines that can't be read explained.
import ../rules/edits { Box, Version }
import ../rules/export { Export, Problem }
import ../rules/words
import ../state/boxes
import ../state/renaming
import ./box_editor { BoxEditor }
import ./file_zone { FileZone }

const problems_shown = 5

const export_example = """
  ann@example.com    mailbox
  sales@example.com  group      ann@example.com
  *@example.com      catch-all  sales@example.com
  """

const renames_example = """
  ann@example.com  ann.lee@example.com
  *@old.example    *@new.example
  """

pub view ExportBox(box: Box, found: Export) {
  remark = if boxes.text_in(box).is_blank() { "" } else { words.address_count(found.rows.size) }

  <PasteBox box={box} remark={remark} example={export_example} problems={found.problems}/>
}

pub view RenamesBox() {
  <PasteBox
    box={:renames}
    remark="Optional"
    example={renames_example}
    problems={renaming.list.problems}
  />
}

view PasteBox(box: Box, remark: Str, example: Str, problems: [Problem]) {
  <section class="field ruled" aria-label={box.title}>
    <FileZone box={box} on.open={boxes.change(Version { box, text: value })}>
      view heading() {
        <h2 class="kicker">{box.title}</h2>
        <span class="row-count muted">{remark}</span>
      }
      <BoxEditor box={box} example={example} problems={problems}/>
    </FileZone>
    if not problems.is_empty() { <Problems problems={problems}/> }
  </section>
}

view Problems(problems: [Problem]) {
  <div class="problems" role="status">
    <ul>
      for problem in problems.first_items(problems_shown) {
        <li><b>"Line {problem.line}: "</b>{problem.message}</li>
      }
      if problems.size > problems_shown {
        <li>"And {(problems.size - problems_shown).with_commas()} more."</li>
      }
    </ul>
    <p class="muted">
      "A skipped line could hide a reader. Mend each one, or put # and a space in front of it."
    </p>
  </div>
}
