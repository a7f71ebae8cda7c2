// The changes that remain to be made on the new host, ready to copy out.
import browser
import fields
import icons { Icon }
import extra/code_view
import extra/data_table
import widgets/toasts
import ../rules/export
import ../rules/handover
import ../rules/headline
import ../rules/words
import ../state/comparison
import ../state/decisions
import ../state/moving
import ./rename_lists { AppliedRenames, IdleLines }
import ./set_aside { SetAsideFixes }

data Chore { address: Text, instruction: Text }
pub Chore is fields.Fields

pub view ChangesScreen() {
  live count = comparison.remaining_changes.size
  live note = handover.write(
    comparison.hosts, comparison.report, decisions.current, comparison.remaining_changes,
    comparison.set_aside, moving.all_domains, comparison.renames,
  )

  <div class="changes">
    <h1>
      if @count == 0 { "No changes" } else { {words.counted(@count, "change", "changes")} }
      " to make on the new host"
      if @count == 0 and comparison.open_count > 0 { " yet" }
    </h1>
    <p class="standfirst">
      <b>{headline.progress(comparison.open_count, comparison.accepted_count)}</b>
      " Each fix that you try is listed here, until you paste an export that already has it."
    </p>
    <div class="row">
      <button class="primary" on.click={copy_out(@note)}>
        <Icon name={icons.clipboard}/>"Copy the changes"
      </button>
      <button on.click={download_fixed_list()}>
        <Icon name={icons.download}/>"Download the fixed list"
      </button>
    </div>
    if @count > 0 { <ChangeTable/> }
    if not comparison.set_aside.is_empty() { <SetAsideFixes/> }
    if not comparison.renames.idle.is_empty() { <IdleLines/> }
    if not comparison.renames.applied.is_empty() { <AppliedRenames/> }
    <code_view.Code text={@note} title="What gets copied" line_numbers={false} wrap={true}/>
  </div>
}

view ChangeTable() {
  live chores = comparison.remaining_changes.map(change => Chore {
    address: change.address,
    instruction: change.instruction(),
  })

  live columns = [
    data_table.column("address", "Address", width: 280),
    data_table.column("instruction", "What to do", cell_class: "instruction"),
    data_table.actions_column("Take back", width: 120),
  ]
  live table = data_table.table(@chores, chore => chore.address, @columns, is_paged: false)

  <data_table.Table table={@table} label="Changes" style.max-height="60vh">
    view cell(chore, field) {
      if field == "actions" {
        <button
          class="small"
          aria-label="Take back {chore.address}"
          on.click={decisions.drop_fix(chore.address)}
        >
          "Take back"
        </button>
      } else {
        {@table.cell_text(chore, field)}
      }
    }
  </data_table.Table>
}

action copy_out(note: Text) {
  skip if running

  if await Clipboard.write(note) {
    toasts.show("Copied.", kind: :success)
  } else {
    toasts.show("This browser wouldn't copy it. Select the text below instead.", kind: :error)
  }
}

fn download_fixed_list() {
  Files.download(File([export.write(comparison.fixed_list)], "new-host-fixed.txt"))
}
