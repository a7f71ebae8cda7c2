// The fixes that the new export has moved on from, each to be tried again or taken back.
import fields
import extra/data_table
import ../rules/plan { Fix }
import ../rules/words
import ../state/comparison
import ../state/decisions

data Entry { address: Text, asked: Text, present: Text }
pub Entry is fields.Fields

pub view SetAsideFixes() {
  live entries = comparison.set_aside.map(aside => Entry {
    address: aside.address,
    asked: words.row_or_none(aside.address, aside.asked),
    present: words.row_or_none(aside.address, aside.present),
  })

  live columns = [
    data_table.column("address", "Address", width: 280),
    data_table.column("asked", "It asked for", cell_class: "spelled"),
    data_table.column("present", "The export now has", cell_class: "spelled"),
    data_table.actions_column("Try again or take back", width: 220),
  ]
  live table = data_table.table(@entries, entry => entry.address, @columns, is_paged: false)

  <section class="set-aside stack">
    <h2>{words.fixes_set_aside(@entries.size)}</h2>
    <p class="muted">
      "A fix only applies to the row that you tried it on. "
      "Try again replaces what the export now has."
    </p>
    <data_table.Table table={@table} label="Set aside" style.max-height="60vh">
      view cell(entry, field) {
        if field == "actions" {
          <button
            class="small"
            aria-label="Try again {entry.address}"
            on.click={try_again(entry.address)}
          >
            "Try again"
          </button>
          " "
          <button
            class="small"
            aria-label="Take back {entry.address}"
            on.click={decisions.drop_fix(entry.address)}
          >
            "Take back"
          </button>
        } else {
          {@table.cell_text(entry, field)}
        }
      }
    </data_table.Table>
  </section>
}

fn try_again(address: Str) {
  aside = comparison.set_aside.first_where(other => other.address == address) else return
  decisions.try_fix(Fix { address, row: aside.asked })
}
