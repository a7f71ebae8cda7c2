// The renames that apply, and the lines that rename nobody.
import extra/data_table
import ../state/comparison

pub view AppliedRenames() {
  live columns = [data_table.column("from", "Old address"), data_table.column("to", "New address")]
  live table =
    data_table.table(comparison.renames.applied, rename => rename.from, @columns, is_paged: false)

  <section class="applied stack">
    <h2>{comparison.renames.applied_count()}</h2>
    <p class="muted">
      "Each pair is taken to be one reader, so a wrong one can hide a new reader."
    </p>
    <data_table.Table table={@table} label="Renames that apply" style.max-height="60vh"/>
  </section>
}

pub view IdleLines() {
  live columns = [
    data_table.column("number", "Line", width: 90, numeric: true),
    data_table.column("from", "Old address", width: 260),
    data_table.column("to", "New address", width: 260),
    data_table.column("why", "Why it does nothing", cell_class: "why"),
  ]
  live table =
    data_table.table(comparison.renames.idle, line => line.from, @columns, is_paged: false)

  <section class="idle stack">
    <h2>{comparison.renames.idle_count()}</h2>
    <data_table.Table table={@table} label="Lines that rename nobody" style.max-height="60vh"/>
  </section>
}
