// Where she says which of the exports' domains are moving.
import extra/data_table
import ../state/moving

pub view DomainTicks() {
  live columns = [
    data_table.column("name", "Domain"),
    data_table.column("address_count", "Addresses", width: 120, numeric: true),
    data_table.column("is_moving", "Moving", sortable: false, width: 90),
  ]
  live table =
    data_table.table(moving.all_domains, domain => domain.name, @columns, is_paged: false)

  <section class="domains ruled">
    <div>
      <h2 class="kicker">"Which domains are moving?"</h2>
      <p class="muted">
        "Untick a guest's domain, or one that's staying behind. Until you do, a new reader there "
        "can look like a bounce. An unticked domain's rows and fixes are left out on both hosts, "
        "and its addresses are taken for outside inboxes."
      </p>
    </div>
    <data_table.Table table={@table} label="Domains" style.max-height="16rem">
      view cell(domain, field) {
        if field == "is_moving" {
          <input
            type="checkbox"
            aria-label="{domain.name} is moving"
            checked={domain.is_moving}
            on.change={moving.tick(domain.name, checked)}
          />
        } else {
          {@table.cell_text(domain, field)}
        }
      }
    </data_table.Table>
  </section>
}
