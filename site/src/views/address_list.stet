// The figures for the addresses that differ.
import ../rules/figure { Figure }
import ../state/comparison
import ./route_figure { ColumnHeads, RouteFigure }

pub view AddressList() {
  live differing = comparison.report.findings.values().filter(found => found.verdict != :unchanged)

  <section aria-label="Addresses">
    <ColumnHeads/>
    for found in @differing.sorted_by(found => Int(found.verdict)) {
      <RouteFigure figure={Figure(comparison.hosts, found)}/>
    }
  </section>
}
