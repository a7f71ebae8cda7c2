// What the page has worked out from the exports and the decisions.
import ../rules/changes
import ../rules/hosts { Hosts }
import ../rules/report { Report }
import ./decisions
import ./pasted

live unfixed = Hosts(pasted.old_export.rows, pasted.new_export.rows)
pub live hosts = decisions.current.laid_over(@unfixed)
pub live report = Report(@hosts)
pub live remaining_changes = changes.between(pasted.new_export.rows, @hosts.after.rows)
pub live set_aside = decisions.current.set_aside(@unfixed)

pub live accepted_count = @report.findings.count((_, found) => decisions.current.accepts(found))
pub live open_count = @report.findings.count((_, found) => decisions.current.leaves_open(found))
