// What the page has worked out from the exports and the decisions.
import ../rules/hosts { Hosts }
import ../rules/report { Report }
import ./decisions
import ./pasted

pub live hosts = Hosts(pasted.old_export.rows, pasted.new_export.rows)
pub live report = Report(@hosts)

pub live accepted_count = @report.findings.count((_, found) => decisions.current.accepts(found))
pub live open_count = @report.findings.count((_, found) => decisions.current.leaves_open(found))
