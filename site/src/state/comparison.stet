// What the page has worked out from the exports and the decisions.
import ../rules/changes
import ../rules/domains
import ../rules/rename_summary
import ../rules/report { Report }
import ./decisions
import ./moving
import ./pasted
import ./renaming

pub live hosts = decisions.current.laid_over(moving.hosts)
pub live report = Report(@hosts)
pub live remaining_changes = changes.between(moving.hosts.after.rows, @hosts.after.rows)
pub live set_aside = decisions.current.set_aside(moving.hosts)
pub live renames = rename_summary.of(@hosts, renaming.list, moving.unticked)

pub live fixed_list = changes.in_working_order(
  pasted.new_export.rows,
  domains.with_left_out(@hosts.after.rows, pasted.new_export.rows, moving.unticked),
)

pub live accepted_count = @report.findings.count((_, found) => decisions.current.accepts(found))
pub live open_count = @report.findings.count((_, found) => decisions.current.leaves_open(found))
pub live already_broken_count = @report.findings.count((_, found) => found.is_already_broken)
