// What the page has worked out from the exports.
import ../rules/hosts { Hosts }
import ../rules/report { Report }
import ./pasted

pub live hosts = Hosts(pasted.old_export.rows, pasted.new_export.rows)
pub live report = Report(@hosts)
