// Generated exports. There are so few names that loops, dead ends and catch-alls are common.
import ./rows { Kind, Row, Rows }

pub table Name | address: Str {
  ann          | "ann@x.test"
  bo           | "bo@x.test"
  cy           | "cy@x.test"
  di           | "di@y.test"
  anyone       | "*@x.test"
  anyone_at_y  | "*@y.test"
}

pub type Listing = List<(Name, Kind, List<Name>)>

pub fn rows_from(listing: Listing) -> Rows {
  var rows: Rows = Map()
  for (name, kind, targets) in listing {
    people = targets.filter(target => target is not :anyone | :anyone_at_y)
    row = Row(kind, people.map(target => target.address))
    if row.flaw(name.address) is none { rows[name.address] = row }
  }

  rows
}
