// All that's drawn for one address.
import ./causes
import ./drawing { Line }
import ./finding { Finding, Verdict }
import ./hosts { Hosts }
import ./words

pub data Figure {
  name: Text,
  verdict: Verdict,
  roles: Text,
  note: Text,
  before: List<Line>,
  after: List<Line>,
}

pub fn Figure.new(hosts: Hosts, found: Finding) -> Figure {
  (was, now) = (hosts.before.role(found.address), hosts.after.role(found.address))
  Figure {
    name: words.name(found.address, hosts.home),
    verdict: found.verdict,
    roles: if was == now { "{now} on both" } else { "{was} → {now}" },
    note: causes.explain(hosts, found),
    before: drawing.before(hosts, found),
    after: drawing.after(hosts, found),
  }
}
