// What a fix would do, so that it can be said before the fix is tried.
import ./addresses
import ./difference { Difference }
import ./finding { Finding, Verdict }
import ./hosts { Hosts }
import ./plan { Fix }
import ./report { Report }
import ./words

const most_named = 4

pub data Effect {
  mended: List<Text> = [],
  // Addresses whose mail would go somewhere else, but still not where it went on the old host.
  disturbed: Map<Verdict, List<Text>> = Map(),
  // An address that neither host would list. It has no verdict, as the catch-all stands for it.
  left_to_catch_all: Text? = none,
  // People whom this fix would give mail that they didn't get on the old host.
  new_readers: Set<Text> = Set(),
}

pub fn of(hosts: Hosts, report: Report, fix: Fix) -> Effect {
  var fixed = copy hosts, effect = Effect {}
  fixed.set_row(fix.address, fix.row)

  // A new catch-all hasn't been visited yet, and a rename that starts or stops applying changes who
  // the readers of other mail are.
  affects_all = addresses.is_catch_all(fix.address)
    or fixed.renamed_from(fix.address) != hosts.renamed_from(fix.address)
  for address in affected_by(report, fix, affects_all) {
    now = finding.examine(fixed, address)
    is_caught = not fixed.lists(address) and fixed.after.fate(address) == :passed_on
    match report.findings.get(address) {
      some(was) => effect.add(was, now, is_caught)
      none => effect.add(finding.examine(hosts, address), now, is_caught)
    }
  }

  effect
}

// Most rows only matter to the mail that visits them.
fn affected_by(report: Report, fix: Fix, affects_all: Bool) -> Set<Text> {
  var affected = Set.of([fix.address])
  for address, found in report.findings {
    if affects_all or found.after.visited.has(fix.address) { affected.add(address) }
  }

  affected
}

fn Effect.add(edit self, was: Finding, now: Finding, is_caught: Bool) {
  if not now.is_expected { @new_readers.add_all(now.gained.difference(was.gained)) }
  if is_caught {
    @left_to_catch_all = now.address
    return
  }

  if not now.is_difference() {
    if was.is_difference() { @mended.push(now.address) }
  } else if was.is_expected or Difference(now) != Difference(was) {
    @disturbed.get_or_insert(now.verdict, []).push(now.address)
  }
}

pub fn Effect.benefit(self, home: Str) -> Text {
  if @mended.is_empty() {
    "Mends no address by itself."
  } else {
    "Mends {words.name_some(@mended, home, most_named)}."
  }
}

pub fn Effect.warnings(self, home: Str) -> List<Text> {
  var warnings = @disturbed.map((verdict, all) => {
    names = words.name_some(all, home, most_named)
    if verdict == :new { "Counts {names} as new." } else { "Leaves {names} {verdict.name}." }
  })

  if @left_to_catch_all is some(address) {
    warnings.push("Leaves {words.name(address, home)} to the catch-all.")
  }

  if not @new_readers.is_empty() {
    warnings.push("Gives new mail to {words.name_some(@new_readers.keys(), home, most_named)}.")
  }

  warnings
}

pub fn Effect.summary(self, home: Str) -> Text { ([@benefit(home)] + @warnings(home)).join(" ") }
