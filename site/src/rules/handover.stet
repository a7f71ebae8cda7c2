// The plain text that she copies into a ticket. Addresses are in full, and no list is cut short.
import ./callouts { Callout }
import ./changes { Change }
import ./domains { Domain }
import ./finding { Finding }
import ./headline
import ./hosts { Hosts }
import ./plan { Plan, SetAside }
import ./rename_summary { RenameSummary }
import ./report { Report }
import ./words

pub fn write(
  hosts: Hosts,
  report: Report,
  plan: Plan,
  changes: [Change],
  set_aside: [SetAside],
  all_domains: [Domain],
  renames: RenameSummary = RenameSummary {},
) -> Text {
  var open = List<Text>(), accepted = List<Text>(), already_broken = List<Text>()
  for address in report.findings.keys()
      .sorted_by(address => Int(report.findings[address].verdict)) {
    found = report.findings[address]
    if plan.leaves_open(found) { open.push(describe(found)) }
    if plan.accepts(found) { accepted.push(describe(found)) }
    if found.is_already_broken { already_broken.push(describe(found)) }
  }

  lead = if changes.is_empty() { "If the mail moved now" } else { "With the changes below" }
  scope = domains.note(all_domains).map(note => "{note}\n") else ""
  var sections: List<Text> = [
    "{lead}, {headline.plain(report)}.\n{headline.standfirst(report)}\n{scope}",
    section(
      "Changes to make on the new host",
      changes.map(change => "[ ] {change.address}: {change.instruction()}"),
    ),
  ]
  if not set_aside.is_empty() {
    sections.push(section("Fixes set aside, not to be made", set_aside.map(describe_set_aside)))
  }

  sections += [
    section("Still to decide", open),
    section("Accepted as intended", accepted),
    section("Would start receiving mail", callouts.all(hosts, report).map(call_out)),
  ]
  if not already_broken.is_empty() {
    sections.push(section("Already broken before the move", already_broken))
  }

  if not report.expected.is_empty() {
    expected = report.expected.map(address => describe(report.findings[address]))
    sections.push(section("Renamed mailboxes' new addresses, as expected", expected))
  }

  if not renames.is_empty() {
    sections += [
      section(
        "Renames that apply",
        renames.applied.map(rename => "{rename.from} is now {rename.to}"),
      ),
      section(
        "Lines that rename nobody",
        renames.idle.map(line => "Line {line.number}, {line.from} {line.to}: {line.why}"),
      ),
    ]
  }

  sections.join("\n")
}

fn section(title: Str, items: [Text]) -> Text {
  claim every item in items { result.contains("- {item}\n") }

  "{title.upper_ascii()} ({items.size})\n{items.map(item => "- {item}\n").join("")}"
}

fn describe_set_aside(aside: SetAside) -> Text {
  asked = words.row_or_none(aside.address, aside.asked)
  present = words.row_or_none(aside.address, aside.present)
  "{aside.address}: asked for {asked}; the export now has {present}"
}

fn describe(found: Finding) -> Text {
  claim every reader in found.gained { result.contains(reader) }
  claim every reader in found.lost { result.contains(reader) }
  claim every end in found.after.dead_ends { result.contains(end) }
  claim every stop in found.after.looped { result.contains(stop) }

  facts = [
    ("loops through", found.after.looped.keys()),
    ("bounces at", found.after.dead_ends.keys()),
    ("starts reaching", found.gained.keys()),
    ("stops reaching", found.lost.keys()),
  ]
  var text = "{found.address}: {found.verdict.name}"
  for at, (verb, addresses) in facts {
    invariant every i in 0..at {
      every address in facts[i].1 { text.contains(address) }
    }

    if not addresses.is_empty() { text.add("; {verb} {addresses.join(", ")}") }
  }

  text
}

fn call_out(callout: Callout) -> Text {
  claim result.starts_with(callout.reader)
  claim every address in callout.direct { result.contains(address) }
  claim every address in callout.caught { result.contains("{address} (by catch-all)") }

  sources = callout.direct + callout.caught.map(address => "{address} (by catch-all)")
  place = if callout.is_outside { " (outside)" } else { "" }
  "{callout.reader}{place}: mail for {sources.join(", ")}"
}
