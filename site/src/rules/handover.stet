// The plain text that she copies into a ticket. Addresses are in full, and no list is cut short.
import ./callouts { Callout }
import ./changes { Change }
import ./finding { Finding }
import ./headline
import ./hosts { Hosts }
import ./plan { Plan }
import ./report { Report }

pub fn write(hosts: Hosts, report: Report, plan: Plan, changes: [Change]) -> Text {
  var open = List<Text>(), accepted = List<Text>()
  for address in report.findings.keys()
      .sorted_by(address => Int(report.findings[address].verdict)) {
    found = report.findings[address]
    if plan.leaves_open(found) { open.push(describe(found)) }
    if plan.accepts(found) { accepted.push(describe(found)) }
  }

  lead = if changes.is_empty() { "If the mail moved now" } else { "With the changes below" }
  sections = [
    "{lead}, {headline.plain(report)}.\n{headline.standfirst(report)}\n",
    section(
      "Changes to make on the new host",
      changes.map(change => "[ ] {change.address}: {change.instruction()}"),
    ),
    section("Still to decide", open),
    section("Accepted as intended", accepted),
    section("Would start receiving mail", callouts.all(hosts, report).map(call_out)),
  ]
  sections.join("\n")
}

fn section(title: Str, items: [Text]) -> Text {
  "{title.upper_ascii()} ({items.size})\n{items.map(item => "- {item}\n").join("")}"
}

fn describe(found: Finding) -> Text {
  facts = [
    ("loops through", found.after.circle),
    ("bounces at", found.after.dead_ends.keys()),
    ("starts reaching", found.gained.keys()),
    ("stops reaching", found.lost.keys()),
  ]
  var text = "{found.address}: {found.verdict.name}"
  for (verb, addresses) in facts {
    if not addresses.is_empty() { text.add("; {verb} {addresses.join(", ")}") }
  }

  text
}

fn call_out(callout: Callout) -> Text {
  sources = callout.direct + callout.caught.map(address => "{address} (by catch-all)")
  place = if callout.is_outside { " (outside)" } else { "" }
  "{callout.reader}{place}: mail for {sources.join(", ")}"
}
