// The five counts, each with up to three rows of envelopes. Pressing one draws just its addresses.
import ../rules/finding { Verdict }
import ../state/browsing
import ../state/comparison
import ../state/decisions

const envelopes_in_a_row = 7
const most_envelopes = 3 * envelopes_in_a_row

pub view Tally() {
  live largest = Verdict.all.map(verdict => comparison.report.count(verdict)).max() else 0
  live scale = max(1, @largest.ceil_div(most_envelopes))

  <div class="tally" role="group" aria-label="Counts">
    for verdict in Verdict.all {
      count = comparison.report.count(verdict)
      <button
        class="count plain"
        aria-pressed={browsing.query == :verdict(verdict)}
        on.click={browsing.toggle_verdict(verdict)}
        data-verdict={verdict}
        class.zero={count == 0}
      >
        <b>{count.with_commas()}</b>
        " "
        <span class="kicker">{verdict.label}</span>
        <span class="envelopes" style.--columns={envelopes_in_a_row}>
          solid = (count - accepted_among(verdict)).ceil_div(@scale)
          for i in 0..count.ceil_div(@scale) { <Envelope is_hollow={i >= solid}/> }
        </span>
      </button>
    }
  </div>
  <p class="scale muted">
    if @scale == 1 {
      "Each envelope is one address."
    } else {
      "Each envelope is up to {@scale} addresses."
    }
    if comparison.accepted_count > 0 { " Hollow ones are accepted." }
  </p>
}

fn accepted_among(verdict: Verdict) -> Int {
  comparison.report.findings.count(
    (_, found) => found.verdict == verdict and decisions.current.accepts(found)
  )
}

view Envelope(is_hollow: Bool) {
  <svg class.hollow={is_hollow} viewBox="0 0 18 13" aria-hidden="true">
    <rect width="18" height="13" rx="1"/>
    <path d="M0 1 9 8 18 1"/>
  </svg>
}
