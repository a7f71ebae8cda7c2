// The headline and the line under it, which are both made from a report's counts.
import ./finding { Verdict }
import ./report { Report }
import ./words

pub data Clause { key verdict: Verdict, count: Int }

// The headline names all the trouble that there is, and only gives good news if there's none.
pub fn clauses(report: Report) -> List<Clause> {
  spec trouble = report.count(:bouncing) + report.count(:looping) + report.count(:rerouted)
  claim every clause in result {
    clause.count == report.count(clause.verdict) and clause.count > 0
  }

  claim every clause in result { clause.verdict.is_trouble == (trouble > 0) }
  claim every verdict: Verdict {
    if verdict.is_trouble and report.count(verdict) > 0 {
      any clause in result { clause.verdict == verdict }
    }
  }

  claim every verdict: Verdict {
    if trouble == 0 and report.count(verdict) > 0 {
      any clause in result { clause.verdict == verdict }
    }
  }

  // No address is counted in two clauses.
  claim every later in 0..result.size {
    every earlier in 0..later { result[earlier].verdict != result[later].verdict }
  }

  counted = Verdict.all.map(verdict => Clause { verdict, count: report.count(verdict) })
  has_trouble = counted.any(clause => clause.verdict.is_trouble and clause.count > 0)
  counted.filter(clause => clause.count > 0 and clause.verdict.is_trouble == has_trouble)
}

// Only the first clause says what's being counted.
pub fn Clause.wording(self, is_first: Bool) -> Text {
  subject = if is_first { words.address_count(@count) } else { @count.with_commas() }
  match @verdict {
    :bouncing => "{subject} would bounce"
    :looping => "{subject} would loop"
    :rerouted => "{subject} would reach different people"
    :new => "{subject} {words.is_or_are(@count)} new"
    :unchanged => "{subject} {words.is_or_are(@count)} unchanged"
  }
}

pub fn plain(report: Report) -> Text {
  parts = clauses(report)
  words.series(List.filled_by(parts.size, i => parts[i].wording(i == 0)))
}

// Accounts for the addresses that the headline leaves out.
pub fn standfirst(report: Report) -> Text {
  opening = "Of {words.address_count(report.findings.size)} in all"
  if not clauses(report).any(clause => clause.verdict.is_trouble) {
    return "{opening}, none is bouncing, looping or rerouted."
  }

  rest = [Verdict.unchanged, :new].map(verdict => {
    count = report.count(verdict)
    if count == 0 { "none is {verdict.name}" } else { Clause { verdict, count }.wording(false) }
  })

  "{opening}, {words.series(rest)}."
}

pub fn progress(open: Int, accepted: Int) -> Text {
  if open == 0 {
    return if accepted == 0 { "" } else { "Every difference is accepted." }
  }

  left = "{words.counted(open, "difference needs", "differences need")} a decision"
  if accepted == 0 { return "{left}." }
  "{left}, and {accepted.with_commas()} {words.is_or_are(accepted)} accepted."
}

pub fn already_broken(count: Int) -> Text {
  "{words.counted(count, "address was", "addresses were")} already broken before the move."
}
