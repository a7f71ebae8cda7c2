// Which part of the work is on the screen.
import ../rules/finding { Verdict }
import ../rules/shortlist { Query }
import ./moving

pub table Screen | label: Str {
  exports        | "Exports"
  findings       | "Findings"
  changes        | "Changes"
}

var chosen: Screen = if moving.is_ready { :findings } else { :exports }
pub var query = Query.differences

pub live screen: Screen = if moving.is_ready { @chosen } else { :exports }

// Another tab can spoil an export. The screen mustn't then jump away as she finishes mending it.
task stay_at_exports {
  run while not moving.is_ready

  @chosen = :exports
}

pub fn go_to(next: Screen) {
  @chosen = next
  Window.scroll_to("sheet")
}

pub fn show_differences() { @query = :differences }

// Picking a count a second time goes back to all the differences.
pub fn toggle_verdict(verdict: Verdict) {
  @query = if @query == :verdict(verdict) { :differences } else { :verdict(verdict) }
}

// A search looks through every verdict, so that a filter can't hide what's being looked for.
pub fn search(text: Str) {
  @query = if text.is_empty() { :differences } else { :search(text) }
}

pub fn show(wanted: Query) { @query = wanted }
