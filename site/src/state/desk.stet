// Starting a new piece of work.
import widgets/dialog
import ../rules/sample
import ./browsing
import ./decisions
import ./moving
import ./pasted
import ./renaming
import ./work

// The parts of her work that the page saves. To add one, add a case. The compiler then asks for it
// in both matches.
type Part = exports | renames | ticks | plan

fn is_her_own(part: Part) -> Bool {
  match part {
    :exports => pasted.has_own_work
    :renames => renaming.has_own_work
    :ticks => moving.has_own_work
    :plan => decisions.has_own_work
  }
}

fn erase(part: Part) {
  match part {
    :exports => pasted.clear()
    :renames => renaming.clear()
    :ticks => moving.clear()
    :plan => decisions.clear()
  }
}

live has_own_work = Part.all.any(is_her_own)

pub live can_start_over = @has_own_work or pasted.is_sample

pub action open_sample() {
  skip if running

  if await may_discard("Open the made-up pair?") { begin(sample.old_text, sample.new_text) }
}

pub action start_over() {
  skip if running

  if await may_discard("Start over?") { begin("", "") }
}

fn may_discard(question: Str) -> Bool {
  claim not result or not old @has_own_work or dialog.confirm returned true

  if not @has_own_work { return true }
  detail = "This erases both exports, your renames, ticks and fixes, and what you've accepted from this browser."
  await dialog.confirm(question, detail: detail, accept: "Erase", is_destructive: true)
}

fn begin(old_text: Str, new_text: Str) {
  for part in Part.all { erase(part) }
  pasted.set_old(old_text)
  pasted.set_new(new_text)
  work.count_another()
  browsing.show_differences()
  browsing.go_to(if moving.is_ready { :findings } else { :exports })
}
