// Starting a new piece of work.
import storage
import widgets/dialog
import ../rules/plan { Plan }
import ../rules/sample
import ./browsing
import ./decisions
import ./moving
import ./pasted
import ./renaming

// Counts the pieces of work that she has begun. It's saved so that every tab hears of a new one,
// and drops the undo steps that could bring the last one back.
live begun = storage.slot("begun", 0, on.outside_change: decisions.forget_steps())

pub live work_number = @begun.value

live has_own_work = not (pasted.is_empty or pasted.is_sample)
  or decisions.current != Plan()
  or not moving.unticked.is_empty()
  or not renaming.text.is_blank()

pub action open_sample() {
  skip if running

  if await may_discard("Open the made-up pair?") { begin(sample.old_text, sample.new_text) }
}

pub action start_over() {
  skip if running

  if await may_discard("Start over?") { begin("", "") }
}

fn may_discard(question: Str) -> Bool {
  claim not result or not old @has_own_work or dialog.confirm returned true

  if not @has_own_work { return true }
  detail = "This erases both exports, your renames, ticks and fixes, and what you've accepted from this browser."
  await dialog.confirm(question, detail: detail, accept: "Erase", is_destructive: true)
}

fn begin(old_text: Str, new_text: Str) {
  decisions.clear()
  moving.clear()
  renaming.set("")
  pasted.set_old(old_text)
  pasted.set_new(new_text)
  @begun.change(count => count += 1)
  browsing.show_differences()
  browsing.go_to(if moving.is_ready { :findings } else { :exports })
}
