// Starting a new piece of work.
import storage
import widgets/dialog
import ../rules/plan { Plan }
import ../rules/sample
import ./browsing
import ./decisions
import ./moving
import ./pasted
import ./renaming

const slot_keys: List<Text> = ["exports", "renames", "ticks", "plan"]

// Where a slot keeps a copy of a text that it couldn't read in full, when it saves over it.
const spare_keys = slot_keys.map(key => "{key}.unread") + slot_keys.map(key => "{key}.replaced")

// Counts the pieces of work that she has begun. It's saved so that every tab hears of a new one,
// and drops the undo steps that could bring the last one back.
live begun = storage.slot("begun", 0, on.outside_change: decisions.forget_steps())

pub live work_number = @begun.value

// Another version of the page may have saved work that this one can't read.
var has_unread_work = false

task look_for_unread_work {
  restart on @work_number

  @has_unread_work = pasted.is_unreadable
    or renaming.is_unreadable
    or moving.is_unreadable
    or decisions.is_unreadable
    or spare_keys.any(key => Storage.get(:local, key) is not none)
}

live has_own_work = not (pasted.is_empty or pasted.is_sample)
  or decisions.current != Plan()
  or not moving.unticked.is_empty()
  or not renaming.text.is_blank()
  or @has_unread_work

pub live can_start_over = @has_own_work or pasted.is_sample

pub action open_sample() {
  skip if running

  if await may_discard("Open the made-up pair?") { begin(sample.old_text, sample.new_text) }
}

pub action start_over() {
  skip if running

  if await may_discard("Start over?") { begin("", "") }
}

fn may_discard(question: Str) -> Bool {
  claim not result or not old @has_own_work or dialog.confirm returned true

  if not @has_own_work { return true }
  detail = "This erases both exports, your renames, ticks and fixes, and what you've accepted from this browser."
  await dialog.confirm(question, detail: detail, accept: "Erase", is_destructive: true)
}

fn begin(old_text: Str, new_text: Str) {
  // Emptying a slot would leave any text that it can't read.
  for key in slot_keys + spare_keys { _ = Storage.set(:local, key, none) }
  decisions.clear()
  moving.clear()
  renaming.set("")
  pasted.set_old(old_text)
  pasted.set_new(new_text)
  @begun.change(count => count += 1)
  browsing.show_differences()
  browsing.go_to(if moving.is_ready { :findings } else { :exports })
}
