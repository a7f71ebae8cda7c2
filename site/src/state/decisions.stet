// The fixes and the accepted differences, with Undo. They're kept in this browser.
import storage
import extra/undo
import ../rules/finding { Finding }
import ../rules/plan { Fix, Plan }
import ./pasted
import ./work

const key = "plan"

var history = undo.History<Plan>.new(max_steps: 200)

// Undo would erase what another tab has just decided.
live store = storage.slot(key, Plan(), on.outside_change: @history.clear())
live keeper = work.keeper(key, @store)

pub live current = @store.value
pub live can_undo = @history.can_undo()
pub live can_redo = @history.can_redo()

pub fn try_fix(fix: Fix) { change(it => it.try_fix(fix, pasted.new_export.rows)) }
pub fn drop_fix(address: Str) { change(it => it.drop_fix(address)) }
pub fn accept(found: Finding) { change(it => it.accept(found)) }
pub fn reopen(address: Str) { change(it => it.reopen(address)) }

// However many there are, it's one step to undo.
pub fn accept_all(findings: [Finding]) {
  change(it => {
    for found in findings { it.accept(found) }
  })
}

fn change(make_change: fn(edit Plan)) {
  var next = copy @current
  make_change(edit next)
  if next == @current { return }
  @history.record(@current)
  @store.set(next)
}

pub fn step_back() {
  var next = copy @current
  if @history.undo(edit next) { @store.set(next) }
}

pub fn step_forward() {
  var next = copy @current
  if @history.redo(edit next) { @store.set(next) }
}

// Start over leaves nothing to undo or redo, whichever tab it's pressed in.
task forget_steps {
  restart on work.number

  @history.clear()
}

pub live has_own_work = @current != Plan() or @keeper.has_leftovers

pub fn clear() { @keeper.erase(Plan()) }
