// The steps that Ctrl+Z takes back in the boxes. Each has whole texts, so none can be mixed.

// `title` is a box's heading, and `label` names its field.
pub table Box | title: Str | label: Str {
  old_host    | "Old host" | "Old host's export"
  new_host    | "New host" | "New host's export"
  renames     | "Renames"  | "Renames"
}

// The byte offsets at which it starts and ends.
pub type Selection = (Int, Int)

pub data Version { box: Box, text: Text, selection: Selection = (0, 0) }

data Step { before: Version, after: Version }

// The boxes share one list of steps, as a browser's fields do. A run of typing is open while the
// next keystroke may still join the last step.
pub type Edits { done: List<Step> = [], undone: List<Step> = [], is_run_open: Bool = false }

pub fn Edits.new() -> Edits { Edits {} }

// Typing that carries on from where the last key left off is part of the same step.
pub fn Edits.record(edit self, before: Version, after: Version, is_keystroke: Bool) {
  if is_keystroke and @is_run_open and edit @done.last() is some(last) and last.after == before {
    last.after = after
  } else {
    @done.push(Step { before, after })
  }

  @undone.clear()
  @is_run_open = is_keystroke
}

pub fn Edits.undo(edit self) -> Version? {
  step = try @done.pop()
  @undone.push(step)
  @is_run_open = false
  step.before
}

pub fn Edits.redo(edit self) -> Version? {
  step = try @undone.pop()
  @done.push(step)
  step.after
}

// What the box has now, going by its steps. It's none if it has no steps.
pub fn Edits.text_left_in(self, box: Box) -> Text? {
  if @done.last_where(step => step.after.box == box) is some(step) { return step.after.text }
  @undone.last_where(step => step.before.box == box)?.before.text
}

// Another tab has changed a box, and Undo mustn't erase that. The box's steps keep their places, so
// that a press that was meant for it doesn't undo some other box.
pub fn Edits.supersede(edit self, present: Version) {
  for edit step in @done { step.supersede(present) }
  for edit step in @undone { step.supersede(present) }
  @is_run_open = false
}

fn Step.supersede(edit self, present: Version) {
  if @before.box == present.box { self = Step { before: present, after: present } }
}
