// The steps that Ctrl+Z takes back in the boxes. Each has whole texts, so none can be mixed.

// A box's text, and the byte offsets of what's selected in it.
pub data Version { box: Text, text: Text, selection: (Int, Int) = (0, 0) }

data Step { before: Version, after: Version }

// The boxes share one list of steps, as a browser's fields do.
pub type Edits { done: List<Step> = [], undone: List<Step> = [], is_typing: Bool = false }

pub fn Edits.new() -> Edits { Edits {} }

// Typing that carries on from where the last key left off is part of the same step.
pub fn Edits.record(edit self, before: Version, after: Version, is_typed: Bool) {
  if is_typed and @is_typing and edit @done.last() is some(last) and last.after == before {
    last.after = after
  } else {
    @done.push(Step { before, after })
  }

  @undone.clear()
  @is_typing = is_typed
}

pub fn Edits.undo(edit self) -> Version? {
  step = try @done.pop()
  @undone.push(step)
  @is_typing = false
  step.before
}

pub fn Edits.redo(edit self) -> Version? {
  step = try @undone.pop()
  @done.push(step)
  step.after
}

// Another tab has changed a box, and Undo mustn't erase that. The box's steps keep their places, so
// that a press that was meant for it doesn't undo some other box.
pub fn Edits.supersede(edit self, present: Version) {
  for edit step in @done { step.supersede(present) }
  for edit step in @undone { step.supersede(present) }
  @is_typing = false
}

fn Step.supersede(edit self, present: Version) {
  if @before.box == present.box { self = Step { before: present, after: present } }
}
