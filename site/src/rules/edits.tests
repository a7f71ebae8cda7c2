type Move = change(box: Box, text: Text) | undo | redo

test "undo and redo go back and forth through the texts that the boxes had" (moves: List<Move>) {
  var edits = Edits(), texts = Map.of(Box.all, box => (box, Text("")))
  var earlier = List<Map<Box, Text>>(), later = List<Map<Box, Text>>()
  for move in moves {
    var expected = copy texts
    restored = match move {
      :change(box, text) => {
        before = Version { box, text: texts[box] }
        edits.record(before, Version { ..before, text }, false)
        earlier.push(texts)
        later.clear()
        texts[box] = text
        continue
      }
      :undo => {
        if earlier.pop() is some(previous) { later.push(replace(edit expected, previous)) }
        edits.undo()
      }
      :redo => {
        if later.pop() is some(next) { earlier.push(replace(edit expected, next)) }
        edits.redo()
      }
    }

    if restored is some(version) { texts[version.box] = version.text }
    expect texts == expected
    for box, text in texts { expect (edits.text_left_in(box) else text) == text }
  }
}

fn with_caret(text: Str, caret: Int, box: Box = :old_host) -> Version {
  Version { box, text, selection: (caret, caret) }
}

test "typing is one step until she moves, pastes or undoes" {
  var edits = Edits()
  edits.record(with_caret("", 0), with_caret("a", 1), true)
  edits.record(with_caret("a", 1), with_caret("ab", 2), true)
  edits.record(with_caret("ab", 0), with_caret("cab", 1), true)
  edits.record(with_caret("cab", 1), with_caret("cPab", 2), false)
  edits.record(with_caret("cPab", 2), with_caret("cPdab", 3), true)
  for text in ["cPab", "cab", "ab"] { expect edits.undo()?.text == text }
  edits.record(with_caret("ab", 2), with_caret("abe", 3), true)
  expect edits.redo() is none
  for text in ["ab", ""] { expect edits.undo()?.text == text }
  expect edits.undo() is none
}

test "undo and redo keep what another tab has put in a box, and still work in the others" {
  var edits = Edits()
  edits.record(with_caret("", 0), with_caret("a", 1), false)
  edits.record(with_caret("", 0, box: :new_host), with_caret("b", 1, box: :new_host), false)
  edits.record(with_caret("b", 1, box: :new_host), with_caret("c", 1, box: :new_host), false)
  _ = edits.undo()
  theirs = Version { box: :new_host, text: "theirs" }
  expect edits.text_left_in(:new_host) == "b" and edits.text_left_in(:renames) is none
  edits.supersede(theirs)
  expect edits.redo() == theirs
  for _ in 0..2 { expect edits.undo() == theirs }
  expect edits.undo() == with_caret("", 0) and edits.text_left_in(:old_host) == ""
}
