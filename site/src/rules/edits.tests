type Box = old_host | new_host
type Move = change(box: Box, text: Text) | undo | redo

test "undo and redo go back and forth through the texts that the boxes had" (moves: List<Move>) {
  var edits = Edits(), texts = Map.of(Box.all, box => (Text(box.name), Text("")))
  var earlier = List<Map<Text, Text>>(), later = List<Map<Text, Text>>()
  for move in moves {
    var expected = copy texts
    restored = match move {
      :change(box, text) => {
        before = Version { box: box.name, text: texts[box.name] }
        edits.record(before, Version { ..before, text }, false)
        earlier.push(texts)
        later.clear()
        texts[box.name] = text
        continue
      }
      :undo => {
        if earlier.pop() is some(previous) { later.push(replace(edit expected, previous)) }
        edits.undo()
      }
      :redo => {
        if later.pop() is some(next) { earlier.push(replace(edit expected, next)) }
        edits.redo()
      }
    }

    if restored is some(version) { texts[version.box] = version.text }
    expect texts == expected
  }
}

fn with_caret(text: Str, caret: Int, box: Str = "old") -> Version {
  Version { box, text, selection: (caret, caret) }
}

test "typing is one step until she moves, pastes or undoes" {
  var edits = Edits()
  edits.record(with_caret("", 0), with_caret("a", 1), true)
  edits.record(with_caret("a", 1), with_caret("ab", 2), true)
  edits.record(with_caret("ab", 0), with_caret("cab", 1), true)
  edits.record(with_caret("cab", 1), with_caret("cPab", 2), false)
  edits.record(with_caret("cPab", 2), with_caret("cPdab", 3), true)
  for text in ["cPab", "cab", "ab"] { expect edits.undo()?.text == text }
  edits.record(with_caret("ab", 2), with_caret("abe", 3), true)
  expect edits.redo() is none
  for text in ["ab", ""] { expect edits.undo()?.text == text }
  expect edits.undo() is none
}

test "undo and redo keep what another tab has put in a box, and still work in the others" {
  var edits = Edits()
  edits.record(with_caret("", 0), with_caret("a", 1), false)
  edits.record(with_caret("", 0, box: "new"), with_caret("b", 1, box: "new"), false)
  edits.record(with_caret("b", 1, box: "new"), with_caret("c", 1, box: "new"), false)
  _ = edits.undo()
  theirs = Version { box: "new", text: "theirs" }
  edits.supersede(theirs)
  expect edits.redo() == theirs
  for _ in 0..2 { expect edits.undo() == theirs }
  expect edits.undo() == with_caret("", 0)
}
