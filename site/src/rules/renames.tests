import ./shorthand { spell_out }

test "separators, case and comments are as in the exports" {
  line = each(
    `"Ann@x.test","Ann.Lee@x.test" # married`,
    "\u{feff}ann@x.test\tann.lee@x.test;",
    "# staff\n\n ann@x.test\u{a0}ann.lee@x.test #",
  )
  renames = read(line)
  expect renames.problems == [] and renames.asked_for("ann@x.test") == "ann.lee@x.test"
}

test "a malformed or clashing line is reported by its number" {
  (line, message) = each(
    ("bo@ ann.lee@", "ann.lee@x.test is already on the right of line 1."),
    ("ann@ bo@", "ann@x.test is already on the left of line 1."),
    ("ann@ ann@", "ann@x.test is already on the left of line 1."),
    ("*@ *@z.test", "*@x.test is already on the left of line 2."),
    ("*@z.test *@y.test", "*@y.test is already on the right of line 2."),
    ("bo@", "Write an old address, then its new one."),
    ("bo@ rob@ bob@", "Write an old address, then its new one."),
    ("bo@ #N/A", "“#N/A” isn't a whole address."),
    ("*@z.test bo@", "To rename a whole domain, begin both sides with *@."),
    ("bo@ *@z.test", "To rename a whole domain, begin both sides with *@."),
  )
  expect read(spell_out("ann@ ann.lee@ / *@ *@y.test / {line}")).problems
    == [Problem { line: 3, message }]
}

test "a line that's repeated counts once" {
  renames = read(spell_out("ann@ ann.lee@ / ANN@ ann.lee@"))
  expect renames.problems == [] and renames.lines.size == 1
}

test "a whole domain's line gives way to any line that has either address" {
  (other, asked) = each(
    ("bo@ rob@y.test", "ann@y.test"),
    ("ann@y.test ann@", "ann@y.test"),
    ("ann@ lee@y.test", "lee@y.test"),
    ("bo@ ann@y.test", "nothing"),
    ("ann@ ann@", "nothing"),
    ("ann@y.test ann@y.test", "nothing"),
  )
  renames = read(spell_out(each("*@ *@y.test / {other}", "{other} / *@ *@y.test")))
  expect (renames.asked_for("ann@x.test") else "nothing") == asked
  expect renames.asked_for("ann@shop.x.test") is none
}
