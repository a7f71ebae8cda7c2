import ./shorthand { rows_of }

test "a lone domain needs no note, whatever she unticked in earlier exports" {
  rows = rows_of("a@ mailbox b@else.test")
  expect note(all(rows, rows, Set.of(["else.test"]))) is none
}

test "the note names every domain once, on its own side, however many there are" (
  ticks: List<Bool>,
) {
  is_moving = ticks + List.filled_by(100, i => i % 2 == 0)
  names = List.filled_by(is_moving.size, i => "d{i}.test")
  var unticked = Set<Text>()
  for i, name in names {
    if not is_moving[i] { unticked.add(name) }
  }

  before = rows_of(names.map(name => "a@{name} mailbox / b@{name} mailbox").join(" / "))
  after = rows_of(names.map(name => "b@{name} mailbox / c@{name} mailbox").join(" / "))
  text = note(all(before, after, unticked)) else panic("there are several domains")
  sides = text.split_text(" taken to be moving.").list()
  for i, name in names {
    expect sides[0].contains("3 addresses at {name}") == is_moving[i]
    expect sides[1].contains("3 addresses at {name}") == not is_moving[i]
  }
}
