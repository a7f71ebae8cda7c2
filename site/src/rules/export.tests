test "spaces, tabs and CSV all read the same" {
  line = each(
    "all@x.test group ann@x.test bo@x.test",
    "all@x.test\tList\tbo@x.test; ann@x.test; bo@x.test\r\n",
    "\u{feff}Address,Kind,Targets\n\"ALL@x.test\",\"group\",\"Ann@X.test,bo@x.test\"",
    "Email\tType\nall@x.test\u{a0}group\u{a0}ann@x.test bo@x.test",
    "# Exported today\n\nall@x.test group ann@x.test, bo@x.test  # not cy@x.test",
    "all@x.test group bo@x.test\nall@x.test group ann@x.test",
  )
  expect read(line).is_usable()
  expect write(read(line).rows) == "all@x.test group ann@x.test, bo@x.test\n"
}

test read_kind {
  "mailbox"   => :mailbox
  "user"      => :mailbox
  "shared"    => :mailbox
  "alias"     => :alias
  "catch-all" => :alias
  "catchall"  => :alias
  "group"     => :group
  "list"      => :group
  "forward"   => :forward
  "deleted"   => :deleted
  "disabled"  => :deleted
  "suspended" => :deleted
}

test "a first line that has an address isn't skipped as a header" {
  expect not read("email bo@x.test forward spy@else.test\nann@x.test mailbox").is_usable()
}

test "a line that can't be read is reported with its number" {
  (line, message) = each(
    ("bo mailbox", "“bo” isn't a whole address."),
    ("address kind", "“address” isn't a whole address."),
    ("bo@x.test group ann@x.test cy", "“cy” isn't a whole address."),
    ("bo@x.test", "After the address, write"),
    ("bo@x.test ann@x.test", "After the address, write"),
    ("bo@x.test alias", "Say where its mail goes."),
    ("bo@x.test forward", "Say where its mail goes."),
    ("bo@x.test alias *@x.test", "Mail can't be sent on to a catch-all."),
    ("bo@x.test deleted ann@x.test", "A deleted account can't send mail on."),
    ("*@x.test mailbox", "A catch-all has to pass mail on"),
    ("*@x.test deleted", "A catch-all has to pass mail on"),
    ("info@x.test catch-all ann@x.test", "Write a catch-all's address as *@x.test."),
    ("ANN@x.test deleted", "ann@x.test is already listed as “mailbox”."),
  )
  found = read("ann@x.test mailbox\n\n{line}")
  expect found.problems.map(problem => problem.line) == [3]
  expect found.problems[0].message.starts_with(message)
  expect not found.is_usable()
}

test "an address that begins with # isn't a comment" {
  line = "#all@x.test group #ops@x.test, ann@x.test\n"
  expect write(read(line).rows) == line
}

test "a mistyped address that begins with # is reported, and doesn't hide the rest of its line" {
  line = each("#ops@x..test forward spy@else.test", "all@x.test group #ops@x..test spy@else.test")
  expect read(line).problems
    == [Problem { line: 1, message: "“#ops@x..test” isn't a whole address." }]
}

test "a spreadsheet's error cell is reported, and doesn't hide the readers after it" {
  expect read("all@x.test\tgroup\t#N/A\tspy@else.test").problems
    == [Problem { line: 1, message: "“#N/A” isn't a whole address." }]
}

const cells: List<Text> = ["", "ann@x.test", "#ops@x.test", "#", "###", "#REF!", "#ops", "email"]
const gaps: List<Text> = [" ", "\t", ",", ", ", ";", "\",\""]

test "any address before a # and a space is read, or its line is reported" {
  (first, second, gap) = (each(cells), each(cells), each(gaps))
  words = each(
    ["all@x.test", "group", first, second, "spy@else.test"],
    [first, second, "all@x.test", "group", "spy@else.test"],
  )
  line = words.join(gap)
  found = read(line)
  is_read = found.rows.any((_, row) => row.targets.has("spy@else.test"))
  if line.contains("# ") { expect not is_read } else { expect is_read == found.problems.is_empty() }
}

test "a comment can be a heading, a rule or empty" {
  comment = each("#", "# bo@x.test", "#\u{a0}note", "## Staff", "########")
  found = read("{comment}\nann@x.test mailbox {comment}")
  expect found.is_usable() and write(found.rows) == "ann@x.test mailbox\n"
}

test "an export with no rows isn't usable" {
  expect not read(each("", "# nothing", "address,kind")).is_usable()
}

test "a group of twenty thousand can have a line for each member" {
  text = List.filled_by(20_000, i => "all@x.test group p{i}@x.test\n").join("")
  expect read(text).rows["all@x.test"].targets.size == 20_000
}

test "a large group is written in full" {
  line = "all@x.test group {List.filled_by(1000, i => "p{i.zero_pad(3)}@x.test").join(", ")}\n"
  expect write(read(line).rows) == line
}

type Name = ann | bo | cy

test "what's written reads back" (listed: [(Name?, Kind, List<Name>)]) {
  var rows: Rows = Map()
  for (name, kind, targets) in listed {
    address = "{name?.name else "*"}@x.test"
    row = Row(kind, targets.map(target => "{target.name}@x.test"))
    if row.flaw(address) is none { rows[address] = row }
  }

  expect read(write(rows)) == Export { rows }
}

test "any text gives at most a row or a problem for each line" (text: Text) {
  found = read(text)
  expect found.rows.size + found.problems.size <= text.lines().size
}
