// Reads the list of renames. Each line has an old address, and then its new one:
//
//     ann@example.com   ann.lee@example.com
//     *@old.example     *@new.example
import ./addresses
import ./export { Problem, Unreadable }

// Lines count from 1.
pub data Line { number: Size, from: Text, to: Text }

// The lines are kept by their left sides. `right_sides` has the number of the line that each is on.
pub type Renames {
  pub readonly lines: Map<Text, Line>,
  right_sides: Map<Text, Size>,
  pub readonly problems: List<Problem>,
}
  claim every to: Text {
    @right_sides.has(to) == any _, line in @lines { line.to == to }
  }

pub fn Renames.new() -> Renames { Renames { lines: Map(), right_sides: Map(), problems: [] } }

pub fn read(text: Str) -> Renames {
  claim terminates
  claim never panics

  var renames = Renames()
  for index, line in text.lines() {
    words = export.words_of(line)
    if words.is_empty() { continue }
    renames.add(read_line(index + 1, words)) catch unreadable {
      renames.problems.push(Problem { line: index + 1, message: unreadable.message })
    }
  }

  renames
}

fn read_line(number: Size, words: [Str]) -> Line {
  [left, right] = words else fail Unreadable { message: "Write an old address, then its new one." }
  (from, to) = (export.read_address(left), export.read_address(right))
  if addresses.is_catch_all(from) != addresses.is_catch_all(to) {
    fail Unreadable { message: "To rename a whole domain, begin both sides with *@." }
  }

  Line { number, from, to }
}

fn Renames.add(edit self, line: Line) {
  if @lines.get(line.from) is some(earlier) {
    if earlier.to == line.to { return }
    fail Unreadable { message: "{line.from} is already on the left of line {earlier.number}." }
  }

  if @right_sides.get(line.to) is some(number) {
    fail Unreadable { message: "{line.to} is already on the right of line {number}." }
  }

  @lines[line.from] = line
  @right_sides[line.to] = line.number
}

// The new address that the list gives an old one, whether or not either is a mailbox.
pub fn Renames.asked_for(self, from: Str) -> Text? {
  // Nothing is guessed: it's on a line of its own, or else its whole domain is.
  claim every to: Text {
    (result == to)
      == (to != from and match @lines.get(from) {
        some(own) => own.to == to
        none => @sweeps(from, to)
      })
  }

  if @lines.get(from) is some(own) {
    return if own.to == from { none } else { own.to }
  }

  line = try @lines.get(addresses.catch_all_for(from))
  to = addresses.moved_to(from, addresses.domain(line.to))
  if to == from or @right_sides.has(to) { none } else { to }
}

spec fn Renames.sweeps(self, from: Str, to: Str) -> Bool {
  @lines.get("*@{addresses.domain(from)}") is some(line)
    and to == "{from.cut_last('@').0}@{addresses.domain(line.to)}"
    and not any _, other in @lines { other.to == to }
}
