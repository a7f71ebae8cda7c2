// Reads and writes the paste format. Each line has an address, its kind, and where its mail goes:
//
//     sales@example.com   group   ann@example.com, bo@example.com
import unicode
import ./addresses
import ./rows { Kind, Row, Rows }

// Lines count from 1.
pub data Problem { key line: Size, message: Text }
pub data Export { rows: Rows = Map(), problems: List<Problem> = [] }

pub data Unreadable { message: Text }

// What the lines so far say about an address. Many hosts export a group as a line for each member.
data Listing { kind: Kind, targets: List<Text> = [] }

pub fn read(text: Str) -> Export {
  claim terminates
  claim never panics

  var listings = Map<Text, Listing>(), problems = List<Problem>()
  for index, line in text.lines() {
    words = words_of(line)
    is_first = listings.is_empty() and problems.is_empty()
    if words.is_empty() or (is_first and is_header(words)) { continue }
    add_line(edit listings, words) catch unreadable {
      problems.push(Problem { line: index + 1, message: unreadable.message })
    }
  }

  rows = listings.map((address, listing) => (address, Row(listing.kind, listing.targets)))
  Export { rows: Map.of_pairs(rows), problems }
}

// A line that can't be read could hide a reader, so an export that has one isn't compared.
pub fn Export.is_usable(self) -> Bool { @problems.is_empty() and not @rows.is_empty() }

pub fn write(rows: Rows) -> Text {
  rows.map((address, row) => "{address} {row.spelled(address)}\n").join("")
}

// The words before any comment. No address has a space, a comma or a quote in it, so splitting at
// all of those reads CSV and spreadsheet cells too.
pub fn words_of(line: Str) -> List<Str> {
  unicode.split_where(without_comment(line), is_separator).filter(word => not word.is_empty())
}

// A comment needs a space after its #, or nothing at all. An address can begin with # too, and so
// does a spreadsheet's #N/A. Taking either for a comment would hide the readers after it.
fn without_comment(line: Str) -> Str {
  var rest = line.cut_text("# ").0.cut_text("#\u{a0}").0
  while rest.strip_suffix("#") is some(shorter) { rest = shorter }
  rest
}

// A spreadsheet may add no-break spaces and a byte order mark.
fn is_separator(c: Char) -> Bool { c is ' ' | '\t' | ',' | ';' | '"' | '\u{a0}' | '\u{feff}' }

fn is_header(words: [Str]) -> Bool {
  words.all(word => not word.has('@')) and words[0].lower_ascii() is "address" | "email"
}

fn add_line(edit listings: Map<Text, Listing>, words: [Str]) {
  address = read_address(words[0])
  kind = read_kind(words.get(1) else "")
  if words[1].lower_ascii() is "catch-all" | "catchall" and not addresses.is_catch_all(address) {
    fail Unreadable {
      message: "Write a catch-all's address as {addresses.catch_all_for(address)}.",
    }
  }

  if kind == :deleted and words.size > 2 {
    fail Unreadable { message: "A deleted account can't send mail on." }
  }

  targets = words[2..].map(read_address)
  if Row(kind, targets).flaw(address) is some(message) { fail Unreadable { message } }
  edit listing = listings.get_or_insert(address, Listing { kind })
  if listing.kind != kind {
    fail Unreadable { message: "{address} is already listed as “{listing.kind.name}”." }
  }

  listing.targets.extend(targets)
}

pub fn read_address(word: Str) -> Text {
  addresses.read(word) else fail Unreadable { message: "“{word}” isn't a whole address." }
}

fn read_kind(word: Str) -> Kind {
  match word.lower_ascii() {
    "mailbox" | "user" | "shared" => :mailbox
    "alias" | "catch-all" | "catchall" => :alias
    "group" | "list" => :group
    "forward" => :forward
    "deleted" | "disabled" | "suspended" => :deleted
    else => fail Unreadable {
      message: "After the address, write mailbox, alias, group, forward, catch-all or deleted.",
    }
  }
}
