// Whether a paste is of files, given its text and the content type of each file in it. Copied
// spreadsheet cells come with a picture of themselves, and copied files may come with their names.
pub fn has_files(text: Str, content_types: [Text]) -> Bool {
  match content_types {
    [] => false
    [only] => text.is_empty() or not only.starts_with("image/")
    else => true
  }
}

expect not has_files("ann@x.test\tmailbox", [])
expect not has_files("ann@x.test\tmailbox", ["image/png"])
expect has_files(each("", "users.csv"), [each("text/csv", "")])
expect has_files("", ["image/png"])
expect has_files(each("", "a\nb"), [each("text/csv", "image/png"), each("text/csv", "image/png")])
