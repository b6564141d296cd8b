// Reads the list of reviewed calls.
import unicode
import ./accept_line

pub data AcceptFile {
  name: Text,  // As the user wrote it.
  entries: List<Entry>,
  ends_mid_line: Bool,  // Its last line has text, and no line break.
}

// An accept line, trimmed, with its number in the file.
pub data Entry { number: Int, line: Text }

pub data BadLine { number: Int }

pub fn parse(name: Str, text: Str) -> AcceptFile {
  lines = text.lines()
  var entries = List<Entry>()
  for at, written in lines {
    line = unicode.trim(written)
    if line.is_empty() or line.starts_with("#") { continue }
    if not line.starts_with(accept_line.prefix) { fail BadLine { number: at + 1 } }
    entries.push(Entry { number: at + 1, line })
  }

  ends_mid_line =
    not text.ends_with("\n") and lines.last() is some(last) and not unicode.trim(last).is_empty()
  AcceptFile { name, entries, ends_mid_line }
}
