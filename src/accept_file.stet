// Reads the list of reviewed calls.
import unicode
import ./accept_line

pub data AcceptFile {
  name: Text,  // As the user wrote it.
  entries: List<Entry>,
}

// An accept line, trimmed, with its number in the file.
pub data Entry { number: Int, line: Text }

pub data BadLine { number: Int }

pub fn parse(name: Str, text: Str) -> AcceptFile {
  var entries = List<Entry>()
  for at, written in text.lines() {
    line = unicode.trim(written)
    if line.is_empty() or line.starts_with("#") { continue }
    if not line.starts_with(accept_line.prefix) { fail BadLine { number: at + 1 } }
    entries.push(Entry { number: at + 1, line })
  }

  AcceptFile { name, entries }
}

pub fn AcceptFile.lines(self) -> List<Text> { @entries.map(entry => entry.line) }
