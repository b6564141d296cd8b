import ./helpers { Analyzed, analyzed }
import ./report

table Shape  | code: Str                     | landings: Str {
  swapped    | "sweep(end, start)"           | "start=end, end=start"
  keywords   | "sweep(end=start, start=end)" | "start=end, end=start"
  half_named | "sweep(end, 0.5)"             | "start=end, end=_"
  right      | "sweep(start, end)"           | "start=start, end=end"
}

// A swap in sweep is deliberate.
type Holder = sweep | dig
data Drawn { holder: Holder, shape: Shape }
type Drawings = List<Drawn> where it.size <= 10

fn Drawn.line(self) -> Text { "accept a.py in {@holder.name}: sweep({@shape.landings})" }

test "the review agrees with a slow model, and the list completes the file" (
  drawn: Drawings,
  listed: Drawings,
  is_margin_high: Bool,
) {
  calls = drawn.sorted_by(call => Int(call.holder))
  bodies = Holder.all.map(holder => {
    statements = calls.filter(call => call.holder == holder).map(call => "  {call.shape.code}\n")
    "def {holder.name}(start, end):\n  pass\n{statements.join("")}"
  })

  Analyzed { sources, found } = analyzed(bodies.join(""), if is_margin_high { 200 } else { 60 })
  text = listed.map(each => "# why\n{each.line()}\n").join("")
  reviewed = review(found, sources, accept_file.parse("ok.txt", text))

  var suspects = List<Suspect>(), lacking = List<Text>()
  for finding in found.suspicious {
    line = calls[finding.site].line()
    allowed = listed.count(each => each.line() == line)
    copies = found.suspicious.count(other => calls[other.site].line() == line)
    if allowed < copies { suspects.push(Suspect { finding, line, allowed, copies }) }
    if allowed + lacking.count(each => each == line) < copies { lacking.push(line) }
  }

  var unmatched = calls.map(call => call.line()), unused = List<Entry>()
  for at, each in listed {
    if unmatched.find(each.line()) is some(call) {
      _ = unmatched.remove(call)
    } else {
      unused.push(Entry { number: 2 * at + 2, line: each.line() })
    }
  }

  expect reviewed.suspects == suspects
  expect reviewed.unused == unused
  expect reviewed.lacking == lacking.sorted()

  completed = accept_file.parse("ok.txt", text + report.lacking_lines(reviewed))
  again = review(found, sources, completed)
  expect again.suspects.is_empty() and again.lacking.is_empty() and again.unused == unused
}
