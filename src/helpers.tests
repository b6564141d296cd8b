import ./acceptance
import ./analysis { Analysis, Finding }
import ./ordering { Margin }
import ./report
import ./source { Source }
import ./syntax { Syntax }

// Parses files, given as their names and contents, with the real Python.
pub fn sources_of(files: [(Str, Str)]) -> List<Source> {
  files.map(((name, text)) => Source { name, real_path: "/{name}", module: Syntax.parse(text) })
}

pub data Analyzed { sources: List<Source>, found: Analysis }

// Analyzes a project of one file.
pub fn analyzed(code: Str, margin: Margin = 60, file: Str = "a.py") -> Analyzed {
  sources = sources_of([(file, code)])
  found = analysis.analyze(sources, margin)
  Analyzed { sources, found }
}

// They're in the report's order.
pub fn Analyzed.findings(self) -> List<Finding> { @found.suspicious + @found.deliberate }

// Returns what's printed when there's no accept file.
pub fn Analyzed.report(self) -> Text {
  report.text(@found, acceptance.review(@found, @sources, none), @sources)
}

// A change of units, around the value that `@` stands for.
pub table Scaling | text: Str {
  less            | "@ * 0.8"
  more            | "@ * 1.2"
  divided         | "@ / 1000"
  named           | "@ / MM"
  negative        | "@ * -2"
  leading         | "2 * @"
  negated         | "-2 * @"
  grouped         | "-(math.pi / 180) * (@)"
  dotted          | "(@) / units.MM_PER_M"
}

// Python refuses more than 200 nested brackets, and the call and its value take two.
pub type Scalings = List<Scaling> where it.count(each => each is :grouped | :dotted) <= 198

// A drawn value, and any changes of units, innermost first.
pub data Scaled<T> { value: T, scalings: Scalings }

// Returns its text, given its value's.
pub fn Scaled.around(self, value_text: Str) -> Text {
  var text = copy value_text
  for scaling in @scalings { text = scaling.text.replace("@", text) }
  text
}
