import ./acceptance
import ./analysis { Analysis, Finding }
import ./ordering { Margin }
import ./report
import ./source { Source }
import ./syntax { Syntax }

// Parses files, given as their names and contents, with the real Python.
pub fn sources_of(files: [(Str, Str)]) -> List<Source> {
  files.map(((name, text)) => Source { name, real_path: "/{name}", module: Syntax.parse(text) })
}

pub data Analyzed { sources: List<Source>, found: Analysis }

// Analyzes a project of one file.
pub fn analyzed(code: Str, margin: Margin = 60, file: Str = "a.py") -> Analyzed {
  sources = sources_of([(file, code)])
  found = analysis.analyze(sources, margin)
  Analyzed { sources, found }
}

// They're in the report's order.
pub fn Analyzed.findings(self) -> List<Finding> { @found.suspicious + @found.deliberate }

// Returns what's printed when there's no accept file.
pub fn Analyzed.report(self) -> Text {
  report.text(@found, acceptance.review(@found, @sources, none), @sources)
}
