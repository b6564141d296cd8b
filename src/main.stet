// swapspot [--margin POINTS] [--accept FILE] [--list] PATH...
//
// Lists the calls in Python code whose arguments would fit much better in another order.
import cli
import io
import system
import ./accept_file { AcceptFile, BadLine }
import ./acceptance
import ./analysis
import ./loader { Loader }
import ./ordering { Margin }
import ./report

// Finds calls in Python code whose arguments would fit much better in another order. Exits with 1
// if a call is suspicious, and with 2 if something couldn't be checked.
data Options {
  paths: Paths,         // Python files, or folders to search
  margin: Margin = 60,  // how many points another order must win by
  accept: cli.File?,    // a list of reviewed calls, which aren't reported
  list: Bool,           // print just the accept lines that suspicious calls need
}

type Paths = List<cli.File> where it.size > 0

Options is cli.Cli {
  paths as "PATH", margin as "-m --margin POINTS", accept as "--accept FILE"
}

type Unusable { problem: Text }

fn read_accept_file(file: cli.File) -> AcceptFile {
  text = io.read_text(file.path()) catch e { fail Unusable { problem: e.unquoted() } }
  accept_file.parse(file.text(), text) catch BadLine(line) {
    fail Unusable { problem: "{file.text()}:{line.number}: expected 'accept ' or '#' at its start" }
  }
}

fn main() -> u8 {
  options = cli.read<Options>("swapspot") catch e { return cli.report(e) }
  reviewed = options.accept.map(file => read_accept_file(file)) catch e {
    return io.report(2, "swapspot: {system.unquoted_line(e.problem)}")
  }

  var loader = Loader.new()
  for operand in options.paths { loader.add(operand.path(), operand.text()) }
  for problem in loader.problems { Log.line("swapspot: {system.unquoted_line(problem)}") }

  found = analysis.analyze(loader.sources, options.margin)
  review = acceptance.review(found, loader.sources, reviewed)
  output = if options.list {
    report.lacking_lines(review)
  } else {
    report.text(found, review, loader.sources)
  }

  io.write_stdout(output) catch e {
    return io.report(2, "swapspot: the report is incomplete: {e}")
  }

  if not loader.problems.is_empty() { 2 } else if not review.suspects.is_empty() { 1 } else { 0 }
}
