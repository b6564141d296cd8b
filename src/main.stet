// swapspot [--margin POINTS] [--list] PATH...
//
// Lists the calls in Python code whose arguments would fit much better in another order.
import cli
import io
import system
import ./analysis
import ./loader { Loader }
import ./ordering { Margin }
import ./report

// Finds calls in Python code whose arguments would fit much better in another order. Exits with 1
// if a call is suspicious, and with 2 if something couldn't be checked.
data Options {
  paths: Paths,         // Python files, or folders to search
  margin: Margin = 60,  // how many points another order must win by
  list: Bool,           // print each suspicious call's accept line, in place of the report
}

type Paths = List<cli.File> where it.size > 0

Options is cli.Cli { paths as "PATH", margin as "-m --margin POINTS" }

fn main() -> u8 {
  options = cli.read<Options>("swapspot") catch e { return cli.report(e) }
  var loader = Loader.new()
  for operand in options.paths { loader.add(operand.path(), operand.text()) }
  for problem in loader.problems { Log.line("swapspot: {system.unquoted_line(problem)}") }

  found = analysis.analyze(loader.sources, options.margin)
  output = if options.list {
    report.accept_lines(found, loader.sources)
  } else {
    report.text(found, loader.sources)
  }

  io.write_stdout(output) catch e {
    return io.report(2, "swapspot: the report is incomplete: {e}")
  }

  if not loader.problems.is_empty() { 2 } else if not found.suspicious.is_empty() { 1 } else { 0 }
}
