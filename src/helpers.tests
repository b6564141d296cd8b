import ./source { Source }
import ./syntax { Syntax }

// Parses files, given as their names and contents, with the real Python.
pub fn sources_of(files: [(Str, Str)]) -> List<Source> {
  files.map(((name, text)) => Source { name, real_path: "/{name}", module: Syntax.parse(text) })
}
