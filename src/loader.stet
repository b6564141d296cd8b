// Finds the Python files that the command line names, and has Python parse them.
import io
import ./source { Source }
import ./syntax { Syntax }

pub type Loader {
  pub readonly sources: List<Source> = [],
  pub readonly problems: List<Text> = [],  // One for each thing that couldn't be checked.
  seen_paths: Set<Text> = Set(),
}

pub fn Loader.new() -> Loader { Loader {} }

// Adds a file, whatever its extension, or all the .py files below a folder.
pub fn Loader.add(edit self, path: Path, name: Str) {
  {
    if io.stat(path)?.kind is some(:folder) {
      @add_folder(path, name)
    } else {
      @add_file(path, name)
    }
  } catch e {
    @problems.push(e.unquoted())
  }
}

fn Loader.add_folder(edit self, folder: Path, name: Str) {
  prefix = if name == "." { "" } else { name.trim_suffix("/") + "/" }
  entries = io.walk(folder, is_searched, on_failure: (_, e) => @problems.push(e.unquoted()))
  files = entries.filter(entry => entry.name.ends_with(".py") and entry.stat.kind is not :folder)
  if files.is_empty() { @problems.push("{name}: it has no Python files") }
  for file in files {
    @add_file(file.path, prefix + file.name) catch e { @problems.push(e.unquoted()) }
  }
}

// Hidden folders and installed packages hold other people's code.
fn is_searched(folder: Str) -> Bool {
  name = folder.cut_last('/').1 else folder
  not name.starts_with(".") and name is not "site-packages" | "node_modules"
}

fn Loader.add_file(edit self, path: Path, name: Str) {
  // A file that's reached twice is read once, or its calls would count double.
  real_path = io.real_path(path)
  if @seen_paths.has(real_path) { return }
  @seen_paths.add(real_path)

  module = Syntax.parse(io.read(path)) catch syntax.NotPython(error) {
    place = if error.line is some(line) and line > 0 { "{name}:{line}" } else { name }
    return @problems.push("{place}: {error.message}")
  }

  @sources.push(Source { name, real_path, module })
}
