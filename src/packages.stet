// Finds the module that an import names, among the sources. There's no sys.path to consult, so it
// goes by where the files are. A module's path is its file's without .py, or its package's folder.
import ./source { Source }
import ./syntax { ModuleName }

pub type Packages {
  modules: Map<Text, Size> = Map(),  // The source for each module's path.
  folders: Set<Text> = Set(),  // Any of these can be imported, even with no __init__.py.
  packages: Set<Text> = Set(),  // The folders that have an __init__.py.
  top_level: Map<Text, List<Text>> = Map(),  // By name, the modules that aren't in any package.
}

pub fn Packages.of(sources: [Source]) -> Packages {
  var found = Packages {}
  for index, source in sources {
    found.folders.extend(folders_above(source.real_path))
    if source.package_folder() is some(folder) {
      found.packages.add(folder)
      found.modules[folder] = index
    } else if source.real_path.strip_suffix(".py") is some(path) and not found.packages.has(path) {
      found.modules[path] = index
    }
  }

  for path, _ in found.modules {
    (folder, some(name)) = path.cut_last('/') else continue
    if not found.packages.has(folder) { found.top_level.get_or_insert(name, []).push(path) }
  }

  found
}

// Nearest first. The last is the root, which is "".
fn folders_above(path: Str) -> List<Text> {
  var folders = List<Text>(), rest = path
  while rest.cut_last('/') is (folder, some(_)) {
    folders.push(folder)
    rest = folder
  }

  folders
}

pub fn Packages.source_of(self, path: Str) -> Size? { try @modules.get(path) }

pub fn Packages.submodule(self, package: Str, name: Str) -> Text? {
  path = "{package}/{name}"
  if @modules.has(path) or @folders.has(path) { path } else { none }
}

// Returns the path of the module that a file means by a name.
pub fn Packages.locate(self, importer: Source, name: ModuleName) -> Text? {
  above = folders_above(importer.real_path)
  var path = if name.leading_dots > 0 {
    copy try above.get(name.leading_dots - 1)
  } else {
    try @root_with(try name.parts.first(), above)
  }

  for part in name.parts { path = try @submodule(path, part) }
  path
}

// Guesses which folder on sys.path has a top-level module: the nearest one above the importer, or
// else the only one anywhere, such as src/. As in Python, a plain folder is the last resort.
fn Packages.root_with(self, name: Str, above: [Text]) -> Text? {
  roots = above.filter(folder => not @packages.has(folder))
  if roots.first_where(root => @modules.has("{root}/{name}")) is some(root) { return root }
  if @top_level.get(name) is some(paths) {
    [only] = paths else return none
    return only.cut_last('/').0
  }

  try roots.first_where(root => @folders.has("{root}/{name}"))
}
