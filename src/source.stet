import ./syntax { Binding, Module }

// One of the Python files that are being checked.
pub data Source {
  name: Text,       // As the user would write it.
  real_path: Text,  // Absolute, with links resolved.
  module: Module,
}

// Returns the folder of the package whose `__init__.py` this is, or none for any other file.
pub fn Source.package_folder(self) -> Str? { @real_path.strip_suffix("/__init__.py") }

// Returns all that a scope ever binds a name to, or none if it's not one of that scope's names.
pub fn Source.bindings(self, scope: Size, name: Str) -> read List<Binding>? {
  @module.scopes[scope].names.get(name)
}
