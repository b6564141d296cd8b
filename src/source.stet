import ./syntax { Module }

// One of the Python files that are being checked.
pub data Source {
  name: Text,       // As the user would write it.
  real_path: Text,  // Absolute, with links resolved.
  module: Module,
}
