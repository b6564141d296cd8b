// Finds what a module's global means. The module may bind it, `import *` may bring it, and in a
// package it may be a submodule.
part of resolver

// Everything that may give a global its value has to agree.
fn Resolver.global(edit self, importer: Size, name: Str) -> Target? {
  // If only an import in a cycle could bring the name, it may well be a builtin, or missing.
  if @sure_binders(importer, name).is_empty() { return none }

  var targets = List<Target>()
  for binder in @possible_binders(importer, name) { targets.push(try @global_from(binder, name)) }
  unanimous(targets)
}

// Returns what one of a global's binders makes of it, leaving aside its own imports of `*`.
fn Resolver.global_from(edit self, source: Size, name: Str) -> Target? {
  submodule = @own_submodule(source, name) else {
    target = try @bound_in(source, 0, name)

    // A function or a class is still what's meant, since a module can't be called or inherited
    // from.
    is_doubtful = target is :module(_) | :instance(_) and @may_be_unseen_submodule(source, name)
    return if is_doubtful { none } else { target }
  }

  if not @gives_value(source, 0, name) { return :module(submodule) }
  match try @bound_in(source, 0, name) {
    :pending => :module(submodule)
    :module(path) if path == submodule => :module(path)
    other => :hiding(submodule, other)
  }
}

// Importing a submodule binds its name in its package.
fn Resolver.own_submodule(self, source: Size, name: Str) -> Text? {
  @packages.submodule(try @sources[source].package_folder(), name)
}

// Whether a package binds a name by importing it from itself and also in another way, as in `try:
// from . import fast` with a fallback. That import may find a submodule that isn't among the
// sources, such as a compiled one.
fn Resolver.may_be_unseen_submodule(self, source: Size, name: Str) -> Bool {
  folder = @sources[source].package_folder() else return false
  bindings = @sources[source].bindings(0, name) else return false
  bindings.size > 1 and bindings.any(binding => {
    binding is :imported(module, imported)
      and imported == name
      and @locate(source, module) == folder
  })
}

// Returns the sources that bind a module's global, whatever order they're imported in.
fn Resolver.sure_binders(self, importer: Size, name: Str) -> List<Size> {
  @binders(importer, name, module => is_exported(name, module))
}

// Returns those, and any that only a cycle of imports could bring the name from.
fn Resolver.possible_binders(self, importer: Size, name: Str) -> List<Size> {
  @binders(importer, name, module => is_exported(name, module) or is_exported_early(name, module))
}

// Searches the importer, and each module that `import *` leads to and that passes the name on.
fn Resolver.binders(self, importer: Size, name: Str, passes_on: fn(Module) -> Bool) -> List<Size> {
  var waiting: List<Size> = [importer], seen = Set<Size>()
  while waiting.pop() is some(source) {
    module = @sources[source].module
    if seen.has(source) or (source != importer and not passes_on(module)) { continue }
    seen.add(source)
    waiting.append(
      module.star_imports.filter_map(each => @packages.source_of(try @locate(source, each)))
    )
  }

  seen.keys().filter(source => {
    @gives_value(source, 0, name) or @own_submodule(source, name) is not none
  })
}

fn is_exported(name: Str, module: Module) -> Bool {
  exports = module.exports else return is_public(name)
  exports.names.has(name)
}

// In a cycle, `import *` may run before a late `__all__` is set, and then brings every public name.
fn is_exported_early(name: Str, module: Module) -> Bool {
  module.exports is some(exports) and exports.is_late and is_public(name)
}

fn is_public(name: Str) -> Bool { not name.starts_with("_") }
