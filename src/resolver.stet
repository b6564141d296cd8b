// Finds the function that a call reaches. It doesn't follow the order of statements, so a name
// resolves only if everything that it's ever bound to agrees. When in doubt, it gives no answer.
import ./packages { Packages }
import ./source { Source }
import ./syntax { Binding, Call, Module, ModuleName, Parameter, Reference, Step }

// A definition: its source, and its index among that module's definitions of the same kind.
pub data Id { source: Size, index: Size }

pub data Callee { id: Id, name: Text, line: Int, parameters: List<Parameter> }

// What an expression stands for.
type Target = function(Id) | module(path: Text)

pub type Resolver {
  sources: [Source],
  packages: Packages,

  // By source, scope and name. An entry is none while it's being worked out, which ends a cycle.
  known_names: Map<(Size, Size, Text), Target?> = Map(),
}

pub fn Resolver.new(sources: [Source]) -> Resolver {
  Resolver { sources, packages: Packages.of(sources) }
}

pub fn Resolver.callee(edit self, source: Size, call: Call) -> Callee? {
  target = @resolve(source, try call.callee) catch TooDeep(_) { return none }
  match try target {
    :function(id) => @function_callee(id)
    :module(_) => none
  }
}

fn Resolver.function_callee(self, id: Id) -> Callee {
  function = @sources[id.source].module.functions[id.index]
  Callee { id, name: function.name, line: function.line, parameters: function.parameters }
}

fn Resolver.resolve(edit self, source: Size, reference: Reference) -> Target? {
  var target = try @look_up(source, reference.scope, reference.name)
  for step in reference.steps { target = try @follow(target, step) }
  target
}

fn Resolver.follow(edit self, target: Target, step: Step) -> Target? {
  :attribute(name) = step else return none
  match target {
    :module(path) => @module_attribute(path, name)
    :function(_) => none
  }
}

fn Resolver.module_attribute(edit self, path: Str, name: Str) -> Target? {
  if @packages.source_of(path) is some(source) and @look_up(source, 0, name) is some(target) {
    return target
  }

  :module(try @packages.submodule(path, name))
}

fn Resolver.look_up(edit self, source: Size, scope: Size, name: Str) -> Target? {
  max_depth 1000  // A longer chain of aliases is left unresolved, so that it can't fill the stack.

  key = (source, scope, copy name)
  if @known_names.get(key) is some(known) { return known }
  @known_names[key] = none

  binder = if scope == 0 { try @global_binder(source, name) } else { source }
  var agreed: Target? = none
  for binding in try @sources[binder].module.scopes[scope].names.get(name) {
    target = try @bound_to(binder, binding)
    if agreed is some(earlier) and earlier != target { return none }
    agreed = target
  }

  @known_names[key] = agreed
  agreed
}

// Returns the source that binds one of a module's globals: the module itself, or else the last one
// that it gets the name from by `import *`.
fn Resolver.global_binder(self, importer: Size, name: Str) -> Size? {
  var waiting: List<Size> = [importer], seen = Set<Size>()
  while waiting.pop() is some(source) {
    if seen.has(source) { continue }
    seen.add(source)
    module = @sources[source].module
    if source != importer and not is_exported(name, module) { continue }
    if module.scopes[0].names.has(name) { return source }
    waiting.append(
      module.star_imports.filter_map(each => @packages.source_of(try @locate(source, each)))
    )
  }

  none
}

fn is_exported(name: Str, module: Module) -> Bool {
  if module.exports is some(exports) { exports.has(name) } else { not name.starts_with("_") }
}

fn Resolver.locate(self, source: Size, name: ModuleName) -> Text? {
  @packages.locate(@sources[source], name)
}

fn Resolver.bound_to(edit self, source: Size, binding: Binding) -> Target? {
  match binding {
    :function(index) => :function(Id { source, index })
    :module(module) => :module(try @locate(source, module))
    :imported(module, name) => @module_attribute(try @locate(source, module), name)
    :alias(reference) => @resolve(source, reference)
    :unknown => none
  }
}
