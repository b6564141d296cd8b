// Finds the function that a call reaches. It doesn't follow the order of statements, so a name
// resolves only if everything that it's ever bound to agrees. When in doubt, it gives no answer.
part classes

import ./packages { Packages }
import ./source { Source }
import ./syntax { Binding, Call, Class, Function, Module, ModuleName, Parameter, Reference, Step }

// A longer chain of aliases or of subclasses is left unresolved, so that it can't fill the stack.
const max_chain = 1000

// A definition: its source, and its index among that module's definitions of the same kind.
pub data Id { source: Size, index: Size }

pub data Callee {
  id: Id,
  name: Text,
  line: Int,
  parameters: List<Parameter>,  // Without `self` or `cls`.
  is_receiver_written: Bool,    // The first argument is `self`, as in `Arm.solve(arm, boom)`.
}

// What an expression stands for.
type Target =
  | function(Id)
  | method(Id)  // A function whose first parameter is already filled.
  | class(Id)
  | instance(Id)
  | parents(Id)  // What `super()` gives in this class.
  | module(path: Text)

pub type Resolver {
  sources: [Source],
  packages: Packages,

  // By source, scope and name. An entry is none while it's being worked out, which ends a cycle.
  known_names: Map<(Size, Size, Text), Target?> = Map(),
  known_lineages: Map<Id, List<Ancestor>?> = Map(),
}

pub fn Resolver.new(sources: [Source]) -> Resolver {
  Resolver { sources, packages: Packages.of(sources) }
}

pub fn Resolver.callee(edit self, source: Size, call: Call) -> Callee? {
  @callee_named(source, try call.callee) catch TooDeep(_) { none }
}

fn Resolver.callee_named(edit self, source: Size, reference: Reference) -> Callee? {
  (id, is_bound) = match try @called_target(source, reference) {
    :function(id) => (id, false)
    :method(id) => (id, true)
    else => return none
  }

  function = @sources[id.source].module.functions[id.index]
  is_receiver_written = not is_bound and function.kind is :method | :dataclass_init(_)
  var parameters = copy function.parameters
  if is_bound or is_receiver_written {
    if (try parameters.first()).kind is not :extra_positions { _ = parameters.remove(0) }
  }

  if function.kind is :dataclass_init(index) {
    parameters.append(try @dataclass_fields(Id { source: id.source, index }))
  }

  Callee { id, name: function.name, line: function.line, parameters, is_receiver_written }
}

fn Resolver.called_target(edit self, source: Size, callee: Reference) -> Target? {
  match try @resolve(source, callee) {
    :class(id) => @constructor(id)
    :instance(id) => @bound_member(try @lineage(id), "__call__")
    other => other
  }
}

fn Resolver.function(self, id: Id) -> read Function {
  @sources[id.source].module.functions[id.index]
}

fn Resolver.resolve(edit self, source: Size, reference: Reference) -> Target? {
  var target = try @look_up(source, reference.scope, reference.name)
  for step in reference.steps { target = try @follow(target, step) }
  target
}

fn Resolver.follow(edit self, target: Target, step: Step) -> Target? {
  match (target, step) {
    (:module(path), :attribute(name)) => @module_attribute(path, name)
    (:class(id), :attribute(name)) => @class_attribute(id, name)
    (:instance(id), :attribute(name)) => @instance_attribute(id, name)
    (:parents(id), :attribute(name)) => @bound_member((try @lineage(id))[1..], name)
    (:class(id), :call) => :instance(id)
    (:parents(id), :call) => :parents(id)
    else => none
  }
}

fn Resolver.module_attribute(edit self, path: Str, name: Str) -> Target? {
  if @packages.source_of(path) is some(source) and @look_up(source, 0, name) is some(target) {
    return target
  }

  :module(try @packages.submodule(path, name))
}

fn Resolver.look_up(edit self, source: Size, scope: Size, name: Str) -> Target? {
  max_depth max_chain

  key = (source, scope, copy name)
  if @known_names.get(key) is some(known) { return known }
  @known_names[key] = none

  binder = if scope == 0 { try @global_binder(source, name) } else { source }
  var agreed: Target? = none
  for binding in try @sources[binder].module.scopes[scope].names.get(name) {
    target = try @bound_to(binder, binding)
    if agreed is some(earlier) and earlier != target { return none }
    agreed = target
  }

  @known_names[key] = agreed
  agreed
}

// Returns the source that binds one of a module's globals: the module itself, or else the last one
// that it gets the name from by `import *`.
fn Resolver.global_binder(self, importer: Size, name: Str) -> Size? {
  var waiting: List<Size> = [importer], seen = Set<Size>()
  while waiting.pop() is some(source) {
    if seen.has(source) { continue }
    seen.add(source)
    module = @sources[source].module
    if source != importer and not is_exported(name, module) { continue }
    if module.scopes[0].names.has(name) { return source }
    waiting.append(
      module.star_imports.filter_map(each => @packages.source_of(try @locate(source, each)))
    )
  }

  none
}

fn is_exported(name: Str, module: Module) -> Bool {
  if module.exports is some(exports) { exports.has(name) } else { not name.starts_with("_") }
}

fn Resolver.locate(self, source: Size, name: ModuleName) -> Text? {
  @packages.locate(@sources[source], name)
}

fn Resolver.bound_to(edit self, source: Size, binding: Binding) -> Target? {
  match binding {
    :function(index) => :function(Id { source, index })
    :class(index) => :class(Id { source, index })
    :instance(index) => :instance(Id { source, index })
    :parents(index) => :parents(Id { source, index })
    :module(module) => :module(try @locate(source, module))
    :imported(module, name) => @module_attribute(try @locate(source, module), name)
    :alias(reference) => @resolve(source, reference)
    :unknown => none
  }
}
