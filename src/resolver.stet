// Finds the function that a call reaches. It doesn't follow the order of statements, so a name
// resolves only if everything that it's ever bound to agrees. When in doubt, it gives no answer.
part classes, globals, meanings

import ./packages { Packages }
import ./source { Source }
import ./syntax {
  Binding, Call, Class, Field, Function, Module, ModuleName, Parameter, Reference, Step,
}

// A longer chain of aliases or of subclasses is left unresolved, so that it can't fill the stack.
const max_chain = 1000

// A definition: its source, and its index among that module's definitions of the same kind.
pub data Id { source: Size, index: Size }

pub data Callee {
  id: Id,
  name: Text,
  line: Int,
  parameters: List<Parameter>,  // Without `self` or `cls`.
  is_receiver_written: Bool,    // The first argument is `self`, as in `Arm.solve(arm, boom)`.
}

// What an expression stands for.
type Target =
  | function(Id)
  | method(Id)  // A function whose first parameter is already filled.
  | static(Id)  // A static method as its class holds it. Looking it up there gives a function.
  | class(Id)
  | instance(Id)
  | parents(Id, Access)  // What `super()` gives in this class.
  | module(path: Text)
  // A package's name that meant its submodule until it was bound.
  | hiding(submodule: Text, Target)
  | pending  // It depends on a name that's still being worked out, and has no meaning so far.

// What a member is looked up on.
type Access = class | instance

pub type Resolver {
  sources: [Source],
  packages: Packages,

  meanings: Meanings = Meanings {},
  known_lineages: Map<Id, List<Ancestor>?> = Map(),
  known_fields: Map<Id, List<Field>> = Map(),
}

pub fn Resolver.new(sources: [Source]) -> Resolver {
  Resolver { sources, packages: Packages.of(sources) }
}

pub fn Resolver.callee(edit self, source: Size, call: Call) -> Callee? {
  @callee_named(source, try call.callee) catch TooDeep(_) {
    @meanings.abandon()
    none
  }
}

fn Resolver.callee_named(edit self, source: Size, reference: Reference) -> Callee? {
  (id, is_bound) = match try @called_target(source, reference) {
    :function(id) | :static(id) => (id, false)
    :method(id) => (id, true)
    else => return none
  }

  function = @sources[id.source].module.functions[id.index]
  is_receiver_written = not is_bound and function.kind is :method | :new | :dataclass_init(_)
  var parameters = copy function.parameters
  if is_bound or is_receiver_written {
    if (try parameters.first()).kind is not :extra_positions { _ = parameters.remove(0) }
  }

  if function.kind is :dataclass_init(index) {
    parameters.append(try @dataclass_parameters(Id { source: id.source, index }))
  }

  Callee { id, name: function.name, line: function.line, parameters, is_receiver_written }
}

fn Resolver.called_target(edit self, source: Size, callee: Reference) -> Target? {
  match uncovered(try @resolve(source, callee)) {
    :class(id) => @constructor(id)
    :instance(id) => @attribute(try @lineage(id), "__call__", :instance)
    other => other
  }
}

fn Resolver.function(self, id: Id) -> read Function {
  @sources[id.source].module.functions[id.index]
}

fn Resolver.resolve(edit self, source: Size, reference: Reference) -> Target? {
  var target = try @look_up(source, reference.scope, reference.name)
  for step in reference.steps { target = try @follow(source, target, step) }
  target
}

fn Resolver.follow(edit self, source: Size, target: Target, step: Step) -> Target? {
  match (target, step) {
    (:module(path), :attribute(name)) => @module_attribute(path, name)
    (:class(id), :attribute(name)) => @attribute(try @lineage(id), name, :class)
    (:instance(id), :attribute(name)) => @instance_attribute(id, name)
    (:parents(id, access), :attribute(name)) => @attribute((try @lineage(id))[1..], name, access)
    (:class(id), :call) => :instance(id)
    (:class(id), :parents(index)) if id == (Id { source, index }) => :parents(id, :class)
    (:instance(_), :parents(index)) => :parents(Id { source, index }, :instance)
    (:hiding(submodule, _), :attribute(name)) if @has_attribute(submodule, name) => none
    (:hiding(_, other), _) => @follow(source, other, step)
    (:pending, _) => :pending
    else => none
  }
}

// A module can't be called or inherited from, so there it's only what hides it that can be meant.
fn uncovered(target: Target) -> Target {
  if target is :hiding(_, other) { uncovered(other) } else { target }
}

fn Resolver.has_attribute(self, module: Str, name: Str) -> Bool {
  if @packages.submodule(module, name) is not none { return true }
  source = @packages.source_of(module) else return false
  not @possible_binders(source, name).is_empty()
}

fn Resolver.module_attribute(edit self, path: Str, name: Str) -> Target? {
  if @packages.source_of(path) is some(source) { return @look_up(source, 0, name) }
  :module(try @packages.submodule(path, name))
}

fn Resolver.binds(self, source: Size, scope: Size, name: Str) -> Bool {
  @sources[source].bindings(scope, name) is not none
}

// A name that's only ever set to None has no bindings.
fn Resolver.gives_value(self, source: Size, scope: Size, name: Str) -> Bool {
  @sources[source].bindings(scope, name) is some([_, ..])
}

fn Resolver.bound_in(edit self, source: Size, scope: Size, name: Str) -> Target? {
  var targets = List<Target>()
  for binding in try @sources[source].bindings(scope, name) {
    targets.push(try @bound_to(source, binding))
  }

  unanimous(targets)
}

fn unanimous(targets: [Target]) -> Target? {
  var common = copy try targets.first()
  for target in targets { common = try agreed(common, target) }
  common
}

// Returns what a name means if it's bound to both, or none if they're different things.
fn agreed(first: Target, second: Target) -> Target? {
  match (first, second) {
    (:pending, _) => second
    (_, :pending) => first
    (:module(path), :hiding(submodule, _)) if path == submodule => second
    (:hiding(submodule, _), :module(path)) if path == submodule => first
    else => if first == second { first } else { none }
  }
}

fn Resolver.locate(self, source: Size, name: ModuleName) -> Text? {
  @packages.locate(@sources[source], name)
}

fn Resolver.bound_to(edit self, source: Size, binding: Binding) -> Target? {
  match binding {
    :function(index) => {
      id = Id { source, index }
      if @function(id).kind is :static | :new { :static(id) } else { :function(id) }
    }
    :class(index) => :class(Id { source, index })
    :instance(index) => :instance(Id { source, index })
    :module(module) => :module(try @locate(source, module))
    :imported(module, name) => @module_attribute(try @locate(source, module), name)
    :alias(reference) => @resolve(source, reference)
    :unknown => none
  }
}
