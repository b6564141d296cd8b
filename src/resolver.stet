// Finds the function that a call reaches. It doesn't follow the order of statements, so a name
// resolves only if everything that it's ever bound to agrees. When in doubt, it gives no answer.
import ./source { Source }
import ./syntax { Binding, Call, Parameter, Reference, Step }

// A definition: its source, and its index among that module's definitions of the same kind.
pub data Id { source: Size, index: Size }

pub data Callee { id: Id, name: Text, line: Int, parameters: List<Parameter> }

// What an expression stands for.
type Target = function(Id)

pub type Resolver {
  sources: [Source],

  // By source, scope and name. An entry is none while it's being worked out, which ends a cycle.
  known_names: Map<(Size, Size, Text), Target?> = Map(),
}

pub fn Resolver.new(sources: [Source]) -> Resolver { Resolver { sources } }

pub fn Resolver.callee(edit self, source: Size, call: Call) -> Callee? {
  target = @resolve(source, try call.callee) catch TooDeep(_) { return none }
  match try target {
    :function(id) => @function_callee(id)
  }
}

fn Resolver.function_callee(self, id: Id) -> Callee {
  function = @sources[id.source].module.functions[id.index]
  Callee { id, name: function.name, line: function.line, parameters: function.parameters }
}

fn Resolver.resolve(edit self, source: Size, reference: Reference) -> Target? {
  var target = try @look_up(source, reference.scope, reference.name)
  for step in reference.steps { target = try @follow(target, step) }
  target
}

fn Resolver.follow(edit self, _target: Target, _step: Step) -> Target? { none }

fn Resolver.look_up(edit self, source: Size, scope: Size, name: Str) -> Target? {
  max_depth 1000  // A longer chain of aliases is left unresolved, so that it can't fill the stack.

  key = (source, scope, copy name)
  if @known_names.get(key) is some(known) { return known }
  @known_names[key] = none

  var agreed: Target? = none
  for binding in try @sources[source].module.scopes[scope].names.get(name) {
    target = try @bound_to(source, binding)
    if agreed is some(earlier) and earlier != target { return none }
    agreed = target
  }

  @known_names[key] = agreed
  agreed
}

fn Resolver.bound_to(edit self, source: Size, binding: Binding) -> Target? {
  match binding {
    :function(index) => :function(Id { source, index })
    :alias(reference) => @resolve(source, reference)
    :unknown => none
  }
}
