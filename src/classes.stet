// Finds the members of classes and of their instances.
part of resolver

// A base that isn't among the sources is foreign. It might define anything, so a search ends there.
type Ancestor = known(Id) | foreign(subclass: Id, position: Size)

// These bases from Python's library add no method that could hide one in the sources.
const empty_bases: List<Text> = ["ABC", "Generic", "NamedTuple", "Protocol"]
const empty_base_modules: List<Text> = ["abc", "typing", "typing_extensions"]

fn Resolver.class(self, id: Id) -> read Class { @sources[id.source].module.classes[id.index] }

fn Resolver.constructor(edit self, class: Id) -> Target? {
  lineage = try @lineage(class)
  name = if @definer(lineage, "__init__") is none { "__new__" } else { "__init__" }
  :function(id) = try @attribute(lineage, name, :class) else return none
  :method(id)
}

fn Resolver.dataclass_parameters(edit self, class: Id) -> List<Parameter>? {
  parameters = (try @fields(class)).filter(field => field.is_passed).map(field => field.parameter)
  parameters.sorted_by(parameter => parameter.kind is :keyword_only)
}

// Returns all of a class's fields. Inherited ones come first, and keep their places if they're
// declared again. Returns none if a base is foreign, since it may have fields too.
fn Resolver.fields(edit self, class: Id) -> List<Field>? {
  max_depth max_chain

  if @known_fields.get(class) is some(known) { return known }
  var ancestors = List<Id>()
  for ancestor in (try @lineage(class))[1..] {
    :known(id) = ancestor else return none
    ancestors.push(id)
  }

  own_fields = copy @class(class).fields else {
    nearest = ancestors.first_where(id => @class(id).fields is not none) else return some([])
    return @fields(nearest)
  }

  // As in Python, each ancestor adds all that it has, including what it inherited.
  var fields = Map<Text, Field>()
  for id in reverse ancestors {
    for field in try @fields(id) { fields[field.parameter.name] = field }
  }

  for field in own_fields {
    name = field.parameter.name
    fields[name] = field
    if field.is_bare and ancestors.any(id => @class(id).valued_names.has(name)) {
      fields[name].parameter.has_default = true
    }
  }

  @known_fields[class] = fields.values()
  fields.values()
}

fn Resolver.instance_attribute(edit self, class: Id, name: Str) -> Target? {
  lineage = try @lineage(class)
  var targets = List<Target>()
  for ancestor in lineage {
    :known(id) = ancestor else continue
    scope = @class(id).instance_scope
    if @gives_value(id.source, scope, name) { targets.push(try @look_up(id.source, scope, name)) }
  }

  // The class answers until something is assigned to `self`.
  if @definer(lineage, name) is some(id) and @gives_value(id.source, @class(id).scope, name) {
    targets.push(try @attribute(lineage, name, :instance))
  }

  unanimous(targets)
}

// Returns a member as Python gives it, which depends on what the class holds.
fn Resolver.attribute(edit self, lineage: [Ancestor], name: Str, access: Access) -> Target? {
  class = try @definer(lineage, name)
  member = try @look_up(class.source, @class(class).scope, name)
  match uncovered(member) {
    :static(id) => :function(id)
    :function(id) if access is :instance or @function(id).kind is :class_method => :method(id)
    :instance(id) if @definer(try @lineage(id), "__get__") is not none => none
    else => member
  }
}

fn Resolver.definer(self, lineage: [Ancestor], name: Str) -> Id? {
  for ancestor in lineage {
    :known(id) = ancestor else return none
    if @binds(id.source, @class(id).scope, name) { return id }
  }

  none
}

// Returns the class and then its ancestors, in Python's method resolution order.
fn Resolver.lineage(edit self, class: Id) -> List<Ancestor>? {
  max_depth max_chain

  if @known_lineages.get(class) is some(known) { return known }
  @known_lineages[class] = none

  var lineages = List<List<Ancestor>>()
  for position, base in @sources[class.source].module.classes[class.index].bases {
    if base is some(reference) and @is_empty_base(class.source, reference) { continue }
    target = if base is some(reference) { @resolve_for_good(class.source, reference) } else { none }
    if target.map(each => uncovered(each)) is some(:class(id)) {
      lineages.push(try @lineage(id))
    } else {
      lineages.push([:foreign(class, position)])
    }
  }

  lineage = [Ancestor.known(class)] + try merged(lineages)
  @known_lineages[class] = lineage
  lineage
}

// The name alone doesn't settle it, since a project or another library may have its own Protocol.
fn Resolver.is_empty_base(self, source: Size, base: Reference) -> Bool {
  name = match base.steps {
    [] => base.name
    [:attribute(last)] => last
    else => return false
  }

  if not empty_bases.has(name) { return false }
  binders: List<Size> = if base.scope == 0 {
    @possible_binders(source, base.name)
  } else {
    [source]
  }

  binders.all(binder => {
    @sources[binder].bindings(base.scope, base.name) is some(bindings)
      and bindings.all(is_from_library)
  })
}

fn is_from_library(binding: Binding) -> Bool {
  binding is :module(module) | :imported(module, _)
    and module is ModuleName { leading_dots: 0, parts: [name] }
    and empty_base_modules.has(name)
}

// Merges the lineages of a class's bases by the C3 rule. Returns none if Python would refuse them.
fn merged(take lineages: List<List<Ancestor>>) -> List<Ancestor>? {
  if lineages is [only] { return only }
  if not lineages.is_empty() { lineages.push(lineages.map(lineage => lineage[0])) }

  var order = List<Ancestor>()
  while not lineages.is_empty() {
    heads = lineages.map(lineage => lineage[0])
    next = try heads.first_where(head => lineages.all(lineage => not lineage[1..].has(head)))
    order.push(next)
    for edit lineage in lineages { lineage.retain(ancestor => ancestor != next) }
    lineages.retain(lineage => not lineage.is_empty())
  }

  order
}
