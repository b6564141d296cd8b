// What Python's ast finds in one source file. syntax.py answers the port. It's given only the
// file's bytes, and never runs them. What a name refers to is worked out in resolver.stet.

pub data Module {
  scopes: List<Scope>,  // The first is the module's own.
  functions: List<Function>,
  classes: List<Class>,
  calls: List<Call>,
  star_imports: List<ModuleName>,
  exports: Exports?,  // Its `__all__`, if that's one plain list.
}

// It's late if an import comes before it, since a cycle of imports may then find it unset.
pub data Exports { names: List<Text>, is_late: Bool }

pub data ModuleName { leading_dots: Size, parts: List<Text> }

// Each name that's bound in a scope, with everything that it's ever bound to.
pub data Scope { names: Map<Text, List<Binding>> }

pub type Binding =
  | function(Size)  // An index in the module's functions.
  | class(Size)     // An index in its classes, as is the next.
  | instance(Size)  // A method's `self`.
  | module(ModuleName)
  | imported(ModuleName, Text)
  | alias(Reference)
  | unknown

// An expression such as `arm.links().solve`: a name, the scope that owns it, and what follows it.
pub data Reference { scope: Size, name: Text, steps: List<Step> }

pub type Step =
  | attribute(Text)
  | call
  | parents(class: Size)  // `super()` is its method's first parameter, and then this step.

pub data Class {
  fields: List<Field>?,  // If it's a dataclass, its own fields, without those that it inherits.
  // What its body gives a value, which a subclass's field may default to.
  valued_names: List<Text>,
  bases: List<Reference?>,
  scope: Size,
  instance_scope: Size,  // What its methods assign to `self`.
}

pub data Field {
  parameter: Parameter,
  is_passed: Bool,  // False for a ClassVar or `init=False`, which still replace an inherited field.
  is_bare: Bool,    // It has an annotation and nothing else.
}

pub type FunctionKind =
  | plain
  | method
  | class_method
  | static
  | new                          // `__new__`, which is static, and is passed its class.
  | dataclass_init(class: Size)  // Its parameters after `self` are that class's fields.

pub data Function { name: Text, line: Int, kind: FunctionKind, parameters: List<Parameter> }
pub data Parameter { name: Text, kind: ParameterKind = :ordinary, has_default: Bool = false }

pub type ParameterKind =
  | positional_only
  | ordinary
  | keyword_only
  | extra_positions  // *args
  | extra_keywords   // **kwargs

pub data Call {
  line: Int,
  column: Int,
  within: List<Size>,  // The functions whose bodies have the call, at any depth.
  holder: Text,  // The names of those and of the classes, as in `Arm.dig`. It's empty if none has.
  callee: Reference?,  // None if it's some other expression, such as `handlers[0]`.
  callee_text: Text,
  arguments: List<Argument>,
}

pub data Argument {
  passing: Passing,
  text: Text,              // The value as it's written, without a keyword or stars.
  unscaled_text: Text?,    // If its name is seen through constants, the value without them.
  name_parts: List<Text>,  // Such as arm and angle for `arm.angle`. A literal or a sum has none.
  // The `def` that has the first of those as its own variable. There's none for a global, for a
  // lambda's or a comprehension's variable, or in `load(1).boom`.
  local_to: Size?,
}

pub type Passing = position | keyword(Text) | star | double_star

pub data NotPython { line: Int?, message: Text }

pub port Syntax {
  parse(source: [u8]) readonly -> Module fails NotPython
}
