import ./helpers { sources_of }

// Says where the last call of the first file leads, as in "a.py:1".
fn reached_in(files: [(Str, Str)]) -> Text {
  sources = sources_of(files)
  call = sources[0].module.calls.max_by(each => (each.line, each.arguments.size))
    else panic("the file has no call")
  var resolver = Resolver.new(sources)
  callee = resolver.callee(0, call) else return "unresolved"
  "{sources[callee.id.source].name}:{callee.line}"
}

fn reached(text: Str) -> Text { reached_in([("a.py", text)]) }

test "a call reaches the nearest function of that name" {
  expect reached("def f(): pass\nf()") == "a.py:1"
  expect reached("def g():\n  f()\nasync def f(): pass") == "a.py:3"
  expect reached("def f(): pass\ndef g():\n  def f(): pass\n  return lambda: f()") == "a.py:3"
  expect reached("print()") == "unresolved"
}

test "a local name hides a function" {
  hiding = each(
    "f = 1",
    "f += 1",
    "f, _ = p",
    "for f in p: pass",
    "with p as f: pass",
    "import f",
    "from q import f",
    "[(f := i) for i in p]",
    "f: int",
    "try: pass\n  except E as f: pass",
    "match p:\n    case [*f]: pass",
    "match p:\n    case \{**f}: pass",
    "match p:\n    case f: pass",
  )
  expect reached("def f(): pass\ndef g(p):\n  {hiding}\n  f()") == "unresolved"
}

test "parameters and loop variables hide a function only inside their own scope" {
  inside = each("def g(f): f()", "lambda *f: f()", "[f() for f in p]")
  expect reached("def f(): pass\n{inside}") == "unresolved"
  outside = each("def g(f=f()): pass", "[f for f in f()]", "[f for f in p]; f()")
  expect reached("def f(): pass\n{outside}") == "a.py:1"
}

test "a method doesn't see the names in its class's body" {
  expect reached("def f(): pass\nclass C:\n  def f(self): f()") == "a.py:1"
}

test "a name in a class's body isn't assumed where a global may answer" {
  expect reached("class C:\n  def f(self): pass\n  f()") == "a.py:2"
  (before, name) = each(("def f(): pass", "f"), ("from b import *", "f"), ("", "max"))
  expect reached("{before}\nclass C:\n  def {name}(self): pass\n  {name}()") == "unresolved"
}

test "global and nonlocal are followed" {
  expect reached("def f(): pass\ndef g(f):\n  def h():\n    global f\n    f()") == "a.py:1"
  expect reached("def f(): pass\ndef g():\n  global f\n  f = 1\nf()") == "unresolved"
  expect reached("def g():\n  def f(): pass\n  def h():\n    nonlocal f\n    f = 1\n  f()")
    == "unresolved"
}

test "a name resolves only if its bindings agree" {
  expect reached("def f(): pass\ng = None\ng = f\ng = f\ng()") == "a.py:1"
  expect reached("if p:\n  def f(): pass\nelse:\n  def f(): pass\nf()") == "unresolved"
  expect reached("@overload\ndef f(): ...\n@cache\ndef f(): pass\nf()") == "a.py:4"
  expect reached("f = g\ng = f\nf()") == "unresolved"
}

test "a chain of aliases is followed in linear time, and never fills the stack" {
  (count, expected) = each((500, "a.py:1"), (20_000, "unresolved"))
  aliases = List.filled_by(count, at => "f{at + 1} = f{at}\n".repeat(2)).join("")
  expect reached("def f0(): pass\n{aliases}f{count}()") == expected
}

const defines_f = "def f(): pass"

test "every form of import is followed" {
  importer = each(
    "import arm.links\narm.links.f()",
    "import arm.links as l\nl.f()",
    "from arm import links\nlinks.f()",
    "from arm.links import f as g\ng()",
    "from arm.links import *\nf()",
    "from arm import *\nf()",
    "from arm import f\nf()",
    "from .links import f\nf()",
    "from . import links\nlinks.f()",
    "from ..arm.links import f\nf()",
  )
  package = each("from .links import f", "from . import links\nfrom .links import *")
  expect reached_in([
    ("arm/a.py", importer),
    ("arm/__init__.py", package),
    ("arm/links.py", defines_f),
  ]) == "arm/links.py:1"
}

test "a package's function hides its submodule of the same name" {
  expect reached_in([
    ("a.py", "from arm import f\nf()"),
    ("arm/__init__.py", "from .f import f"),
    ("arm/f.py", defines_f),
  ]) == "arm/f.py:1"
}

test "an import finds the nearest module, or else the only one" {
  importer = ("arm/tests/a.py", "from arm import f\nf()")
  expect reached_in([importer, ("other/arm.py", defines_f), ("arm/arm.py", defines_f)])
    == "arm/arm.py:1"
  expect reached_in([importer, ("arm/src/arm/__init__.py", defines_f)])
    == "arm/src/arm/__init__.py:1"
  expect reached_in([importer, ("one/arm.py", defines_f), ("two/arm.py", defines_f)])
    == "unresolved"
  expect reached_in([("a.py", "import arm.b\narm.b.f()"), ("arm/b.py", defines_f)]) == "arm/b.py:1"
}

test "a module in a package isn't taken for the standard one of that name" {
  expect reached_in([
    ("arm/a.py", "from math import f\nf()"),
    ("arm/__init__.py", ""),
    ("arm/math.py", defines_f),
  ]) == "unresolved"
}

test "a package's name that hides a submodule is followed, unless the submodule may answer" {
  (call, expected) = each(
    ("from arm import Arm\nArm(1)", "arm/Arm.py:2"),
    ("from arm import Arm\nclass B(Arm): pass\nB.solve(1)", "arm/Arm.py:3"),
    ("import arm.Arm as A\nA.solve(1)", "arm/Arm.py:3"),
    ("import arm.Arm as A\nA.f(1)", "unresolved"),
    ("from arm import engine\nengine.f(1)", "unresolved"),
    ("from arm import *\nlinks.f(1)", "arm/links.py:1"),
  )
  expect reached_in([
    ("a.py", call),
    ("arm/__init__.py", "from .Arm import Arm\nfrom .engine import engine\nfrom .links import f"),
    ("arm/Arm.py", arm + "  def f(self): pass\n{defines_f}"),
    ("arm/engine.py", "{defines_f}\nengine = load()"),
    ("arm/links.py", defines_f),
  ]) == expected
}

test "a star brings only what's exported, and has to agree with the name's other bindings" {
  (exports, alone, beside_another) = each(
    ("", "c.py:1", "unresolved"),
    ("__all__ = ['f']", "c.py:1", "unresolved"),
    ("__all__ = ['g']", "unresolved", "b.py:1"),
    ("__all__ = []\n__all__.append('f')", "c.py:1", "unresolved"),
    ("import a\n__all__ = ['g']", "unresolved", "unresolved"),  // A cycle may find it unset.
  )
  (other, expected) = each(
    ("", alone),
    ("from b import *", beside_another),
    ("from b import f", beside_another),
    ("from c import f", "c.py:1"),
  )
  code = "{other}\nfrom c import *\nf()"
  expect reached_in([("a.py", code), ("b.py", defines_f), ("c.py", "{defines_f}\n{exports}")])
    == expected
  expect reached_in([("a.py", "from b import *\n_f()"), ("b.py", "def _f(): pass")]) == "unresolved"
}

test "imports that go round, or above the root, resolve to nothing" {
  name = each("f", "*")
  expect reached_in([("a.py", "from b import {name}\nf()"), ("b.py", "from a import {name}")])
    == "unresolved"
  expect reached("from ..... import f\nf()") == "unresolved"
}

test "a name that's imported back into its package keeps its meaning" {
  (package, core) = each(
    ("from .core import *", "core"),
    ("from .core import f", "core"),
    ("from .core import f\nfrom . import f", "core"),
    ("from .f import f", "f"),
  )
  paths = each(
    "from arm import f",
    "if TYPE_CHECKING:\n  from . import f",
    "import arm\nf = arm.f",
    "from arm import *\nf = f",
  )
  caller = each("from arm import f", "from arm import *", "from arm.paths import f")
  expect reached_in([
    ("a.py", "{caller}\nf()"),
    ("arm/__init__.py", "{package}\nfrom .paths import *"),
    ("arm/{core}.py", defines_f),
    ("arm/paths.py", paths),
  ]) == "arm/{core}.py:1"
}

test "a package's import from itself may find a submodule that isn't among the sources" {
  fallback = each("from . import slow as fast", "from .slow import Slow\n  fast = Slow()")
  expect reached_in([
    ("a.py", "from arm import fast\nfast.f(1)"),
    ("arm/__init__.py", "try:\n  from . import fast\nexcept ImportError:\n  {fallback}"),
    ("arm/slow.py", "{defines_f}\nclass Slow:\n  def f(self): pass"),
  ]) == "unresolved"
}

test "a global that's copied back to itself may be the builtin of its name" {
  (name, expected) = each(("f", "a.py:2"), ("open", "unresolved"))
  copying = each("{name} = {name}", "saved = {name}; {name} = saved")
  expect reached("if p:\n  def {name}(): pass\nelse:\n  {copying}\n{name}()") == expected
  expect reached("def open(): pass\nsaved = open\nsaved()") == "a.py:1"
}

test "a long ring of aliases is followed, and never fills the stack" {
  (count, expected) = each((200, "a.py:1"), (20_000, "unresolved"))
  aliases = List.filled_by(count, at => "f{at + 1} = f{at}\nf{at} = f{at + 1}\n").join("")
  expect reached("def f0(): pass\n{aliases}f{each(0, count)}()") == expected
}

const arm = """
  class Arm(ABC):
    def __init__(self): pass
    def solve(self): pass
    def __call__(self): pass

  """

test "a class, an instance and a method can each be called" {
  (call, line) = each(
    ("Arm()", 2),
    ("Arm().solve(1)", 3),
    ("Arm.solve()", 3),
    ("a = Arm()\na.solve()", 3),
    ("s = Arm().solve\ns()", 3),
    ("a = Arm()\na()", 4),
    ("class B:\n  def __new__(cls): pass\nB()", 6),
  )
  expect reached(arm + call) == "a.py:{line}"
}

test "self, cls and super lead to inherited methods" {
  method = each(
    "def f(this): this.solve()",
    "def f(self): lambda: self.solve()",
    "@classmethod\n  def f(cls): cls.solve()",
    "def solve(self): super().solve(1)",
    "def solve(self): super(Long, self).solve(1, 2, 3)",
  )
  expect reached(arm + "class Long(Arm[int]):\n  {method}") == "a.py:3"
}

test "what's assigned to self is followed" {
  assigning = each(
    "def f(self): self.arm = Arm()",
    "def f(self):\n    def inner(): self.arm = Arm()",
    "arm = None\n  def f(self): self.arm = Arm()",
  )
  expect reached(arm + "class Cab:\n  {assigning}\n  def g(self): self.arm.solve()") == "a.py:3"
}

test "a private name belongs to the class that uses it" {
  code = "class A:\n  def __f(self): pass\n  def g(): B.__f()\nclass B(A):\n  def __f(self): pass"
  expect reached(code) == "a.py:2"
  expect reached(code + "\nB.__f()") == "unresolved"
}

test "a method isn't assumed where something else may answer" {
  subclass = each(
    "class B(Foreign, Arm):\n  def f(self): self.solve()",
    "class B(Arm):\n  @staticmethod\n  def f(other): other.solve()",
    "class B(Arm):\n  def f(self, p): self.solve, _ = p; self.solve()",
    "class B(Arm):\n  @property\n  def solve(self): self.solve()",
    "class B(Arm):\n  def f(self): super(Arm, self).solve(1, 2, 3)",
    "class B(Arm, type):\n  def f(self): super(B, Cab).solve(1, 2, 3)\nclass Cab(metaclass=B): pass",
    "class B(B):\n  def f(self): self.solve()",
    "class B(Arm):\n  def f(self): self.solve = self.f; self.solve()",
    "class B(Arm):\n  if p:\n    def solve(self): pass\nB.solve()",
    "class B(Arm):\n  def solve(self): pass\n  del solve\nB.solve()",
    "class B:\n  def f(self): self.g = Arm\nclass C(B):\n  def f(self): self.g = Arm(); self.g(1)",
  )
  expect reached(arm + subclass) == "unresolved"
}

test "a base isn't taken for Python's own just by its name" {
  name = each("Protocol", "Generic", "ABC")
  own = "class {name}:\n  def solve(self): pass\n"
  (imports, base, expected) = each(
    ("from bus import {name}", name, "bus.py:2"),
    ("from bus import *", name, "bus.py:2"),
    ("import bus", "bus.{name}", "bus.py:2"),
    ("from foreign import {name}", name, "unresolved"),
    ("import foreign", "foreign.{name}", "unresolved"),
    ("from typing import {name}", "{name}[T]", "a.py:2"),
    ("import typing as t", "t.{name}", "a.py:2"),
  )
  code = "class Log:\n  def solve(self): pass\n{imports}\nclass Can({base}, Log): pass\nCan.solve()"
  expect reached_in([("a.py", code), ("bus.py", own)]) == expected
}

test "a base isn't taken from a guess about a name that turns out to mean two things" {
  code = arm + "Base = Arm\nBase = Base\nclass Long(Base): pass\nBase = Long.solve\n"
  sources = sources_of([("a.py", "{code}Base()\nLong.solve()")])
  var resolver = Resolver.new(sources)
  for call in sources[0].module.calls { expect resolver.callee(0, call) is none }
}

test "a diamond is searched in Python's order" {
  diamond = arm + "class L(Arm): pass\nclass R(Arm):\n  def solve(self): pass\n"
  expect reached(diamond + "class D(L, R): pass\nD.solve()") == "a.py:7"
  expect reached(diamond + "class D(Arm, R): pass\nD.solve()") == "unresolved"
}

test "a long chain of subclasses never fills the stack" {
  (count, expected) = each((500, "a.py:3"), (5000, "unresolved"))
  chain = List.filled_by(count, at => "class A{at + 1}(A{at}): pass\n").join("")
  expect reached(arm + "A0 = Arm\n{chain}A{count}.solve()") == expected
}

test "an annotation says what a name holds" {
  annotation = each(
    "Arm",
    "'Arm'",
    "Optional[Arm]",
    "Arm | None",
    "None | Arm",
    "Arm[int]",
    "Annotated[Arm, 1]",
  )
  use = each(
    "def f(*, a: {annotation} = None): a.solve()",
    "a: {annotation} = load[0]\na.solve()",
    "class Cab:\n  def f(self, a: {annotation}): self.a = a\n  def g(self): self.a.solve()",
    "class Cab:\n  a: {annotation}\n  def g(self): self.a.solve()",
  )
  expect reached(arm + use) == "a.py:3"
}

test "an annotation that isn't one class says nothing" {
  parameter = each("a: list[Arm]", "a: Arm | Cab", "a: 'an arm'", "a: Optional[()]", "*a: Arm")
  expect reached(arm + "def f({parameter}): a.solve()") == "unresolved"
}

// Lists the parameters of `P()`, with * before a keyword-only one and = after one with a default.
fn constructor_parameters(code: Str) -> Text {
  sources = sources_of([("a.py", "P()\n{code}")])
  var resolver = Resolver.new(sources)
  callee = resolver.callee(0, sources[0].module.calls[0]) else return "unresolved"
  callee.parameters
    .map(each => {
      star = if each.kind is :keyword_only { "*" } else { "" }
      star + each.name + if each.has_default { "=" } else { "" }
    })
    .join(" ")
}

test "a dataclass takes its fields, the inherited ones first" {
  code = """
    @dataclass(kw_only=True)
    class Tagged:
      tag: str
    @dataclasses.dataclass
    class Base(Tagged):
      x: float
      y: float
      count: ClassVar[int] = 0
    @dataclass(frozen=True)
    class P(Base):
      z: float = field(default=0)
      y: float = 0
      cache: dict = field(init=False)
      _: KW_ONLY
      unit: str = field(repr=False)
    """
  expect constructor_parameters(code) == "x y= z= *tag *unit"
}

test "a field that's declared again may be dropped, or keep its default" {
  (field, expected) = each(
    ("x: ClassVar[int]", "y="),
    ("x: 'typing.ClassVar[int]'", "y="),
    ("x: int = field(init=False)", "y="),
    ("y: float", "x y="),
    ("y: float = field()", "x y"),
  )
  base = "@dataclass\nclass Base:\n  x: int\n  y: int = 0\n"
  expect constructor_parameters(base + "@dataclass\nclass P(Base):\n  {field}") == expected
}

test "a dataclass's fields aren't assumed to be its constructor's" {
  expect constructor_parameters("@dataclass\nclass P:\n  x: int\n  def __init__(self, y): pass")
    == "y"
  heading = each("@dataclass(init=False)\nclass P", "@dataclass\nclass P(Foreign)", "class P")
  expect constructor_parameters("{heading}:\n  x: int") == "unresolved"
}

test "a named tuple takes its fields" {
  code = each(
    "class P(NamedTuple):\n  x: int\n  y: int",
    "P = namedtuple('P', 'x, y')",
    "P = collections.namedtuple('P', ['x', 'y'])",
  )
  expect constructor_parameters(code) == "x y"
}

// Three variables are assigned new objects, unknown values, each other and each other's members.
type Variable = Int where 0 <= it < 3
type Value = link | pin | unknown | same(Variable) | parent(Variable) | mate(Variable)
type Place = function | instance | modules

// What a variable may hold.
type Holding = nothing | link | pin | anything

// Applies all the assignments until nothing changes. A variable that gets no value from them must
// have one from somewhere else.
fn model_holdings(assignments: [(Variable, Value)]) -> [Holding; 3] {
  var held = [Holding.nothing; 3]
  loop {
    before = held
    for (variable, value) in assignments {
      given: Holding = match value {
        :link => :link
        :pin => :pin
        :unknown => :anything
        :same(other) | :parent(other) => held[other]
        :mate(other) => match held[other] {
          :link => :pin
          :pin => :link
          else => held[other]
        }
      }

      if given is not :nothing and given != held[variable] {
        held[variable] = if held[variable] is :nothing { given } else { :anything }
      }
    }

    if held == before { held[held.find(:nothing) else return held] = :anything }
  }
}

const parts = """
  class Link:
    def turn(self): pass
    parent: "Link"
    mate: "Pin"
  class Pin:
    def turn(self): pass
    parent: "Pin"
    mate: Link
  """

fn Place.spelling(self, variable: Variable) -> Text {
  match self {
    :function => "v{variable}"
    :instance => "self.v{variable}"
    :modules => "m{variable}.v"
  }
}

fn Place.statement(self, variable: Variable, value: Value) -> Text {
  if self is :modules and value is :same(other) { return "from m{other} import v" }
  target = if self is :modules { "v" } else { @spelling(variable) }
  target + " = " + match value {
    :link => "Link()"
    :pin => "Pin()"
    :unknown => "load[0]"
    :same(other) => @spelling(other)
    :parent(other) => "{@spelling(other)}.parent"
    :mate(other) => "{@spelling(other)}.mate"
  }
}

test "a variable resolves just if it only ever holds one class, whichever is asked about first" (
  assignments: List<(Variable, Value)>,
  asked: List<Variable>,
) {
  place = each(Place.all)
  imports = "from parts import *\nimport m0, m1, m2\n"
  var modules = List.filled(3, copy imports)
  var code = "{imports}class Arm:\n  def f(self):\n    pass\n"
  for (variable, value) in assignments {
    statement = place.statement(variable, value)
    if place is :modules {
      modules[variable].add("{statement}\n")
    } else {
      code.add("    {statement}\n")
    }
  }

  for variable in asked { code.add("    {place.spelling(variable)}.turn()\n") }
  sources = sources_of([
    ("a.py", code),
    ("parts.py", parts),
    ("m0.py", modules[0]),
    ("m1.py", modules[1]),
    ("m2.py", modules[2]),
  ])

  var resolver = Resolver.new(sources)
  calls = sources[0].module.calls.last_items(asked.size)
  held = model_holdings(assignments)
  for at, variable in asked {
    expect (resolver.callee(0, calls[at])?.name else "unresolved") == match held[variable] {
      :link => "Link.turn"
      :pin => "Pin.turn"
      :nothing | :anything => "unresolved"
    }
  }
}
