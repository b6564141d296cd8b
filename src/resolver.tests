import ./helpers { sources_of }

// Says where the last call of the first file leads, as in "a.py:1".
fn reached_in(files: [(Str, Str)]) -> Text {
  sources = sources_of(files)
  call = sources[0].module.calls.max_by(each => (each.line, each.arguments.size))
    else panic("the file has no call")
  var resolver = Resolver.new(sources)
  callee = resolver.callee(0, call) else return "unresolved"
  "{sources[callee.id.source].name}:{callee.line}"
}

fn reached(text: Str) -> Text { reached_in([("a.py", text)]) }

test "a call reaches the nearest function of that name" {
  expect reached("def f(): pass\nf()") == "a.py:1"
  expect reached("def g():\n  f()\nasync def f(): pass") == "a.py:3"
  expect reached("def f(): pass\ndef g():\n  def f(): pass\n  return lambda: f()") == "a.py:3"
  expect reached("print()") == "unresolved"
}

test "a local name hides a function" {
  hiding = each(
    "f = 1",
    "f += 1",
    "f, _ = p",
    "for f in p: pass",
    "with p as f: pass",
    "import f",
    "from q import f",
    "[(f := i) for i in p]",
    "f: int",
    "try: pass\n  except E as f: pass",
    "match p:\n    case [*f]: pass",
    "match p:\n    case \{**f}: pass",
    "match p:\n    case f: pass",
  )
  expect reached("def f(): pass\ndef g(p):\n  {hiding}\n  f()") == "unresolved"
}

test "parameters and loop variables hide a function only inside their own scope" {
  inside = each("def g(f): f()", "lambda *f: f()", "[f() for f in p]")
  expect reached("def f(): pass\n{inside}") == "unresolved"
  outside = each("def g(f=f()): pass", "[f for f in f()]", "[f for f in p]; f()")
  expect reached("def f(): pass\n{outside}") == "a.py:1"
}

test "a method doesn't see the names in its class's body" {
  expect reached("def f(): pass\nclass C:\n  def f(self): f()") == "a.py:1"
}

test "global and nonlocal are followed" {
  expect reached("def f(): pass\ndef g(f):\n  def h():\n    global f\n    f()") == "a.py:1"
  expect reached("def f(): pass\ndef g():\n  global f\n  f = 1\nf()") == "unresolved"
  expect reached("def g():\n  def f(): pass\n  def h():\n    nonlocal f\n    f = 1\n  f()")
    == "unresolved"
}

test "a name resolves only if its bindings agree" {
  expect reached("def f(): pass\ng = None\ng = f\ng = f\ng()") == "a.py:1"
  expect reached("if p:\n  def f(): pass\nelse:\n  def f(): pass\nf()") == "unresolved"
  expect reached("@overload\ndef f(): ...\n@cache\ndef f(): pass\nf()") == "a.py:4"
  expect reached("f = g\ng = f\nf()") == "unresolved"
}

test "a chain of aliases is followed in linear time, and never fills the stack" {
  (count, expected) = each((500, "a.py:1"), (20_000, "unresolved"))
  aliases = List.filled_by(count, at => "f{at + 1} = f{at}\n".repeat(2)).join("")
  expect reached("def f0(): pass\n{aliases}f{count}()") == expected
}

const defines_f = "def f(): pass"

test "every form of import is followed" {
  importer = each(
    "import arm.links\narm.links.f()",
    "import arm.links as l\nl.f()",
    "from arm import links\nlinks.f()",
    "from arm.links import f as g\ng()",
    "from arm.links import *\nf()",
    "from arm import *\nf()",
    "from arm import f\nf()",
    "from .links import f\nf()",
    "from . import links\nlinks.f()",
    "from ..arm.links import f\nf()",
  )
  package = each("from .links import f", "from . import links\nfrom .links import *")
  expect reached_in([
    ("arm/a.py", importer),
    ("arm/__init__.py", package),
    ("arm/links.py", defines_f),
  ]) == "arm/links.py:1"
}

test "a package's function hides its submodule of the same name" {
  expect reached_in([
    ("a.py", "from arm import f\nf()"),
    ("arm/__init__.py", "from .f import f"),
    ("arm/f.py", defines_f),
  ]) == "arm/f.py:1"
}

test "an import finds the nearest module, or else the only one" {
  importer = ("arm/tests/a.py", "from arm import f\nf()")
  expect reached_in([importer, ("other/arm.py", defines_f), ("arm/arm.py", defines_f)])
    == "arm/arm.py:1"
  expect reached_in([importer, ("arm/src/arm/__init__.py", defines_f)])
    == "arm/src/arm/__init__.py:1"
  expect reached_in([importer, ("one/arm.py", defines_f), ("two/arm.py", defines_f)])
    == "unresolved"
  expect reached_in([("a.py", "import arm.b\narm.b.f()"), ("arm/b.py", defines_f)]) == "arm/b.py:1"
}

test "a module in a package isn't taken for the standard one of that name" {
  expect reached_in([
    ("arm/a.py", "from math import f\nf()"),
    ("arm/__init__.py", ""),
    ("arm/math.py", defines_f),
  ]) == "unresolved"
}

test "a star brings only what's exported, and the last one wins" {
  importer = ("a.py", "from b import *\nfrom c import *\nf()")
  (exports, expected) = each(
    ("", "c.py:1"),
    ("__all__ = ['f']", "c.py:1"),
    ("__all__ = ['g']", "b.py:1"),
    ("__all__ = []\n__all__.append('f')", "c.py:1"),
  )
  expect reached_in([importer, ("b.py", defines_f), ("c.py", "{defines_f}\n{exports}")]) == expected
  expect reached_in([("a.py", "from b import *\n_f()"), ("b.py", "def _f(): pass")]) == "unresolved"
}

test "imports that go round, or above the root, resolve to nothing" {
  name = each("f", "*")
  expect reached_in([("a.py", "from b import {name}\nf()"), ("b.py", "from a import {name}")])
    == "unresolved"
  expect reached("from ..... import f\nf()") == "unresolved"
}
