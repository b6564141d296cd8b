import ./helpers { sources_of }

// Says where the last call of the first file leads, as in "a.py:1".
fn reached_in(files: [(Str, Str)]) -> Text {
  sources = sources_of(files)
  call = sources[0].module.calls.max_by(each => (each.line, each.arguments.size))
    else panic("the file has no call")
  var resolver = Resolver.new(sources)
  callee = resolver.callee(0, call) else return "unresolved"
  "{sources[callee.id.source].name}:{callee.line}"
}

fn reached(text: Str) -> Text { reached_in([("a.py", text)]) }

test "a call reaches the nearest function of that name" {
  expect reached("def f(): pass\nf()") == "a.py:1"
  expect reached("def g():\n  f()\nasync def f(): pass") == "a.py:3"
  expect reached("def f(): pass\ndef g():\n  def f(): pass\n  return lambda: f()") == "a.py:3"
  expect reached("print()") == "unresolved"
}

test "a local name hides a function" {
  hiding = each(
    "f = 1",
    "f += 1",
    "f, _ = p",
    "for f in p: pass",
    "with p as f: pass",
    "import f",
    "from q import f",
    "[(f := i) for i in p]",
    "f: int",
    "try: pass\n  except E as f: pass",
    "match p:\n    case [*f]: pass",
    "match p:\n    case \{**f}: pass",
    "match p:\n    case f: pass",
  )
  expect reached("def f(): pass\ndef g(p):\n  {hiding}\n  f()") == "unresolved"
}

test "parameters and loop variables hide a function only inside their own scope" {
  inside = each("def g(f): f()", "lambda *f: f()", "[f() for f in p]")
  expect reached("def f(): pass\n{inside}") == "unresolved"
  outside = each("def g(f=f()): pass", "[f for f in f()]", "[f for f in p]; f()")
  expect reached("def f(): pass\n{outside}") == "a.py:1"
}

test "a method doesn't see the names in its class's body" {
  expect reached("def f(): pass\nclass C:\n  def f(self): f()") == "a.py:1"
}

test "global and nonlocal are followed" {
  expect reached("def f(): pass\ndef g(f):\n  def h():\n    global f\n    f()") == "a.py:1"
  expect reached("def f(): pass\ndef g():\n  global f\n  f = 1\nf()") == "unresolved"
  expect reached("def g():\n  def f(): pass\n  def h():\n    nonlocal f\n    f = 1\n  f()")
    == "unresolved"
}

test "a name resolves only if its bindings agree" {
  expect reached("def f(): pass\ng = None\ng = f\ng = f\ng()") == "a.py:1"
  expect reached("if p:\n  def f(): pass\nelse:\n  def f(): pass\nf()") == "unresolved"
  expect reached("@overload\ndef f(): ...\n@cache\ndef f(): pass\nf()") == "a.py:4"
  expect reached("f = g\ng = f\nf()") == "unresolved"
}

test "a chain of aliases is followed in linear time, and never fills the stack" {
  (count, expected) = each((500, "a.py:1"), (20_000, "unresolved"))
  aliases = List.filled_by(count, at => "f{at + 1} = f{at}\n".repeat(2)).join("")
  expect reached("def f0(): pass\n{aliases}f{count}()") == expected
}
