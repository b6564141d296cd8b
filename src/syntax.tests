// These tests run the real Python.

fn only_argument(value: Str) -> Argument { Syntax.parse("f({value})").calls[0].arguments[0] }
fn name_of(value: Str) -> Text { only_argument(value).name_parts.join(".") }

test "a function's parameters are listed with their kinds" {
  module = Syntax.parse("\ndef f(a, /, b, c=1, *rest, d, e=2, **more): pass")
  expect module.functions[0].line == 2
  expect module.functions[0].parameters == [
    Parameter { name: "a", kind: :positional_only },
    Parameter { name: "b" },
    Parameter { name: "c", has_default: true },
    Parameter { name: "rest", kind: :extra_positions, has_default: true },
    Parameter { name: "d", kind: :keyword_only },
    Parameter { name: "e", kind: :keyword_only, has_default: true },
    Parameter { name: "more", kind: :extra_keywords, has_default: true },
  ]
}

test "a call's arguments are listed as they're written" {
  call = Syntax.parse("é = arm.solve(0x10, k = 'é', *b, **c)").calls[0]
  expect (call.line, call.column) == (1, 5) and call.callee_text == "arm.solve"
  expect call.callee == Reference { scope: 0, name: "arm", steps: [:attribute("solve")] }
  expect call.arguments.map(each => each.passing) == [:position, :keyword("k"), :star, :double_star]
  expect call.arguments.map(each => each.text) == ["0x10", "'é'", "b", "c"]
}

test "an argument's text is one line that's valid in any place" {
  expect only_argument("a +  # why\r\n  b").text == "a + b"
  expect only_argument("a := 1").text == "(a := 1)"
  expect only_argument("(1, 2)").text == "(1, 2)"
}

test "a name is seen through attributes, keys, signs, getters and conversions" {
  expect name_of("self.arm.angle") == "self.arm.angle"
  expect name_of(`angles["boom"]`) == "angles.boom"
  expect name_of("angles[i]") == "angles"
  expect name_of("-math.radians(boom)") == "boom"
  expect name_of("arm.get_angle()") == "arm.get_angle"
  expect name_of("load(1).boom") == "boom"
  expect name_of(`d["\ud800"]`) == `d.\ud800`
  expect name_of(each("1.5", "'boom'", "boom + 1", "len(boom)", "not boom", "[boom]")) == ""
}

test "a key has a part between each dot or slash, unless that has no words" {
  expect only_argument(`row["/arm/D_rod..max:deg"]["_"]["(%)"].pin`).name_parts
    == ["row", "arm", "D_rod", "max deg", "pin"]
  expect name_of(`load(1)["."]`) == ""
}

test "a name is seen through multiplying or dividing by constants" {
  constant = each("180", "0.5", "1e-3", "0x10", "pi", "np.pi", "K2", "Δ", "self.units.MM_PER_M")
  form = each(
    "arm.boom * @",
    "@ * arm.boom",
    "arm.boom / @",
    "-(@ / 180) * arm.boom / (2 * -@)",
    "@ * (@ * arm.boom)",
    "float(arm['boom']) / @",
    "-round(-(arm.boom * @), 2) * @",
    "(arm * @).boom",
    "(arm.boom * @)[0]",
  )
  expect name_of(form.replace("@", constant)) == "arm.boom"
}

test "any other arithmetic has no name" {
  other = each("scale", "Scale", "Pi", "_", "角", "DEG.real", "load().DEG", "SCALES[0]", "float(2)")
  expect name_of(each("boom * {other}", "{other} * boom", "boom / (2 * {other})")) == ""
}

test "only * and / count, by real numbers, and only if the value isn't the divisor" {
  value = each(
    "boom {each("//", "%", "**", "@", "+", "-")} 2",
    "boom * {each("True", "2j", "'2'", "+2", "(1 + 2)", "2 ** 3", "boom")}",
    "boom * DEG + 0.1",
    "1 / boom",
    "2 * (1 / boom)",
    "2 / (boom * 3)",
  )
  expect name_of(value) == ""
}

test "a constant has its name by itself, and none in a product of constants" {
  expect name_of(each("BOOM", "-BOOM", "float(BOOM) / 1000", "BOOM[0] * 2")) == "BOOM"
  expect name_of("load().BOOM * 2") == "load.BOOM"
  expect name_of(each("30 * DEG", "BOOM / 1000", "2 * -arm.BOOM", "float(BOOM * 2) * 3")) == ""
}

test "a conversion gives its argument's name only if it's a function, and not a value's method" {
  conversion =
    each("abs", "deg2rad", "degrees", "float", "int", "rad2deg", "radians", "round", "str")
  (before, owner, is_function) = each(
    ("", "", true),
    ("import numpy as np", "np.", true),
    ("import numpy.ma", "numpy.ma.", true),
    ("from . import units", "units.", true),
    ("np = None\ntry: import numpy as np\nexcept ImportError: pass", "np.", true),
    ("joint = load()", "joint.", false),
    ("import math\ndef f(math):", "math.", false),
    ("def f(self):", "self.joint.", false),
    ("for joint in arm:", "joint.", false),
    ("import numpy as np", "np.array(rows).", false),
    ("", "joints[0].", false),
    ("", "(boom + stick).", false),
  )
  separator = if before.ends_with(":") { " " } else { "\n" }
  argument = solve_in("{before}{separator}solve({owner}{conversion}(time))").arguments[0]
  expect argument.name_parts.join(".") == if is_function { "time" } else { "" }
}

test "an argument is local to the def whose variable its name starts with" {
  (statement, owner) = each(
    ("solve(boom)", "f"),
    ("solve(-float(boom.links[0].angle()))", "f"),
    ("solve(units.MM * boom / 2)", "f"),
    ("K = 2; solve(K * stick)", ""),
    ("stick = 0; solve(stick)", "f"),
    ("[solve(boom) for _ in poses]", "f"),
    ("watch(lambda: solve(boom))", "f"),
    ("solve(stick)", ""),
    ("solve(load(1).boom)", ""),
    ("solve((arm or cab)['boom'])", ""),
    ("[solve(boom) for boom in poses]", ""),
    ("watch(lambda boom: solve(boom))", ""),
    ("def inner(): solve(boom)", "f"),
    ("def inner(boom): solve(boom)", "inner"),
  )
  code = "def f(boom):\n  {statement}"
  functions = Syntax.parse(code).functions
  expect solve_in(code).arguments[0].local_to == functions.find_where(each => each.name == owner)
}

test "a call's holder names the defs and classes whose bodies have it" {
  (statement, inner) = each(
    ("solve()", ""),
    ("watch(lambda: [solve() for _ in poses])", ""),
    ("def step(): solve()", "step"),
    ("async def __step(): solve()", "__step"),
    ("class Link: pin = solve()", "Link"),
    ("@watch(solve())\nINDENTdef step(): pass", ""),
    ("def step(pin=lambda: solve()): pass", ""),
    ("def step(pin: solve()): pass", ""),
    ("def step() -> solve(): pass", ""),
    ("class Link(solve()): pass", ""),
    ("class Link(metaclass=solve()): pass", ""),
    ("Pin = namedtuple('Pin', 'x y', defaults=solve())", ""),
  )
  (before, indent, outer) = each(
    ("", "", ""),
    ("class Arm:\n", " ", "Arm"),
    ("def dig():\n class Arm:\n  def tip(self):\n", "   ", "dig.Arm.tip"),
  )
  call = solve_in(before + indent + statement.replace("INDENT", indent))
  expect call.holder == [outer, inner].filter(name => name != "").join(".")
}

test "a file's declared encoding and byte-order mark are followed" {
  latin = concat(["# coding: latin-1\nf(h", [0xf6], "he)"])
  expect Syntax.parse(latin).calls[0].arguments[0].text == "höhe"
  expect Syntax.parse(concat([[0xef, 0xbb, 0xbf], "f(ab)"])).calls[0].arguments[0].text == "ab"
}

test "what isn't Python is refused" {
  expect Syntax.parse("x = 1\ndef f(:") fails NotPython { line: some(2), .. }
  expect Syntax.parse(concat(["\n\nx = '", [0xff], "'"])) fails NotPython { .. }
  expect Syntax.parse(concat(["x", [0]])) fails NotPython { .. }
  expect Syntax.parse(each("# coding: nonsense", "# coding: hex")) fails NotPython { .. }
  expect Syntax.parse("-".repeat(100_000) + "1") fails NotPython { .. }
}

test "a long sum is read" { expect name_of("a +\n".repeat(2000) + "a") == "" }

test "a long product keeps its name" {
  factors = "2 *\n".repeat(2000)
  expect name_of(each("{factors}boom", "boom * {factors}2", "boom / ({factors}2)")) == "boom"
}

test "damaged source is read or refused" (position: u8, new_byte: u8) {
  var source = copy "def f(a, *b):\n  return [g(x.y, k=a) for x in b]\n".bytes
  source[Int(position) % source.size] = new_byte
  _ = Syntax.parse(source) catch NotPython(_) { return }
}

// Returns the call of `solve`, in code that may have others.
fn solve_in(code: Str) -> Call {
  Syntax.parse(code).calls.first_where(call => call.callee?.name == "solve")
    else panic("the call wasn't found")
}

test "a call in an f-string has its own place and text" {
  (before, after, line, column) = each(
    (`f"é {solve(`, `)!r:>9}"`, 1, 6),
    (`f"{load(1)} {{ {width:{solve(`, `)}}"`, 1, 24),
    (`f"\N{DEGREE SIGN}\n{solve(`, `)=}"`, 1, 21),
    ("('é'\n  " + `f'{f"{solve(`, `)}"}')`, 2, 9),
    ("f'''é\n é \{solve(", ")}'''", 2, 5),
    ("f'''é \{\n solve(", "\n)}'''", 2, 2),
  )
  call = solve_in(before + "hö.he, k=0x10" + after)
  expect (call.line, call.column) == (line, column) and call.callee_text == "solve"
  expect call.arguments.map(each => each.text) == ["hö.he", "0x10"]
}

// Before 3.12, Python misplaces a string of several lines that's inside an f-string.
test "a string of several lines in an f-string keeps its place among the arguments" {
  call = solve_in("label = f\"\"\"the tip: \{solve(boom, '''a\nb''', k=bucket)}\"\"\"")
  expect call.arguments.map(each => each.text) == ["boom", `'a\nb'`, "bucket"]
}

test "a call that Python misplaces has its own text, and its f-string's place" {
  call =
    solve_in("label = f\"\"\"{each("eeee", "éééé")} \{f'''é \{solve(boom, bucket)}\n'''}\"\"\"")
  expect (call.line, call.column) == (1, 9) and call.callee_text == "solve"
  expect call.arguments.map(each => each.text) == ["boom", "bucket"]
}

test "a misplaced argument that can't be quoted is refused, and never misquoted" {
  sum = "a + ".repeat(900) + "a"
  expect Syntax.parse("\nf\"\"\"\{solve({sum}, '''\n''')}\"\"\"") fails NotPython {
    line: some(2),
    ..,
  }
}

table Filler | text: Str {
  nothing    | ""
  ascii      | "tip at "
  accents    | "ééé"
  braces     | "\{\{"
  field      | "\{load(x, y)}"
  line_break | "é\n  "
}

table Value | written: Str | shown: Str {
  name      | "bucket"     | "bucket"
  accented  | "hö.he"      | "hö.he"
  nested    | "g(x, k=1)"  | "g(x, k=1)"
  pair      | "(x, y)"     | "(x, y)"
  broken    | "x +\n y"    | "x + y"
  walrus    | "(x := 1)"   | "(x := 1)"
  string    | "'''a\nb'''" | `'a\nb'`
}

// One f-string around the call, with what it has before and after the call's field.
data Layer { before: List<Filler>, after: Filler, is_in_format: Bool }
type Layers = List<Layer> where 1 <= it.size <= 4

test "arguments keep their order and text in any nest of f-strings" (
  layers: Layers,
  values: List<Value>,
  last: Value,
) {
  var code = "solve({values.map(each => "{each.written}, ").join("")}k={last.written}, *rest)"

  // Each layer needs a quote that it doesn't hold, and only a triple one can hold a line break.
  for layer in layers {
    before = layer.before.map(each => copy each.text).join("")
    field = if layer.is_in_format { "\{width:\{{code}}}" } else { "\{{code}}" }
    body = before + field + layer.after.text
    quotes: List<Text> = if body.contains("\n") { ["'''", `"""`] } else { ["'", `"`, "'''", `"""`] }
    quote = quotes.first_where(each => not body.contains(each)) else break
    code = "f{quote}{body}{quote}"
  }

  call = solve_in("é = {code}")
  expect call.callee_text == "solve"
  expect call.arguments.map(each => each.text)
    == values.map(each => copy each.shown) + [copy last.shown, "rest"]
  expect call.arguments.last_items(2).map(each => each.passing) == [:keyword("k"), :star]
}

test "an argument's text is valid even where Python would write it wrongly" {
  text = solve_in("solve(f\"\"\"\{ f'''\n'''=}a\"\"\")").arguments[0].text
  expect Syntax.parse("solve({text})").calls.size == 1
}
