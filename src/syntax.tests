// These tests run the real Python.

fn only_argument(value: Str) -> Argument { Syntax.parse("f({value})").calls[0].arguments[0] }
fn name_of(value: Str) -> Text { only_argument(value).name_parts.join(".") }

test "a function's parameters are listed with their kinds" {
  module = Syntax.parse("\ndef f(a, /, b, c=1, *rest, d, e=2, **more): pass")
  expect module.functions[0].line == 2
  expect module.functions[0].parameters == [
    Parameter { name: "a", kind: :positional_only },
    Parameter { name: "b" },
    Parameter { name: "c", has_default: true },
    Parameter { name: "rest", kind: :extra_positions, has_default: true },
    Parameter { name: "d", kind: :keyword_only },
    Parameter { name: "e", kind: :keyword_only, has_default: true },
    Parameter { name: "more", kind: :extra_keywords, has_default: true },
  ]
}

test "a call's arguments are listed as they're written" {
  call = Syntax.parse("é = arm.solve(0x10, k = 'é', *b, **c)").calls[0]
  expect (call.line, call.column) == (1, 5) and call.callee_text == "arm.solve"
  expect call.callee == Reference { scope: 0, name: "arm", steps: [:attribute("solve")] }
  expect call.arguments.map(each => each.passing) == [:position, :keyword("k"), :star, :double_star]
  expect call.arguments.map(each => each.text) == ["0x10", "'é'", "b", "c"]
}

test "an argument's text is one line that's valid in any place" {
  expect only_argument("a +  # why\r\n  b").text == "a + b"
  expect only_argument("a := 1").text == "(a := 1)"
  expect only_argument("(1, 2)").text == "(1, 2)"
}

test "a name is seen through attributes, keys, signs, getters and conversions" {
  expect name_of("self.arm.angle") == "self.arm.angle"
  expect name_of(`angles["boom"]`) == "angles.boom"
  expect name_of("angles[i]") == "angles"
  expect name_of("-math.radians(boom)") == "boom"
  expect name_of("arm.get_angle()") == "arm.get_angle"
  expect name_of("load(1).boom") == "boom"
  expect name_of(`d["\ud800"]`) == `d.\ud800`
  expect name_of(each("1.5", "'boom'", "boom + 1", "len(boom)", "not boom", "[boom]")) == ""
}

test "a file's declared encoding and byte-order mark are followed" {
  latin = concat(["# coding: latin-1\nf(h", [0xf6], "he)"])
  expect Syntax.parse(latin).calls[0].arguments[0].text == "höhe"
  expect Syntax.parse(concat([[0xef, 0xbb, 0xbf], "f(ab)"])).calls[0].arguments[0].text == "ab"
}

test "what isn't Python is refused" {
  expect Syntax.parse("x = 1\ndef f(:") fails NotPython { line: some(2), .. }
  expect Syntax.parse(concat(["\n\nx = '", [0xff], "'"])) fails NotPython { .. }
  expect Syntax.parse(concat(["x", [0]])) fails NotPython { .. }
  expect Syntax.parse(each("# coding: nonsense", "# coding: hex")) fails NotPython { .. }
  expect Syntax.parse("-".repeat(100_000) + "1") fails NotPython { .. }
}

test "a long sum is read" { expect name_of("a +\n".repeat(2000) + "a") == "" }

test "damaged source is read or refused" (position: u8, new_byte: u8) {
  var source = copy "def f(a, *b):\n  return [g(x.y, k=a) for x in b]\n".bytes
  source[Int(position) % source.size] = new_byte
  _ = Syntax.parse(source) catch NotPython(_) { return }
}
