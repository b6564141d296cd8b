import ./syntax { Syntax }

// Returns each landing as "argument>parameter".
fn landed(parameter_list: Str, argument_list: Str) -> Text {
  module = Syntax.parse("def f({parameter_list}): pass\nf({argument_list})")
  arguments = module.calls[0].arguments
  parameters = module.functions[0].parameters
  landings = land(arguments, parameters) else return "doesn't fit"
  landings.map(at => "{arguments[at.argument].text}>{parameters[at.parameter].name}").join(" ")
}

test "arguments land by position and by keyword" {
  expect landed("a, b, c", "1, 2, 3") == "1>a 2>b 3>c"
  expect landed("a, b=0, *, c", "1, c=2, b=3") == "1>a 2>c 3>b"
  expect landed("a, b=0", "1") == "1>a"
  expect landed("", "") == ""
}

test "extra arguments land in no named parameter" {
  expect landed("a, *rest, b", "1, 2, 3, b=4") == "1>a 4>b"
  expect landed("a, /, **more", "1, a=2, more=3") == "1>a"
}

test "only what's certain lands around a star" {
  expect landed("a, b, c, d", "1, *xs, 2, d=3") == "1>a 3>d"
  expect landed("a, b, c", "1, 2, **options") == "1>a 2>b"
}

test "a call that Python would refuse doesn't fit" {
  expect landed("a, b", each("1", "1, 2, 3", "1, 2, c=3", "1, 2, a=3")) == "doesn't fit"
  expect landed("a, *, b", "1, 2") == "doesn't fit"
  expect landed("a, /", "a=1") == "doesn't fit"
}
