import ./helpers { Analyzed, Scaled, analyzed }

// Returns the line of the one call that's checked.
fn line_in(code: Str, file: Str = "a.py") -> Text {
  Analyzed { sources, found } = analyzed(code, file: file)
  [site] = found.sites else panic("there should be one checked call")
  of(site, sources)
}

const force = "def force(bore, head, rod): ...\n"

test "a call keeps its line when it's moved, wrapped, given keywords or tuned" {
  call = each(
    "force(0.12, self.rod, self.head)",
    "pass\n  if load: return [force(0.12, self.rod, self.head) for _ in poses]",
    "watch(lambda: force(0.12, self.rod, self.head))",
    "force(\n0.12,\nself\n.rod, self.head,\n)",
    "force(rod=self.head, bore=0.12, head=self.rod)",
    "force({each("0.14", "tmp", "q1", "bore + 1")}, self.rod, self.head)",
    "force(tmp * 2, self.rod * {each("0.8", "0.75", "-BAR", "\n2")}, BAR * self.head / 10)",
  )
  expect line_in("{force}def retract(self):\n  {call}")
    == "accept a.py in retract: force(bore=_, head=self.rod, rod=self.head)"
}

// Returns how a line shows a value.
fn value_in_line(value: Str) -> Text {
  line = line_in("def f(rod): ...\nf({value})")
  line.trim_prefix("accept a.py in <module>: f(rod=").trim_suffix(")")
}

test "a line shows a scaled value just as it would without its constants" {
  value = each("rod", "-rod", `row["rod"]`, "pins[2 * i]", "load(1).rod", "float( rod )")
  scaled = each("{value} * 0.8", "-(math.pi / 180) * ({value})", "2 * ({value} /\n MM)")
  outer = each("@", "-@", "np.radians(@)", `round(@, 2 * DIGITS, mode="up")`)
  written = outer.replace("@", "({scaled})") + each("", " / 3")
  expect value_in_line(written) == outer.replace("@", value)
}

test "a line keeps what follows a scaled value, and a product that has no name" {
  (value, expected) = each(
    (`(rows * 2)["rod"][1:, 0].mean()`, `rows["rod"][1:, 0].mean()`),
    ("(-arm * 2).rod", "(-arm).rod"),
    ("(await (rod * 2))[0]", "(await rod)[0]"),
    ("((end - start) / 2).seconds * 3", "((end - start) / 2).seconds"),
    ("(load(1) * 2).rod", "(load(1) * 2).rod"),
    ("ROD", "ROD"),
    ("ROD / 1000", "_"),
  )
  expect value_in_line(value) == expected
}

test "only named values in the line that would be shown alike keep their constants" {
  (arguments, landings) = each(
    ("rod*2, rod, 3 * rod", "bore=rod*2, head=rod, rod=3 * rod"),
    ("rod *\n 2, head * 2, rod / 2", "bore=rod * 2, head=head, rod=rod / 2"),
    ("rod * 2, -rod * 2, self.rod * 2", "bore=rod, head=-rod, rod=self.rod"),
    ("tmp * 2, tmp * 3, rod * 2, rod * 3, load=rod * 4", "bore=_, head=_, rod=rod"),
  )
  expect line_in("def f(bore, head, rod, *rest, **more): ...\nf({arguments})")
    == "accept a.py in <module>: f({landings})"
}

test "a line leaves out the constants of a call that Python misplaces" {
  code = "def f(rod): ...\nf\"\"\"é \{f'''é \{f(round(rod * 2, ndigits=1))}\n'''}\"\"\""
  expect line_in(code) == "accept a.py in <module>: f(rod=round(rod, ndigits=1))"
}

test "a line leaves out the arguments that can't move" {
  code = "class Arm:\n  def f(self, boom=0, stick=0, *rest, load=0, **more): ...\n"
  (arguments, landings) = each(
    ("arm", ""),
    ("arm, pin, link, spare, extra=cab", "boom=pin, stick=link"),
    ("arm, pin, *rows, link, load=cab, **options", "boom=pin, load=cab"),
  )
  expect line_in("{code}Arm.f({arguments})") == "accept a.py in <module>: Arm.f({landings})"
}

test "a line names the function that's reached, and not its alias" {
  expect line_in("{force}push = force\npush(1, 2, -rod)")
    == "accept a.py in <module>: force(bore=_, head=_, rod=-rod)"
}

test "a line names its file as the report does, without a leading ./" {
  (file, shown) = each(
    ("./src/a.py", "src/a.py"),
    ("../a.py", "../a.py"),
    (".a.py", ".a.py"),
    ("/src/./a.py", "/src/./a.py"),
    ("a\n\tb.py", "a��b.py"),
  )
  expect line_in("def f(): ...\nf()", file) == "accept {shown} in <module>: f()"
}

table Value | written: Str | is_named: Bool {
  boom      | "boom"       | true
  attribute | "arm.boom"   | true
  negated   | "-boom"      | true
  letter    | "q1"         | false
  literal   | "0.5"        | false
}

fn line_for(values: [Value; 3], position_count: u8) -> Text {
  parameters = ["bore", "head", "rod"]
  arguments = List.filled_by(3, at => "{parameters[at]}={values[at].written}")
  positions = values[..position_count % 4].map(value => copy value.written)
  line_in("{force}force({(positions + arguments[positions.size..].reversed()).join(", ")})")
}

test "two calls share a line just when each named value lands in the same parameter" (
  first: [Value; 3],
  position_counts: (u8, u8),
  swap: (u8, u8),
  replacement: Value?,
) {
  var second = first
  second.swap(swap.0 % 3, swap.1 % 3)
  if replacement is some(value) { second[swap.0 % 3] = value }
  is_alike = [0, 1, 2].all(at => {
    first[at] == second[at] or not (first[at].is_named or second[at].is_named)
  })

  expect (line_for(first, position_counts.0) == line_for(second, position_counts.1)) == is_alike
}

// A value is one of these forms, around a name that may be scaled.
type Variable = rod | head

table Form  | text: Str {
  plain     | "@"
  negated   | "-(@)"
  converted | "float(@)"
  owner     | "(@).x"
}

data Named { form: Form, variable: Scaled<Variable> }

fn Named.text(self) -> Text {
  @form.text.replace("@", @variable.around(@variable.value.name))
}

fn line_of_named(values: [Named; 3]) -> Text {
  line_in("{force}force({values.map(value => value.text()).join(", ")})")
}

test "a line changes whenever two named values that are written differently trade places" (
  values: [Named; 3],
) {
  (first, second) = each((0, 1), (0, 2), (1, 2))
  var swapped = values
  swapped.swap(first, second)
  is_alike = values[first].text() == values[second].text()
  expect (line_of_named(swapped) == line_of_named(values)) == is_alike
}
