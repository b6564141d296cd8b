import ./helpers { Scaled, analyzed, sources_of }

// Returns each suspicious call's line and its better order.
fn suspicious_in(code: Str, margin: Margin = 60) -> List<Text> {
  found = analyzed(code, margin).found
  found.suspicious.map(each => "{found.sites[each.site].call.line}: {each.values.join(", ")}")
}

test "self and cls take no argument, unless the call writes one" {
  code = """
    class Arm:
      def __init__(self, boom, bucket): pass
      def solve(self, boom, bucket): pass
      @classmethod
      def make(cls, boom, bucket): pass
      @staticmethod
      def check(boom, bucket): pass
      def copy(self, arm, other): pass
    arm = Arm(boom, bucket)

    """
  callee = each("Arm", "arm.solve", "Arm.make", "arm.make", "Arm.check", "arm.check")
  expect suspicious_in(code + "{callee}(bucket, boom)") == ["10: boom, bucket"]
  expect suspicious_in(code + "Arm.solve(arm, bucket, boom)") == ["10: arm, boom, bucket"]
  expect suspicious_in(code + "Arm.copy(arm, 1, 2)").is_empty()
}

test "a call that's right isn't shifted by a receiver that Python doesn't pass, or does" {
  code = """
    class Arm:
      Pose = namedtuple('Pose', 'boom stick bucket', defaults=[0])
      def solve(self, boom, stick, bucket=0): pass
      @staticmethod
      def check(arm, boom, stick=0): pass
      def __class_getitem__(cls, boom, stick=0, bucket=0): pass
    class Long(Arm):
      check = Arm.check

    """
  (method, callee, receiver) = each(
    ("def f(self)", "self.Pose", ""),
    ("def f(self)", "self.check", ""),
    ("def f(self)", "Arm.__class_getitem__", ""),
    ("def f(self)", "super(Long, Long).solve", "self, "),
    ("@classmethod\n  def f(cls, arm)", "super().solve", "arm, "),
  )
  start = "{code}  {method}: {callee}({receiver}"
  expect suspicious_in(start + "boom, stick)", 1).is_empty()
  expect suspicious_in(start + "stick, boom)") is [found] and found.ends_with("boom, stick")
}

test "the class that's passed to __new__ stays where it is" {
  code = "class Arm:\n  def __new__(cls, kind, boom): pass\nArm.__new__(kind, 1, 2)"
  expect suspicious_in(code, 1).is_empty()
}

test "a member with __get__ isn't taken for what it gives" {
  code = """
    class Method:
      def __get__(self, arm, _): return partial(self, arm)
      def __call__(self, arm, boom, stick=0): pass
    class Arm:
      solve = Method()
    Arm().solve(boom, stick)
    """
  expect suspicious_in(code, 1).is_empty()
}

test "a value's own method isn't taken for a conversion of its argument" {
  code = "def show(angle, digits): pass\ndef f(boom, digits): show(boom.round(digits), 3)"
  expect suspicious_in(code, 1).is_empty()
}

test "other callers show the order where the parameters' names don't" {
  code = "def f(a, b): pass\nf(curl, lift)\n"
  usual = each("f(lift, curl)\n", "f(b=self.curl, a=self.lift)\n")
  expect suspicious_in(code + usual.repeat(2), 66) == ["2: lift, curl"]
  expect suspicious_in(code + usual.repeat(2), 67).is_empty()
  expect suspicious_in(code + usual).is_empty()  // One against one settles nothing.
}

test "only the same function's callers are consulted" {
  code = "def f(a, b): pass\ndef g(a, b): pass\nf(curl, lift)\n" + "g(lift, curl)\n".repeat(9)
  expect suspicious_in(code, 1).is_empty()
}

test "uninformative names, and names that are passed twice, form no habit" {
  usual = each("f(tmp, p1)\n", "f(lift, lift)\n")
  code = "def f(a, b): pass\nf(p1, tmp)\nf(0, lift)\n" + usual.repeat(9)
  expect suspicious_in(code, 1).is_empty()
}

test "other callers can excuse a weak mismatch" {
  code = "def f(boom_angle, bucket_angle): pass\n"
  expect suspicious_in(code + "f(bucket, 0)") == ["2: 0, bucket"]
  expect suspicious_in(code + "f(bucket, 0)\n".repeat(2)).is_empty()
}

test "a plain swap is flagged however often it's copied, and the right call never is" {
  (first, second, margin) =
    each(("boom_angle", "bucket_angle", 60), ("left_arm_pin_x", "left_arm_pin_y", 1))
  code = "def f({first}, {second}): pass\nf({first}, {second})\n"
  found = suspicious_in(code + "f({second}, {first})\n".repeat(200), margin)
  expect found == List.filled_by(200, at => "{at + 3}: {first}, {second}")
}

test "other callers still choose among the parameters that a name fits fully" {
  usual = each("0, oil, 0", "0, 0, oil")
  code = "def f(load, oil_temp, oil_bar): pass\nf(oil, 0, 0)\nf({usual})"
  expect suspicious_in(code) == ["2: {usual}"]
}

test "a full fit in a parameter that the call doesn't fill leaves the votes as they are" {
  code = "def f(a, b, lift=0): pass\nf(0, lift)\n" + "f(lift, 0)\n".repeat(2)
  expect suspicious_in(code, 33) == ["2: lift, 0"]
}

test "names that differ only in the order of their words are told apart" {
  code = "def f(cab_to_world, world_to_cab): pass\n"
  (first, second) = each(
    ("cab_to_world", "world_to_cab"),
    ("cab.to_world", "cab.world_to_cab"),
    ("new_cab_to_world", "0"),
  )
  expect suspicious_in(code + "f({second}, {first})") == ["2: {first}, {second}"]
  expect suspicious_in(code + "f({first}, {second})", 1).is_empty()
}

test "callers who pass a name don't vouch for its reverse" {
  code = "def f(cab_to_world, world_to_cab): pass\nf(world_to_cab, 0)\n"
  expect suspicious_in(code + "f(cab_to_world, 0)\n".repeat(9)) == ["2: 0, world_to_cab"]
}

test "votes keep names apart by filler words only for a function that does" {
  calls = "f(oil.bar, oil.temp)\n" + "f(oil.temp, oil.bar)\n".repeat(2)
  expect suspicious_in("def f(temp, bar): pass\n" + calls) == ["2: oil.temp, oil.bar"]
  expect suspicious_in("def f(a, b): pass\n" + calls, 1).is_empty()
}

// With so few words, names often differ only in the filler words, temp and bar, or in their order,
// their repeats, their case or their underscores.
table Word | text: Str {
  oil      | "oil"
  link     | "link"
  temp     | "temp"
  bar      | "bar"
  capital  | "Oil"
  gap      | ""
}

fn identifier_of(wording: [Word]) -> Text {
  var words = wording.map(word => copy word.text)
  if not words.has("link") { words.push_unique("oil") }  // This keeps the name informative.
  words.join("_")
}

test "every copy of any shuffle of the parameters' names is put right, and no other call" (
  wordings: List<List<Word>>,
  swaps: List<(u8, u8)>,
  copies: u8,
  is_attribute: Bool,
) {
  var parameters = List<Text>()
  for wording in wordings { parameters.push_unique(identifier_of(wording)) }
  if parameters.is_empty() { return }

  right = parameters.map(name => if is_attribute { "self.{name}" } else { name })
  var shuffled = copy right
  for (first, second) in swaps {
    shuffled.swap(Int(first) % right.size, Int(second) % right.size)
  }

  count = Int(copies) % 8 + 1
  code = "def f({parameters.join(", ")}): pass\nf({right.join(", ")})\n"
    + "f({shuffled.join(", ")})\n".repeat(count)
  wrong_count = if shuffled == right { 0 } else { count }
  expect suspicious_in(code, 1) == List.filled_by(wrong_count, at => "{at + 3}: {right.join(", ")}")
}

test "attributes of self with the parameters' words aren't flagged either" {
  code = "def f(pin_x, pin_y): pass\nf(self.pin_x, cls.pinY)\n" + "f(pin_y, pin_x)\n".repeat(50)
  expect suspicious_in(code, 1) == List.filled_by(50, at => "{at + 3}: pin_x, pin_y")
}

test "nor are attributes with the parameters' names, whatever their owners are called" {
  code = each(
    "def f(data, frame, can_bus): pass\nf(frame.data, can_bus.frame, self.can_bus)",
    "def f(boom, stick, bucket): pass\n"
      + "f(stick.boom, bucket.stick, boom.bucket)\nf(boom.bucket, stick.boom, bucket.stick)",
  )
  expect suspicious_in(code, 1).all(found => not found.starts_with("2:"))
}

test "an owner is still evidence where the rest of a call isn't named for its parameters" {
  expect suspicious_in("def f(x, bucket_x): pass\nf(bucket.x, 0)") == ["2: 0, bucket.x"]
}

test "a function that swaps its own parameters is listed apart" {
  code = each(
    "def f(count, source, target, spare): f(count - 1, source, spare, target)",
    "def f(alpha, beta): return max(-f(-beta, -alpha) for _ in moves)",
    "def f(dividend, divisor): remainder = dividend % divisor; f(divisor, remainder)",
    "def f(left, right): f(right.next, left[1:])",
    "class A:\n  def f(self, low, high): self.f(high, low)",
    "class A:\n  def f(self, low, high):\n    def g(): self.f(high, low)",
    "def g(low, high):\n  def f(low, high):\n    def h(): f(high, low)",
    "def f(node, node_value, depth): f(depth, node, node_value)",
    "def f(load, boom_angle, boom_angles=()): f(boom_angles, load)",
  )
  found = analyzed(code).found
  expect found.suspicious.is_empty() and found.deliberate.size == 1
}

test "any other swap in or of a recursive function is suspicious" {
  code = each(
    "def f(boom, bucket): f(next_bucket, next_boom)",
    "def f(arm, boom, bucket): f(arm, arm.bucket, arm.boom)",
    "def g(boom, bucket):\n  def f(boom, bucket): pass\n  f(bucket, boom)",
    "def g(boom, bucket):\n  def f(boom, bucket): pass\n  def h(): f(bucket, boom)",
    "def f(boom, bucket): f(boom, bucket)\ndef g(boom, bucket): f(bucket, boom)",
    "class A:\n  def f(self, low, high): pass\nclass B(A):\n  def f(self, low, high): super().f(high, low)",
  )
  found = analyzed(code).found
  expect found.suspicious.size == 1 and found.deliberate.is_empty()
}

test "a value that only ends in a parameter's name, or hides one, isn't excused" {
  call = each(
    "f(pose(1).bucket, pose(1).boom)",
    "[f(bucket, boom) for boom, bucket in poses]",
    "watch(lambda boom, bucket: f(bucket, boom))",
  )
  expect suspicious_in("def f(boom, bucket): {call}").size == 1
}

// A definition around a call, and what it makes of the name `end` for the code that's inside it.
table Definition | text: Str                                   | end: End {
  plain          | "def inner():"                              | :same
  awaited        | "async def inner(load):"                    | :same
  method         | "class Arm:\n  end = 0\n  def inner(self):" | :same
  parameter      | "def inner(end):"                           | :other
  defaulted      | "def inner(*, end=end):"                    | :other
  assigned       | "def inner():\n  end = 0"                   | :other
  imported       | "def inner():\n  import end"                | :other
  global         | "def inner():\n  global end"                | :other
  nonlocal       | "def inner():\n  nonlocal end; end += 1"    | :same
}

table Expression | before: Str     | after: Str           | end: End {
  lambda         | "(lambda: "     | ")"                  | :same
  hiding_lambda  | "(lambda end: " | ")"                  | :other
  loop           | "["             | " for _ in poses]"   | :same
  hiding_loop    | "["             | " for end in poses]" | :other
}

type End = same | other
type Definitions = List<Definition> where it.size <= 4
type Expressions = List<Expression> where it.size <= 2

test "inner calls at any depth set no example, and just the function's parameters excuse them" (
  definitions: Definitions,
  expressions: Expressions,
  is_inside_another: Bool,
) {
  var body = "(sweep(end, start, 0, 0), sweep(0, 0, lift, curl), sweep(0, 0, lift, curl))"
  for expression in expressions { body = "{expression.before}{body}{expression.after}" }
  for definition in definitions {
    indent = if definition is :method { "\n    " } else { "\n  " }
    body = "{definition.text}{indent}{body.replace("\n", indent)}"
  }

  header = "def sweep(start, end, a, b):"
  owner = if is_inside_another { "{header} pass\ndef other(start, end):" } else { header }
  code = "sweep(0, 0, curl, lift)\n{owner}\n  {body.replace("\n", "\n  ")}"
  found = analyzed(code).found
  is_excused = not is_inside_another
    and definitions.all(each => each.end is :same)
    and expressions.all(each => each.end is :same)

  expect found.deliberate.size == if is_excused { 1 } else { 0 }
  expect found.suspicious.any(each => each.values[0] == "start") == not is_excused
  expect found.suspicious.any(each => each.site == 0) == is_inside_another
}

test "a function in another file isn't taken for the caller itself" {
  found = analyze(
    sources_of([
      ("a.py", "import b\ndef f(low, high): b.f(high, low)"),
      ("b.py", "def f(low, high): pass"),
    ]),
    60,
  )
  expect found.suspicious.size == 1 and found.deliberate.is_empty()
}

test "a function's calls to itself set no example" {
  code = "def f(a, b):\n" + "  f(curl, lift)\n".repeat(9) + "f(lift, curl)"
  expect not suspicious_in(code, 1).has("11: curl, lift")
}

// None of these is a constant, though some have one or are named by one.
table Value | text: Str {
  boom      | "boom"
  bucket    | "bucket"
  negated   | "-stick"
  attribute | "arm.boom"
  converted | "float(BUCKET)"
  habit     | "lift"
  filler    | "tmp"
  sum       | "-(boom + 1)"
  inverse   | "1 / stick"
  product   | "boom * scale"
  scaled    | "DEG * bucket"
}

data DrawnCall { arguments: [Scaled<Value>; 3], is_recursive: Bool }

fn scaled_text(argument: Scaled<Value>) -> Text { argument.around(argument.value.text) }

// The calls that are inside the function have to come first.
fn code_with(calls: [DrawnCall], text_of: fn(Scaled<Value>) -> Text) -> Text {
  var code = "def f(boom, stick, bucket):\n  pass\n"
  for call in calls {
    indent = if call.is_recursive { "  " } else { "" }
    code.add("{indent}f({call.arguments.map(argument => text_of(argument)).join(", ")})\n")
  }

  code
}

test "scaling any arguments changes no finding, and each one's constants move with it" (
  drawn: List<DrawnCall>,
  points: u8,
) {
  calls = drawn.sorted_by(call => not call.is_recursive)
  margin = Int(points) % 100 + 1
  unscaled = analyzed(code_with(calls, argument => copy argument.value.text), margin)
  expected = unscaled.findings().map(plain => Finding {
    ..plain,
    values: plain.suggestion.order.map(from => scaled_text(calls[plain.site].arguments[from])),
  })

  expect analyzed(code_with(calls, scaled_text), margin).findings() == expected
}

// Every ASCII punctuation mark but the dot and the slash, and a few other marks and spaces.
const word_breaks = "!\"#$%&'()*+,-:;<=>?@[\\]^_`\{|}~ \t·–°→（、"

table KeyWord | text: Str {
  boom        | "boom"
  angle       | "angle"
  length      | "Length"
  filler      | "value"
  numbered    | "pin2"
  accented    | "höhe"
  marked      | "कोण"
}

data KeyPart { words: List<(KeyWord, u8)>, leading_break: u8?, is_after_slash: Bool }

fn word_break(choice: u8) -> Text {
  chars = word_breaks.char_list()
  "\\u{Int(chars[Int(choice) % chars.size]).hex(4)}"
}

test "a key counts as the attributes that it spells, whatever its punctuation" (
  parts: List<KeyPart>,
  owner: KeyWord,
) {
  var key = "", attributes = ""
  for at, each in parts {
    if at > 0 {
      key.add(if each.is_after_slash { "/" } else { "." })
    }

    if each.leading_break is some(choice) { key.add(word_break(choice)) }
    for (word, choice) in each.words { key.add(word.text + word_break(choice)) }
    if not each.words.is_empty() {
      attributes.add("." + each.words.map(((word, _)) => copy word.text).join("_"))
    }
  }

  code = "def f(boom_angle, boom_length, pin2_höhe, कोण): pass\nf(0, @, 0, 0)\nf(0, 0, @, 0)\nf(0, 0, 0, @)"
  suggestions = ["{owner.text}['{key}']", owner.text + attributes].map(value => {
    analyzed(code.replace("@", value), 1).findings().map(finding => finding.suggestion)
  })

  expect suggestions[0] == suggestions[1]
}
