// Compares whole analyses with a slow model of the README's scores, which shares no code with them.
import ./analysis
import ./helpers { sources_of }

const parameter_list = "boom_angle, bucket_angle, a"

// Values with the same meaning count as one name. One with no meaning is uninformative.
table Value  | text: Str         | meaning: Str   | fits: [Int; 3] {
  boom       | "boom_angle"      | "boom angle"   | [100, 11, 0]
  own_boom   | "self.boomAngle"  | "boom angle"   | [100, 11, 0]
  bucket     | "bucket_angle"    | "bucket angle" | [11, 100, 0]
  own_bucket | "-bucket.angle"   | "bucket angle" | [11, 100, 0]
  partial    | "bucket"          | "bucket"       | [0, 80, 0]
  lift       | "lift"            | "lift"         | [0, 0, 0]
  own_lift   | "float(tmp_lift)" | "lift"         | [0, 0, 0]
  curl       | "curl"            | "curl"         | [0, 0, 0]
  letter     | "a"               | ""             | [0, 0, 0]
  filler     | "self.tmp"        | ""             | [0, 0, 0]
  literal    | "0.5"             | ""             | [0, 0, 0]
}

type Function = f | g

// A call is in the body of one function, and passes a value to each parameter of one.
data Drawn { caller: Function, callee: Function, values: [Value; 3], has_keywords: Bool }

fn Drawn.text(self) -> Text {
  [first, second, third] = @values
  arguments = if @has_keywords {
    "{first.text}, a={third.text}, bucket_angle={second.text}"
  } else {
    "{first.text}, {second.text}, {third.text}"
  }

  "{@callee.name}({arguments})"
}

fn model_points(calls: [Drawn], own: Size, from: Size, to: Size) -> Int {
  value = calls[own].values[from]
  if value.meaning == "" { return 0 }
  if value.fits[from] == 100 { return value.fits[to] }
  if value.fits.has(100) and value.fits[to] != 100 { return value.fits[to] }

  var count = 0, total = 0
  for at, other in calls {
    if at == own or other.callee != calls[own].callee or other.caller == other.callee { continue }
    if other.values.count(each => each.meaning == value.meaning) != 1 { continue }
    total += 1
    if other.values[to].meaning == value.meaning { count += 1 }
  }

  value.fits[to] + 50 * count / (total + 1)
}

const orders: [[Size; 3]; 6] = [[0, 1, 2], [0, 2, 1], [1, 0, 2], [1, 2, 0], [2, 0, 1], [2, 1, 0]]

fn model_gain(calls: [Drawn], own: Size) -> Int {
  totals = orders.map(order => orders[0].sum(to => model_points(calls, own, order[to], to)))
  (totals.max() else panic("there are orders")) - totals[0]
}

test "just the calls that a plain model flags are found, with its gains" (
  drawn: List<Drawn>,
  threshold: u8,
) {
  calls = drawn.sorted_by(call => call.caller.name)
  margin = Int(threshold) + 1
  var code = ""
  for function in Function.all {
    code.add("def {function.name}({parameter_list}):\n  pass\n")
    for call in calls.filter(call => call.caller == function) { code.add("  {call.text()}\n") }
  }

  found = analysis.analyze(sources_of([("a.py", code)]), margin)
  findings = found.suspicious + found.deliberate
  expect found.sites.size == calls.size
  expect findings.map(finding => (finding.site, finding.suggestion.gain)).sorted()
    == List
      .filled_by(calls.size, at => (Size(at), model_gain(calls, at)))
      .filter(((_, gain)) => gain >= margin)
}
