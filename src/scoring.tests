// Compares whole analyses with a slow model of the README's scores, which shares no code with them.
import ./helpers { analyzed }

table Function | parameter_list: Str {
  f            | "boom_angle, bucket_angle, a"
  g            | "boom_angle, bucket_angle, a"
  h            | "link, link_bar, a"
  k            | "link, Link, link_link"
}

// Values with the same meaning count as one name. One with no meaning is uninformative.
table Value  | text: Str         | meaning: Str {
  boom       | "boom_angle"      | "boom angle"
  own_boom   | "self.boomAngle"  | "boom angle"
  bucket     | "bucket_angle"    | "bucket angle"
  own_bucket | "-bucket.angle"   | "bucket angle"
  partial    | "bucket"          | "bucket"
  lift       | "lift"            | "lift"
  own_lift   | "float(tmp_lift)" | "lift"
  curl       | "curl"            | "curl"
  link       | "link"            | "link"
  link_bar   | "link_bar"        | "link"
  own_bar    | "self.linkBar"    | "link"
  link_tmp   | "link_tmp"        | "link"
  capital    | "self.Link"       | "link"
  capitals   | "LINK"            | "link"
  repeated   | "linkLink"        | "link"
  letter     | "a"               | ""
  filler     | "self.tmp"        | ""
  bar        | "bar"             | ""
  literal    | "0.5"             | ""
}

// Returns what a value means to a function, and its fit in each parameter. h's parameters differ in
// a filler word, and k's in case and in a repeated word, so they tell more meanings apart.
table reading_of(callee: Function, value: Value) -> (Str, [Int; 3]) {
  :f or :g | :boom or :own_boom                 => ("boom angle", [100, 11, 0])
  :f or :g | :bucket or :own_bucket             => ("bucket angle", [11, 100, 0])
  :f or :g | :partial                           => ("bucket", [0, 80, 0])
  :h       | :link or :capital or :capitals     => ("link", [100, 0, 0])
  :h       | :link_bar or :own_bar              => ("link bar", [0, 100, 0])
  :h       | :link_tmp or :repeated             => ("link", [100, 100, 0])
  :k       | :link                              => ("just link", [100, 0, 0])
  :k       | :capital                           => ("just Link", [0, 100, 0])
  :k       | :capitals                          => ("link", [100, 100, 0])
  :k       | :repeated                          => ("link link", [0, 0, 100])
  :k       | :link_bar or :own_bar or :link_tmp => ("link", [100, 100, 100])
  _        | _                                  => (value.meaning, [0, 0, 0])
}

fn Value.meaning_in(self, callee: Function) -> Str { reading_of(callee, self).0 }

// A call is in the body of one function, and passes a value to each parameter of one.
data Drawn { caller: Function, callee: Function, values: [Value; 3], has_keywords: Bool }

fn Drawn.text(self) -> Text {
  [first, second, third] = @values
  keywords = @callee.parameter_list.split_text(", ").list()
  arguments = if @has_keywords {
    "{first.text}, {keywords[2]}={third.text}, {keywords[1]}={second.text}"
  } else {
    "{first.text}, {second.text}, {third.text}"
  }

  "{@callee.name}({arguments})"
}

fn model_points(calls: [Drawn], own: Size, from: Size, to: Size) -> Int {
  callee = calls[own].callee
  value = calls[own].values[from]
  (meaning, fits) = reading_of(callee, value)
  if meaning == "" { return 0 }
  if fits[from] == 100 { return fits[to] }
  if fits.has(100) and fits[to] != 100 { return fits[to] }

  var count = 0, total = 0
  for at, other in calls {
    if at == own or other.callee != callee or other.caller == callee { continue }
    if other.values.count(each => each.meaning_in(callee) == meaning) != 1 { continue }
    total += 1
    if other.values[to].meaning_in(callee) == meaning { count += 1 }
  }

  fits[to] + 50 * count / (total + 1)
}

const orders: [[Size; 3]; 6] = [[0, 1, 2], [0, 2, 1], [1, 0, 2], [1, 2, 0], [2, 0, 1], [2, 1, 0]]

fn model_total(calls: [Drawn], own: Size, order: [Size]) -> Int {
  orders[0].sum(to => model_points(calls, own, order[to], to))
}

fn model_gain(calls: [Drawn], own: Size) -> Int {
  totals = orders.map(order => model_total(calls, own, order))
  (totals.max() else panic("there are orders")) - totals[0]
}

// The calls have to be sorted by their callers.
fn code_with(calls: [Drawn]) -> Text {
  var code = ""
  for function in Function.all {
    code.add("def {function.name}({function.parameter_list}):\n  pass\n")
    for call in calls.filter(call => call.caller == function) { code.add("  {call.text()}\n") }
  }

  code
}

test "just the calls that a plain model flags are found, with its gains" (
  drawn: List<Drawn>,
  threshold: u8,
) {
  calls = drawn.sorted_by(call => call.caller.name)
  margin = Int(threshold) + 1
  checked = analyzed(code_with(calls), margin)
  expect checked.found.sites.size == calls.size
  expect checked.findings().map(finding => (finding.site, finding.suggestion.gain)).sorted()
    == List
      .filled_by(calls.size, at => (Size(at), model_gain(calls, at)))
      .filter(((_, gain)) => gain >= margin)
}

// Returns the values to check by hand, given the suggested order of a call's written arguments.
fn model_guesses(calls: [Drawn], own: Size, written_order: [Size]) -> Text? {
  parameters = if calls[own].has_keywords { orders[1] } else { orders[0] }  // In written order.
  var suggested = orders[0]
  for to, from in written_order { suggested[parameters[to]] = parameters[from] }

  ties =
    orders.filter(order => model_total(calls, own, order) == model_total(calls, own, suggested))
  unsettled = parameters.filter(from => ties.any(order => order.find(from) != suggested.find(from)))
  values = unsettled.map(from => copy calls[own].values[from].text)
  if unsettled.all(from => suggested[from] == from) or Set.of(values).size == 1 { return none }
  values.join(", ")
}

test "a finding warns of just the values that an equally good order puts elsewhere" (
  drawn: List<Drawn>,
) {
  calls = drawn.sorted_by(call => call.caller.name)
  checked = analyzed(code_with(calls), 1)
  printed = checked.report()
  warnings = printed.split_text("\n\n")
    .filter(paragraph => paragraph.starts_with("a.py:"))
    .map(paragraph => paragraph.cut_text("  check by hand: names don't say where these go: ").1)

  findings = checked.findings()
  expect warnings.size == findings.size
  for at, finding in findings {
    expect warnings[at] == model_guesses(calls, finding.site, finding.suggestion.order)
  }
}
