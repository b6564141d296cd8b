import ./syntax { Syntax }

// Returns the suggestion, and the call's values in its order.
fn suggestion_for(
  parameter_list: Str,
  argument_list: Str,
  margin: Margin = 60,
) -> (Suggestion, List<Text>)? {
  module = Syntax.parse("def f({parameter_list}): pass\nf({argument_list})")
  arguments = module.calls[0].arguments
  parameters = module.functions[0].parameters
  slots = landing.land(arguments, parameters) else panic("the call doesn't fit")
  vocabulary = Vocabulary.of(parameters.map(each => each.name))
  no_habits = Habits.new(vocabulary.lookalikes)
  argument_names = arguments.map(each => Name.of(each.name_parts))
  question = Question { caller: 0, names: argument_names, slots, vocabulary, habits: no_habits }
  found = try question.suggest(margin)
  (found, rearranged(arguments.map(each => each.text), slots, found.order))
}

fn better(parameter_list: Str, argument_list: Str, margin: Margin = 60) -> Text? {
  (_, values) = try suggestion_for(parameter_list, argument_list, margin)
  values.join(", ")
}

test "a swap is suggested with its evidence" {
  wrong = Evidence { name_fit: 11 }
  right = Evidence { name_fit: 100 }
  (found, values) = suggestion_for("boom_angle, load, bucket_angle", "bucket_angle, 5, boom_angle")
    else panic("it wasn't flagged")
  expect values == ["boom_angle", "5", "bucket_angle"]
  expect found == Suggestion {
    order: [2, 1, 0],
    gain: 178,
    moves: [
      Move { argument: 0, from: 0, to: 2, before: wrong, after: right },
      Move { argument: 2, from: 2, to: 0, before: wrong, after: right },
    ],
    unsettled: [],
  }
}

test "the margin decides" {
  expect better("boom_angle, bucket_angle", "bucket_angle, boom_angle", 178) is not none
  expect better("boom_angle, bucket_angle", "bucket_angle, boom_angle", 179) is none
}

test "rotations and two swaps at once are undone" {
  expect better("boom, stick, bucket", each("stick, bucket, boom", "bucket, boom, stick"))
    == "boom, stick, bucket"
  expect better("x1, y1, x2, y2", "y1, x1, y2, x2") == "x1, y1, x2, y2"
}

test "values move between keywords, and around what doesn't land" {
  expect better("boom, bucket", "boom=bucket, bucket=boom") == "boom, bucket"
  expect better("boom, bucket", "bucket=bucket, boom=boom", 1) is none
  expect better("boom, *rest, bucket", "bucket, 1, *xs, bucket=boom") == "boom, 1, xs, bucket"
}

test "uninformative names are no evidence, even when they match" {
  expect better("a, b", "b, a", 1) is none
  expect better("arg1, arg2", "arg2, arg1", 1) is none
  expect better("link_a, link_b", "b, a", 1) is none
}

test "an uninformative argument makes room, and doesn't hold its place" {
  expect better("boom_angle, bucket_angle", "bucket_angle, 0.5") == "0.5, bucket_angle"
  expect better("a, bucket", "bucket, a") == "a, bucket"
}

test "the same argument twice has no better order" {
  expect better("boom_angle, bucket_angle", "boom_angle, boom_angle", 1) is none
}

const linkage = [
  "boom_angle", "stick_angle", "bucket_angle", "boom_length", "stick_length", "bucket_length",
  "pin_x", "pin_y",
]

test "any shuffle of a long row is put right" (swaps: List<(u8, u8)>) {
  var shuffled = linkage
  for (first, second) in swaps { shuffled.swap(first % 8, second % 8) }
  right = linkage.join(", ")
  expect better(right, shuffled.join(", ")) == if shuffled == linkage { none } else { some(right) }
}

// With so few words, names often share some or all of them.
type Word = cab | world | to | x
type Wording = List<Word> where it.size > 0

fn identifier_of(wording: Wording) -> Text {
  var words = List<Text>()
  for word in wording { words.push_unique(word.name) }
  words.join("_")
}

test "any two different names are put back, however many words they share" (
  wordings: List<Wording>,
) {
  var right = List<Text>()
  for wording in wordings { right.push_unique(identifier_of(wording)) }
  if right.size < 2 { return }

  var swapped = copy right
  swapped.swap(0, right.size - 1)
  expect better(right.join(", "), swapped.join(", "), 1) == right.join(", ")
}
