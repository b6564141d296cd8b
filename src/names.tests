fn spaced(identifier: Str) -> Text { Spelling.of(identifier).words.join(" ") }

test "every style of name gives the same words" {
  style = each("boom_angle", "boomAngle", "BoomAngle", "BOOM_ANGLE", "__boom__angle_", "boom angle")
  expect spaced(style) == "boom angle"
}

expect spaced("HTTPPort") == "http port"
expect spaced("pin12x") == "pin 12 x"
expect spaced("löffelWinkelÜber") == "löffel winkel über"
expect spaced("tmp_boom_value") == "boom"
expect spaced("pin_to_pin") == "pin to"
expect spaced("") == ""

test "numbers, single letters and filler words are uninformative" {
  expect Name.of([each("a", "i", "_", "p1", "tmp", "arg2", "myVal", "tmp_a", "_12")]) is none
  expect Name.of(["self", "value"]) is none
  expect Name.of([]) is none
}

test "an axis or any real word is informative" {
  expect Name.of([each("x", "y2", "θ", "dx", "link_a", "tmp_boom")]) is not none
}

test "the owner's words are kept apart" {
  expect Name.of(["self", "arm", "bucket", "angle"])
    == Name { owner_words: ["arm", "bucket"], last_part: Spelling.of("angle") }
  expect Name.of(["bucket", "value"])
    == Name { owner_words: ["bucket"], last_part: Spelling.of("value") }
  expect Spelling.of("angle").words == ["angle"] and Spelling.of("value").words == []
}

test "splitting loses nothing but separators" (identifier: Text) {
  kept = identifier.replace("_", "").replace("-", "").replace(" ", "")
  expect split(identifier).join("") == unicode.lower_simple(kept)
}
