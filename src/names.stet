// Splits names into words, and tells the names that say something from those that don't.
//
// Here and in the modules that score names, an identifier's `words` are the ones that count: each
// once, without the filler words. Only `all_words` has fillers and repeats.
import unicode

// Words that could describe any value, and so say nothing about this one.
const filler_words: List<Text> = [
  "self", "cls", "this", "my", "the", "get", "arg", "args", "argument", "param",
  "params", "parameter", "var", "variable", "val", "value", "values", "data", "item", "obj",
  "object", "thing", "stuff", "tmp", "temp", "res", "ret", "result", "dummy", "foo",
  "bar", "baz",
]

// An identifier, from its most exact form to its loosest.
pub type Spelling {
  pub readonly text: Text,
  pub readonly all_words: List<Text>,  // Both oil and temp, for `oil_temp` or `oilTemp`.
  pub readonly words: List<Text>,      // Just oil, for those.
}
  claim are_distinct(@words)
  claim split(@text) returns _ and @all_words == split(@text)
  claim words_that_count(@all_words) returns _ and @words == words_that_count(@all_words)

pub fn Spelling.of(identifier: Str) -> Spelling {
  claim result.text == identifier
  claim if identifier.is_empty() { result.words.is_empty() }

  all_words = split(identifier)
  Spelling { text: identifier, all_words, words: words_that_count(all_words) }
}

// Twins differ only in filler words or repeats, as `oil_temp`, `oil_bar`, `oil` and `oil_oil` do.
pub fn Spelling.is_twin_of(self, other: Spelling) -> Bool {
  @words == other.words and @all_words != other.all_words
}

// Restylings differ only in case or underscores, as `D_rod`, `d_rod` and `dRod` do.
pub fn Spelling.is_restyling_of(self, other: Spelling) -> Bool {
  @all_words == other.all_words and @text != other.text
}

// The name of an argument that says something about its value. There's none for `tmp` or `a1`.
pub type Name {
  pub readonly owner_words: List<Text>,  // Such as arm and bucket, in `arm.bucket.angle`.
  pub readonly last_part: Spelling,      // Such as angle, there.
}
  claim @last_part.words.any(is_informative) or @owner_words.any(is_informative)

spec fn are_distinct(words: [Text]) -> Bool {
  every later in 0..words.size {
    every first in 0..later { words[first] != words[later] }
  }
}

pub spec fn Name.is_just(self, words: [Text]) -> Bool {
  @last_part.words == words and @owner_words.is_empty()
}

pub spec fn are_unrelated(first: [Text], second: [Text]) -> Bool {
  every word in first { not second.has(word) }
}

pub spec fn match_in_any_order(first: [Text], second: [Text]) -> Bool {
  (every word in first { second.has(word) }) and every word in second { first.has(word) }
}

// Reads a name from its dotted parts. Returns none if it's uninformative.
pub fn Name.of(parts: [Text]) -> Name? {
  claim if result is some(name) and parts.size == 1 { name.is_just(Spelling.of(parts[0]).words) }
  claim if parts.last() is some(last) { may_end_in(result, Spelling.of(last).words) }
  claim if result is some(name) and parts.last() is some(last) {
    name.last_part == Spelling.of(last)
  }

  last_part = Spelling.of(try parts.last())
  owner_words = Spelling.of(parts[..parts.size - 1].join("_")).words
  if not last_part.words.any(is_informative) and not owner_words.any(is_informative) { return none }
  Name { owner_words, last_part }
}

// Whether a name's last part may have those words. If it's uninformative, they have to be too.
pub fn may_end_in(name: Name?, words: [Text]) -> Bool {
  if name is some(known) { known.last_part.words == words } else { not words.any(is_informative) }
}

// A number or a single letter helps to tell `link_a` from `link_b`, but means nothing by itself,
// unless it's an axis or a letter such as θ that was chosen for its meaning.
fn is_informative(word: Text) -> Bool {
  if filler_words.has(word) or word.bytes.all(byte => byte.is_digit()) { return false }
  word.size > 1 or word is "x" | "y" | "z"
}

fn words_that_count(all_words: [Text]) -> List<Text> {
  claim if all_words.is_empty() { result.is_empty() }
  claim are_distinct(result)

  var kept = List<Text>()
  for word in all_words {
    if not filler_words.has(word) { kept.push_unique(word) }
  }

  kept
}

// Returns an identifier's words, in lower case.
fn split(identifier: Str) -> List<Text> {
  claim if identifier.is_empty() { result.is_empty() }

  var words = List<Text>()
  for piece in unicode.split_where(identifier, char => char is '_' | '-' | ' ') {
    chars = piece.char_list()
    var word = ""
    for at, char in chars {
      if at > 0 and starts_word(chars[at - 1], char, chars.get(at + 1)) {
        words.push(replace(edit word, ""))
      }

      word.push_char(unicode.lower_char(char))
    }

    if not word.is_empty() { words.push(word) }
  }

  words
}

// A word starts at the 2 of `pin2`, the A of `boomAngle` and the P of `HTTPPort`.
fn starts_word(previous: Char, char: Char, next: Char?) -> Bool {
  if previous.is_digit() != char.is_digit() { return true }
  if not unicode.is_upper(char) { return false }
  not unicode.is_upper(previous) or (next is some(following) and unicode.is_lower(following))
}
