// Measures how well an argument's name fits each of a function's parameters.
import ./lookalikes { Lookalikes }
import ./names { Name, Spelling }

// The weight of a word that only one parameter has.
const full_weight = 3600
const min_abbreviation_size = 3

pub type Percent = Int where 0 <= it <= 100

// The words of one function's parameters.
pub type Vocabulary {
  pub readonly parameters: List<Spelling>,
  pub readonly lookalikes: Lookalikes,
  parameter_counts: Map<Text, Int>,  // How many of the parameters have each word.
}
  claim @lookalikes.has_just(@parameters, @parameters)
  claim every _, count in @parameter_counts { count >= 1 }
  claim every parameter in @parameters {
    every word in parameter.words { @parameter_counts.has(word) }
  }

pub fn Vocabulary.of(parameter_names: [Text]) -> Vocabulary {
  claim result.parameters.size == parameter_names.size
  claim every name in parameter_names { Spelling.of(name) returns _ }
  claim every at, name in parameter_names { result.parameters[at] == Spelling.of(name) }

  parameters = parameter_names.map(name => Spelling.of(name))
  var parameter_counts = Map<Text, Int>()
  for parameter in parameters {
    for word in parameter.words { parameter_counts.increment(word) }
  }

  Vocabulary { parameters, lookalikes: Lookalikes.among(parameters), parameter_counts }
}

// An argument's name, in the words of a Vocabulary.
pub data Reading {
  known_words: List<Text>,  // In the order that they're written.
  stray_count: Size,        // How many of its words no parameter has.
  last_part: Spelling,
}

// Whether it has those words, and no others.
pub spec fn Reading.is_just(self, words: [Text]) -> Bool {
  @stray_count == 0 and @known_words == words
}

pub fn Vocabulary.read(self, name: Name) -> Reading {
  claim every parameter in @parameters {
    if name.is_just(parameter.words) { result.is_just(parameter.words) }
  }

  claim result.last_part == name.last_part

  words = name.last_part.words
  var known_words = List<Text>(), stray_count = 0

  // An owner is often just a container, as in `config.boom_angle`, so its words are never strays.
  for word in name.owner_words {
    if @parameter_counts.has(word) and not words.has(word) { known_words.push_unique(word) }
  }

  for at, word in words {
    invariant if name.owner_words.is_empty() and @parameters.any(each => each.words == words) {
      stray_count == 0 and known_words == words[..at]
    }

    if @known_form(word) is some(known) { known_words.push_unique(known) } else { stray_count += 1 }
  }

  Reading { known_words, stray_count, last_part: name.last_part }
}

// Returns the parameters' spelling of a word: the word itself, or else the only one that it's short
// for, or that's short for it.
fn Vocabulary.known_form(self, word: Str) -> Text? {
  if @parameter_counts.has(word) { return word }
  [only] = @parameter_counts.keys()
      .filter(known => { abbreviates(word, known) or abbreviates(known, word) })
    else return none
  only
}

fn abbreviates(short: Str, long: Str) -> Bool {
  short.size >= min_abbreviation_size and long.starts_with(short) and not short[0].is_digit()
}

// The fewer parameters have a word, the better it tells them apart. In `boom_angle, bucket_angle`,
// boom weighs four times as much as angle.
fn Vocabulary.weight(self, word: Str) -> Int {
  count = @parameter_counts.get(word) else panic("only the parameters' words are weighed")
  full_weight.ceil_div(count * count)
}

// The order of words matters only if it's all that tells two parameters apart, as in
// `cab_to_world, world_to_cab`. A name that spells one of those says that it isn't the other.
fn Vocabulary.is_reversal(self, words: [Text], parameter_words: [Text]) -> Bool {
  words != parameter_words
    and words.size == parameter_words.size
    and words.all(word => parameter_words.has(word))
    and @parameters.any(other => other.words == words)
}

// Whether a name spells a twin of a parameter, or is exactly a restyling of it.
pub spec fn Vocabulary.spells_lookalike(self, spelling: Spelling, parameter: Size) -> Bool {
  wanted = @parameters.get(parameter) else return false
  (spelling.is_twin_of(wanted)
      and any other in @parameters { other.all_words == spelling.all_words })
    or (spelling.is_restyling_of(wanted)
      and any other in @parameters { other.text == spelling.text })
}

pub fn Vocabulary.rules_out(self, spelling: Spelling, parameter: Size) -> Bool {
  claim result == @spells_lookalike(spelling, parameter)

  @lookalikes.rules_out(spelling, @parameters[parameter])
}

// Returns the weight of the words that both names have, as a share of those that either has. Stray
// words dilute that, since `file_size` isn't a `file`.
pub fn Vocabulary.fit(self, reading: Reading, parameter: Size) -> Percent {
  require parameter < @parameters.size
  claim if reading.is_just(@parameters[parameter].words) and not reading.known_words.is_empty() {
    result == 100 or @spells_lookalike(reading.last_part, parameter)
  }

  claim if @spells_lookalike(reading.last_part, parameter) { result == 0 }

  claim if every word in reading.known_words { not @parameters[parameter].words.has(word) } {
    result == 0
  }

  claim if result == 100 {
    names.match_in_any_order(reading.known_words, @parameters[parameter].words)
      and not @is_reversal(reading.known_words, @parameters[parameter].words)
  }

  parameter_words = @parameters[parameter].words
  var shared = 0, unshared = 0
  for word in reading.known_words {
    if parameter_words.has(word) { shared += @weight(word) } else { unshared += @weight(word) }
  }

  if shared == 0 or @is_reversal(reading.known_words, parameter_words) { return 0 }
  if @rules_out(reading.last_part, parameter) { return 0 }
  for at, word in parameter_words {
    invariant (unshared == 0)
      == (reading.known_words.all(known => parameter_words.has(known))
        and every done in parameter_words[..at] { reading.known_words.has(done) })

    if not reading.known_words.has(word) { unshared += @weight(word) }
  }

  known_count = reading.known_words.size
  100 * shared * known_count / ((shared + unshared) * (known_count + reading.stray_count))
}

// An argument that has exactly a parameter's informative name fits it fully, and no other as well.
pub proof fn own_name_fits_best(parameter_names: [Text], own: Size, other: Size) {
  require own < parameter_names.size, other < parameter_names.size
  claim if Name.of([parameter_names[own]]) is some(name)
      and Vocabulary.of(parameter_names) returns vocabulary
      and vocabulary.read(name) returns reading
      and vocabulary.fit(reading, other) returns fit {
    (fit == 100) == (parameter_names[other] == parameter_names[own])
  }

  if Vocabulary.of(parameter_names) returns vocabulary {
    words = vocabulary.parameters[own].words
    others = vocabulary.parameters[other].words
    if names.match_in_any_order(words, others) {
      pigeonhole(words, word => word, others)
      pigeonhole(others, word => word, words)
    }
  }
}
