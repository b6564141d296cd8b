// Scores every call in the light of its function's other calls.
import ./fit { Vocabulary }
import ./habits { Habits }
import ./landing { Landing }
import ./names { Name }
import ./ordering { Margin }
import ./resolver { Id }
import ./suggestion { Question, Suggestion }

// All that scoring may know of a call. It has no text, so uninformative names all look alike.
pub data Usage {
  function: Id,
  parameters: List<Text>,
  is_recursive: Bool,
  names: List<Name?>,  // One for each argument.
  slots: List<Landing>,
}

// Whether an argument's name has just a parameter's words.
pub spec fn Usage.is_named(self, argument: Size, parameter: Size) -> Bool {
  @names.get(argument) is some(some(name))
    and @parameters.get(parameter) is some(wanted)
    and name.is_just(names.words_of(wanted))
}

pub spec fn Usage.is_well_named(self) -> Bool {
  every slot in @slots {
    @names.get(slot.argument) is some(none) or @is_named(slot.argument, slot.parameter)
  }
}

// Returns a better order for each call that has one.
pub fn suggestions(usages: [Usage], margin: Margin) -> List<Suggestion?> {
  claim result.size == usages.size
  claim every at, usage in usages {
    if result[at] is some(better) { better.gain >= margin and better.is_consistent(usage.slots) }
  }

  claim every at, usage in usages {
    if usage.is_well_named() { result[at] is none }
  }

  var verdicts: List<Suggestion?> = List.filled(usages.size, none)
  for (_, parameters), callers in callers_by_function(usages) {
    vocabulary = Vocabulary.of(parameters)
    habits = habits_of(callers, usages)
    for caller in callers {
      usage = usages[caller]
      question = Question { caller, names: usage.names, slots: usage.slots, vocabulary, habits }
      verdicts[caller] = question.suggest(margin)
    }
  }

  verdicts
}

// A function that's also used as a method has other parameters there, so those callers are apart.
fn callers_by_function(usages: [Usage]) -> Map<(Id, List<Text>), List<Size>> {
  claim every key, callers in result {
    every caller in callers { caller < usages.size and usages[caller].parameters == key.1 }
  }

  var groups = Map<(Id, List<Text>), List<Size>>()
  for caller, usage in usages {
    groups.get_or_insert((usage.function, usage.parameters), []).push(caller)
  }

  groups
}

fn habits_of(callers: [Size], usages: [Usage]) -> Habits {
  var habits = Habits.new()
  for caller in callers {
    // A function's calls to itself may swap on purpose, so they set no example.
    usage = usages[caller]
    if not usage.is_recursive { habits.record(caller, usage.names, usage.slots) }
  }

  habits
}
