// Scores every call in the light of its function's other calls.
import ./fit { Vocabulary }
import ./habits { Habits }
import ./landing { Landing }
import ./names { Name, Spelling }
import ./ordering { Margin }
import ./resolver { Id }
import ./suggestion { Question, Suggestion }

// All that scoring may know of a call. It has no text, so uninformative names all look alike.
pub data Usage {
  function: Id,
  parameters: List<Text>,
  is_recursive: Bool,
  names: List<Name?>,  // One for each argument.
  slots: List<Landing>,
}

// Whether an argument spells a twin of the given parameter, or is exactly a restyling of it.
pub spec fn Usage.spells_lookalike(self, argument: Size, parameter: Size) -> Bool {
  @names.get(argument) is some(some(name))
    and @parameters.get(parameter) is some(wanted)
    and ((name.last_part.is_twin_of(Spelling.of(wanted))
        and any other in @parameters { Spelling.of(other).all_words == name.last_part.all_words })
      or (name.last_part.is_restyling_of(Spelling.of(wanted))
        and any other in @parameters { Spelling.of(other).text == name.last_part.text }))
}

// Whether an argument's name has just a parameter's words, and doesn't spell a lookalike of it.
pub spec fn Usage.is_named(self, argument: Size, parameter: Size) -> Bool {
  @names.get(argument) is some(some(name))
    and @parameters.get(parameter) is some(wanted)
    and name.is_just(Spelling.of(wanted).words)
    and not @spells_lookalike(argument, parameter)
}

// Whether each informative name is just its parameter's words, with no owner.
spec fn Usage.is_well_named(self) -> Bool {
  every slot in @slots {
    @names.get(slot.argument) is some(none) or @is_named(slot.argument, slot.parameter)
  }
}

// Whether each argument's name ends in its parameter's.
pub spec fn Usage.has_own_names(self) -> Bool {
  every slot in @slots {
    @names.get(slot.argument) is some(name)
      and @parameters.get(slot.parameter) is some(wanted)
      and names.may_end_in(name, Spelling.of(wanted).words)
      and not @spells_lookalike(slot.argument, slot.parameter)
  }
}

// Whether two arguments have the names of each other's parameters, which share no word, or are
// lookalikes.
pub spec fn Usage.has_plain_swap(self) -> Bool {
  any first in @slots {
    any second in @slots {
      @is_named(first.argument, second.parameter)
        and @is_named(second.argument, first.parameter)
        and ((@spells_lookalike(first.argument, first.parameter)
            and @spells_lookalike(second.argument, second.parameter))
          or names.are_unrelated(
            Spelling.of(@parameters[first.parameter]).words,
            Spelling.of(@parameters[second.parameter]).words,
          ))
    }
  }
}

// In a plain swap, each name gains 100 by moving, and other callers can take none of it back.
spec fn is_fair(verdict: Suggestion?, usage: Usage, margin: Margin) -> Bool {
  opaque
  better = verdict else return not (usage.has_plain_swap() and margin <= 200)
  better.gain >= margin
    and better.is_consistent(usage.slots)
    and better.rests_on(usage.names)
    and better.upholds_full_fits()
    and not usage.is_well_named()
    and not usage.has_own_names()
}

// Returns a better order for each call that has one.
pub fn suggestions(usages: [Usage], margin: Margin) -> List<Suggestion?> {
  claim result.size == usages.size
  claim every at, usage in usages { is_fair(result[at], usage, margin) }

  var verdicts: List<Suggestion?> = List.filled(usages.size, none)
  groups = callers_by_function(usages)
  for (_, parameters), callers in groups {
    invariant every at, usage in usages {
      _rest.has(usage.key()) or is_fair(verdicts[at], usage, margin)
    }

    vocabulary = Vocabulary.of(parameters)
    habits = habits_of(callers, usages, vocabulary)
    spec before = verdicts
    for done, caller in callers {
      invariant every at in callers[..done] { is_fair(verdicts[at], usages[at], margin) }
      invariant every at, usage in usages {
        is_fair(verdicts[at], usage, margin) or not is_fair(before[at], usage, margin)
      }

      verdicts[caller] = usages[caller].suggest(caller, vocabulary, habits, margin)
    }
  }

  verdicts
}

fn Usage.suggest(
  self,
  caller: Size,
  vocabulary: Vocabulary,
  habits: Habits,
  margin: Margin,
) -> Suggestion? {
  proved require vocabulary.parameters.size == @parameters.size
  proved require every at, name in @parameters { vocabulary.parameters[at] == Spelling.of(name) }
  claim is_fair(result, self, margin)

  // Owners alone could make another order win, as in `f(frame.data, can_bus.frame, can_bus)`.
  has_own_names = @slots.all(slot => {
    name = @names[slot.argument]
    names.may_end_in(name, vocabulary.parameters[slot.parameter].words)
      and not (name is some(known) and vocabulary.rules_out(known.last_part, slot.parameter))
  })

  if has_own_names { return none }
  Question { caller, names: @names, slots: @slots, vocabulary, habits }.suggest(margin)
}

// A function that's also used as a method has other parameters there, so those callers are apart.
fn Usage.key(self) -> (Id, List<Text>) { (@function, @parameters) }

fn callers_by_function(usages: [Usage]) -> Map<(Id, List<Text>), List<Size>> {
  claim every key, callers in result {
    every caller in callers { caller < usages.size and usages[caller].parameters == key.1 }
  }

  claim every caller, usage in usages {
    result.get(usage.key()) is some(callers) and callers.has(caller)
  }

  var groups = Map<(Id, List<Text>), List<Size>>()
  for caller, usage in usages { groups.get_or_insert(usage.key(), []).push(caller) }

  groups
}

fn habits_of(callers: [Size], usages: [Usage], vocabulary: Vocabulary) -> Habits {
  var habits = Habits.new(vocabulary.lookalikes)
  for caller in callers {
    // A function's calls to itself may swap on purpose, so they set no example.
    usage = usages[caller]
    if not usage.is_recursive { habits.record(caller, usage.names, usage.slots) }
  }

  habits
}
