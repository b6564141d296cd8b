// Weighs the evidence for each place that each argument of a call could have, and suggests a better
// order if there's one.
import ./fit { Percent, Vocabulary }
import ./landing { Landing }
import ./names { Name }
import ./ordering { Margin, Points }
import ./syntax { Argument }

// Why an argument belongs in a parameter.
pub data Evidence { name_fit: Percent = 0 }

pub fn Evidence.points(self) -> Points { @name_fit }

// An argument that the suggestion moves, with the evidence for its old and its new parameter.
pub data Move { argument: Size, from: Size, to: Size, before: Evidence, after: Evidence }

pub data Suggestion {
  values: List<Text>,  // The value for each of the call's places. Keywords stay where they are.
  gain: Int,
  moves: List<Move>,
}

// Returns the evidence for one argument in each of the call's slots.
fn weigh(argument: Argument, slots: [Landing], vocabulary: Vocabulary) -> List<Evidence> {
  claim result.size == slots.size
  claim if Name.of(argument.name_parts) is none { result.all(evidence => evidence.points() == 0) }

  name = Name.of(argument.name_parts) else return List.filled(slots.size, Evidence {})
  reading = vocabulary.read(name)
  slots.map(slot => Evidence { name_fit: vocabulary.fit(reading, slot.parameter) })
}

pub fn suggest(
  arguments: [Argument],
  slots: [Landing],
  vocabulary: Vocabulary,
  margin: Margin,
) -> Suggestion? {
  claim if result is some(better) {
    is_permutation(better.values, arguments.map(argument => argument.text))
  }

  claim if result is some(better) { better.gain >= margin }

  evidence = slots.map(slot => weigh(arguments[slot.argument], slots, vocabulary))
  points = List.filled_by(slots.size, slot => evidence.map(row => row[slot].points()))
  better = try ordering.improve(points, margin)

  var moves = List<Move>()
  for to, from in better.order {
    if from == to { continue }
    moves.push(Move {
      argument: slots[from].argument,
      from: slots[from].parameter,
      to: slots[to].parameter,
      before: evidence[from][from],
      after: evidence[from][to],
    })
  }

  moves.sort_by(move => move.argument)
  values = rearranged(arguments.map(argument => argument.text), slots, better.order)
  Suggestion { values, gain: better.gain, moves }
}

// Puts the values that are in the slots in the given order. It only swaps, so none can be lost.
fn rearranged(take values: List<Text>, slots: [Landing], order: [Size]) -> List<Text> {
  claim is_permutation(result, old values)

  var current = List.filled_by(order.size, slot => slot)
  for slot, wanted in order {
    holder = current.find(wanted) else panic("an order names only the call's slots")
    current.swap(slot, holder)
    values.swap(slots[slot].argument, slots[holder].argument)
  }

  values
}
