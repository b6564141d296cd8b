// Weighs the evidence for each place that each argument of a call could have, and suggests a better
// order if there's one.
import ./fit { Percent, Vocabulary }
import ./habits { Habits, Votes }
import ./landing { Landing }
import ./names { Name }
import ./ordering { Margin, Points }

// Why an argument belongs in a parameter.
pub data Evidence { name_fit: Percent = 0, votes: Votes = Votes {} }

pub fn Evidence.points(self) -> Points { @name_fit + @votes.points() }

// An argument that the suggestion moves, with the evidence for its old and its new parameter.
pub data Move { argument: Size, from: Size, to: Size, before: Evidence, after: Evidence }

pub data Suggestion {
  order: List<Size>,  // For each of the call's slots, the slot whose argument goes there.
  gain: Int,
  moves: List<Move>,
}

// One call, with what's known about its function.
pub data Question {
  caller: Size,    // The call's number in `habits`.
  names: [Name?],  // One for each argument, which is none if its name is uninformative.
  slots: [Landing],
  vocabulary: read Vocabulary,
  habits: read Habits,
}

// An argument gives no reason to move it if its name is uninformative, or fits fully where it is.
spec fn Question.is_settled(self, own: Landing) -> Bool {
  if own.argument >= @names.size { return false }
  name = @names[own.argument] else return true
  own.parameter < @vocabulary.parameters.size
    and @vocabulary.fit(@vocabulary.read(name), own.parameter) == 100
}

// Returns the evidence for putting one slot's argument in each of the slots.
fn Question.weigh(self, own: Landing) -> List<Evidence> {
  claim result.size == @slots.size
  claim if @names[own.argument] is none { result.all(evidence => evidence.points() == 0) }

  claim if @is_settled(own) {
    every at in 0..@slots.size {
      if @slots[at] == own { result.all(other => other.points() <= result[at].points()) }
    }
  }

  var evidence = List.filled(@slots.size, Evidence {})
  name = @names[own.argument] else return evidence
  reading = @vocabulary.read(name)
  for at, slot in @slots {
    evidence[at].name_fit = @vocabulary.fit(reading, slot.parameter)
  }

  // Other callers' mistakes mustn't pull a name out of a parameter that it fits fully.
  if @vocabulary.fit(reading, own.parameter) == 100 { return evidence }
  for at, votes in @habits.votes(@caller, name, @slots) { evidence[at].votes = votes }
  evidence
}

pub fn Question.suggest(self, margin: Margin) -> Suggestion? {
  claim if result is some(better) { better.gain >= margin }
  claim if result is some(better) {
    better.gain == better.moves.sum(move => move.after.points() - move.before.points())
  }

  claim if every slot in @slots { @is_settled(slot) } { result is none }

  evidence = @slots.map(slot => @weigh(slot))
  points = List.filled_by(@slots.size, slot => evidence.map(row => row[slot].points()))
  better = try ordering.improve(points, margin)

  var moves = List<Move>()
  for to, from in better.order {
    invariant moves.sum(move => move.after.points() - move.before.points())
      == ordering.gain_of(points, better.order[..to])

    if from == to { continue }
    moves.push(Move {
      argument: @slots[from].argument,
      from: @slots[from].parameter,
      to: @slots[to].parameter,
      before: evidence[from][from],
      after: evidence[from][to],
    })
  }

  moves.sort_by(move => move.argument)
  Suggestion { order: better.order, gain: better.gain, moves }
}

// Puts the values that are in the slots in the given order. It only swaps, so none can be lost.
pub fn rearranged(take values: List<Text>, slots: [Landing], order: [Size]) -> List<Text> {
  claim is_permutation(result, old values)

  var current = List.filled_by(order.size, slot => slot)
  for slot, wanted in order {
    holder = current.find(wanted) else panic("an order names only the call's slots")
    current.swap(slot, holder)
    values.swap(slots[slot].argument, slots[holder].argument)
  }

  values
}
