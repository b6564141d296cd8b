// Weighs the evidence for each place that each argument of a call could have, and suggests a better
// order if there's one.
import ./fit { Percent, Vocabulary }
import ./habits { Habits, VotePoints, Votes }
import ./landing { Landing }
import ./names { Name }
import ./ordering { Margin, Points }

// Why an argument belongs in a parameter.
pub data Evidence {
  name_fit: Percent = 0,
  votes: Votes = Votes {},
  // What the votes really give, which is 0 if the name overrules them.
  vote_points: VotePoints = 0,
}

pub fn Evidence.points(self) -> Points { @name_fit + @vote_points }

// Whether a move to a parameter that the name fits fully gains at least what the name alone would.
spec fn is_full_fit_upheld(before: Evidence, after: Evidence) -> Bool {
  after.name_fit < 100 or after.points() - before.points() >= after.name_fit - before.name_fit
}

// An argument that the suggestion moves, with the evidence for its old and its new parameter.
pub data Move { argument: Size, from: Size, to: Size, before: Evidence, after: Evidence }

pub fn Move.gain(self) -> Int { @after.points() - @before.points() }

pub data Suggestion {
  order: List<Size>,  // For each of the call's slots, the slot whose argument goes there.
  gain: Int,
  moves: List<Move>,
  unsettled: List<Size>,  // The arguments that an equally good order puts elsewhere, as written.
}

// Whether the moves are just those that the order makes, and the gain is what they add up to.
pub spec fn Suggestion.is_consistent(self, slots: [Landing]) -> Bool {
  ordering.is_order(@order, slots.size)
    and are_moves_of(@moves, @order, slots)
    and @gain == @moves.sum(move => move.gain())
}

// Whether only arguments that have a name gain or lose by moving.
pub spec fn Suggestion.rests_on(self, names: [Name?]) -> Bool {
  every move in @moves {
    move.gain() == 0 or names.get(move.argument) is some(some(_))
  }
}

// Whether other callers take nothing off any move to a parameter that the name fits fully.
pub spec fn Suggestion.upholds_full_fits(self) -> Bool {
  every move in @moves { is_full_fit_upheld(move.before, move.after) }
}

spec fn are_moves_of(moves: [Move], order: [Size], slots: [Landing]) -> Bool {
  moves.size == range_list(0, order.size).count(to => order[to] != to)
    and (every move in moves {
      any to, from in order { move.is_between(from, to, slots) }
    })
    and every to, from in order {
      from == to or any move in moves { move.is_between(from, to, slots) }
    }
}

spec fn Move.is_between(self, from: Int, to: Int, slots: [Landing]) -> Bool {
  from != to
    and slots.get(from) is some(old_slot)
    and old_slot.argument == @argument
    and old_slot.parameter == @from
    and slots.get(to) is some(new_slot)
    and new_slot.parameter == @to
}

// Whether each slot has the value that the order gives it, and every other place keeps its own.
pub spec fn is_arranged(values: [Text], written: [Text], slots: [Landing], order: [Size]) -> Bool {
  values.size == written.size
    and (every to, slot in slots { values[slot.argument] == written[slots[order[to]].argument] })
    and every place in 0..written.size {
      values[place] == written[place] or any slot in slots { slot.argument == place }
    }
}

// One call, with what's known about its function.
pub data Question {
  caller: Size,    // The call's number in `habits`.
  names: [Name?],  // One for each argument, which is none if its name is uninformative.
  slots: [Landing],
  vocabulary: read Vocabulary,
  habits: read Habits,
}

// Whether an argument's name has just a parameter's words, and doesn't spell a lookalike of it.
pub spec fn Question.is_named(self, argument: Size, parameter: Size) -> Bool {
  @names.get(argument) is some(some(name))
    and @vocabulary.parameters.get(parameter) is some(wanted)
    and name.is_just(wanted.words)
    and not @vocabulary.spells_lookalike(name.last_part, parameter)
}

spec fn Question.spells_lookalike(self, slot: Landing) -> Bool {
  @names.get(slot.argument) is some(some(name))
    and @vocabulary.spells_lookalike(name.last_part, slot.parameter)
}

// Whether two arguments have the names of each other's parameters, which share no word, or are
// lookalikes.
pub spec fn Question.is_plain_swap(self, first: Landing, second: Landing) -> Bool {
  @is_named(first.argument, second.parameter)
    and @is_named(second.argument, first.parameter)
    and ((@spells_lookalike(first) and @spells_lookalike(second))
      or names.are_unrelated(
        @vocabulary.parameters[first.parameter].words,
        @vocabulary.parameters[second.parameter].words,
      ))
}

// Whether an argument's name is uninformative, or fits fully where it is.
spec fn Question.has_no_reason_to_move(self, own: Landing) -> Bool {
  if own.argument >= @names.size { return false }
  name = @names[own.argument] else return true
  if @is_named(own.argument, own.parameter) { return true }
  own.parameter < @vocabulary.parameters.size
    and @vocabulary.fit(@vocabulary.read(name), own.parameter) == 100
}

// Returns the evidence for putting one slot's argument in each of the slots.
fn Question.weigh(self, own: Landing) -> List<Evidence> {
  claim result.size == @slots.size
  claim own.argument < @names.size
  claim if @names[own.argument] is none { result.all(evidence => evidence.points() == 0) }

  claim if @has_no_reason_to_move(own) {
    every at in 0..@slots.size {
      if @slots[at] == own { result.all(other => other.points() <= result[at].points()) }
    }
  }

  // Other callers change no fit, and take nothing off a move to a full one, even if it isn't made.
  claim if @names[own.argument] is some(name) {
    every at, slot in @slots {
      slot.parameter < @vocabulary.parameters.size
        and result[at].name_fit == @vocabulary.fit(@vocabulary.read(name), slot.parameter)
    }
  }

  claim every at, slot in @slots {
    if slot == own {
      every after in result { is_full_fit_upheld(result[at], after) }
    }
  }

  // In a plain swap, a name has full points in the other's parameter, and none in its own.
  claim every at, slot in @slots {
    if @is_named(own.argument, slot.parameter) { result[at].points() >= 100 }
  }

  claim every at, slot in @slots {
    every other in @slots {
      if slot == own and @is_plain_swap(own, other) { result[at].points() == 0 }
    }
  }

  var evidence = List.filled(@slots.size, Evidence {})
  name = @names[own.argument] else return evidence
  reading = @vocabulary.read(name)
  for at, slot in @slots {
    evidence[at].name_fit = @vocabulary.fit(reading, slot.parameter)
  }

  // Other callers' mistakes mustn't pull a name out of a parameter that it fits fully.
  if @vocabulary.fit(reading, own.parameter) == 100 { return evidence }

  // Nor may they keep it from one, so then they only choose among those that it fits fully.
  has_full_fit = evidence.any(each => each.name_fit == 100)
  for at, votes in @habits.votes(@caller, name, @slots) {
    evidence[at].votes = votes
    if not has_full_fit or evidence[at].name_fit == 100 {
      evidence[at].vote_points = votes.points()
    }
  }

  evidence
}

// Returns the evidence by argument, and then by slot.
fn Question.evidence(self) -> List<List<Evidence>> {
  claim is_square(result, @slots.size)
  claim every from, row in result { row == @weigh(@slots[from]) }
  claim every from, row in result {
    @names.get(@slots[from].argument) is some(some(_)) or every each in row { each.points() == 0 }
  }

  @slots.map(slot => @weigh(slot))
}

spec fn is_square(evidence: [List<Evidence>], size: Int) -> Bool {
  evidence.size == size and every row in evidence { row.size == size }
}

// Returns the points by slot, and then by argument.
fn points_of(evidence: [List<Evidence>]) -> List<List<Points>> {
  proved require is_square(evidence, evidence.size)
  claim result.size == evidence.size and every row in result { row.size == evidence.size }
  claim every to, row in result {
    every from, points in row { points == evidence[from][to].points() }
  }

  List.filled_by(evidence.size, slot => evidence.map(row => row[slot].points()))
}

pub fn Question.suggest(self, margin: Margin) -> Suggestion? {
  claim if result is some(better) { better.gain >= margin and better.is_consistent(@slots) }
  claim if result is some(better) { better.rests_on(@names) and better.upholds_full_fits() }

  // The order is the one that was scored. No other gains more, and none that wins is missed.
  claim if result is some(better) {
    better.gain == ordering.gain_of(points_of(@evidence()), better.order)
  }

  claim every other: List<Size> {
    if ordering.is_order(other, @slots.size) {
      ordering.gain_of(points_of(@evidence()), other) <= (result?.gain else margin - 1)
    }
  }

  claim if every slot in @slots { @has_no_reason_to_move(slot) } { result is none }

  claim every first in @slots {
    every second in @slots {
      if @is_plain_swap(first, second) and margin <= 200 { result is not none }
    }
  }

  evidence = @evidence()
  points = points_of(evidence)
  prove if every slot in @slots { @has_no_reason_to_move(slot) } {
    ordering.is_best_as_written(points)
  }

  prove every first in 0..@slots.size {
    every second in 0..@slots.size {
      if @is_plain_swap(@slots[first], @slots[second]) {
        ordering.swap_gain(points, first, second) >= 200
      }
    }
  } by {
    prove @is_plain_swap(@slots[second], @slots[first])
  }

  better = try ordering.improve(points, margin)
  moves = moves_of(better.order, @slots, evidence)
  unsettled = better.unsettled.map(slot => @slots[slot].argument)
  Suggestion { order: better.order, gain: better.gain, moves, unsettled }
}

fn moves_of(order: [Size], slots: [Landing], evidence: [List<Evidence>]) -> List<Move> {
  proved require order.size == slots.size and is_square(evidence, slots.size)
  proved require every from in order { from < slots.size }
  claim are_moves_of(result, order, slots)
  claim every move in result {
    any from, row in evidence {
      slots[from].argument == move.argument and move.before == row[from] and row.has(move.after)
    }
  }

  claim result.sum(move => move.gain()) == ordering.gain_of(points_of(evidence), order)

  var moves = List<Move>()
  for to, from in order {
    invariant moves.sum(move => move.gain()) == ordering.gain_of(points_of(evidence), order[..to])
    invariant are_moves_of(moves, order[..to], slots)

    if from == to { continue }
    moves.push(Move {
      argument: slots[from].argument,
      from: slots[from].parameter,
      to: slots[to].parameter,
      before: evidence[from][from],
      after: evidence[from][to],
    })
  }

  moves.sorted_by(move => move.argument)
}

// Puts the values that are in the slots in the given order. It only swaps, so none can be lost.
pub fn rearranged(take values: List<Text>, slots: [Landing], order: [Size]) -> List<Text> {
  proved require landing.are_apart(slots) and ordering.is_order(order, slots.size)
  proved require every slot in slots { slot.argument < values.size }
  claim is_permutation(result, old values)
  claim is_arranged(result, old values, slots, order)

  var current = List.filled_by(order.size, slot => slot)
  for slot, wanted in order {
    invariant every done in 0..slot { current[done] == order[done] }
    invariant is_arranged(values, old values, slots, current)

    holder = current.find(wanted) else panic("an order names only the call's slots")
    current.swap(slot, holder)
    values.swap(slots[slot].argument, slots[holder].argument)
  }

  values
}
