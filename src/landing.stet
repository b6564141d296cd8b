// Works out which parameter each argument of a call lands in, as Python would.
import ./syntax { Argument, Parameter }

pub data Landing { argument: Size, parameter: Size }

// Whether an argument is certain to land in a named parameter. That's never so of a `*list` or a
// position after one, of a `**dict`, of a written receiver, or of what goes to `*args` or
// `**kwargs`.
pub spec fn lands_in(
  slot: Landing,
  arguments: [Argument],
  parameters: [Parameter],
  is_receiver_written: Bool,
) -> Bool {
  argument = arguments.get(slot.argument) else return false
  parameter = parameters.get(slot.parameter) else return false
  earlier = arguments[..slot.argument]
  match argument.passing {
    :keyword(name) => parameter.name == name and parameter.kind is :ordinary | :keyword_only
    :position => parameter.kind is :positional_only | :ordinary
      and earlier.all(other => other.passing is not :star)
      and slot.parameter == positions_in(earlier, is_receiver_written)
      and not (is_receiver_written and slot.argument == 0)
    :star | :double_star => false
  }
}

// How many of a call's first arguments are passed by position, apart from a receiver.
spec fn positions_in(first: [Argument], is_receiver_written: Bool) -> Int {
  receivers = if is_receiver_written and first.get(0)?.passing is some(:position) { 1 } else { 0 }
  first.count(argument => argument.passing is :position) - receivers
}

// Whether no argument and no parameter is in two slots.
pub spec fn are_apart(slots: [Landing]) -> Bool {
  every later in 0..slots.size {
    every first in 0..later {
      slots[first].argument < slots[later].argument
        and slots[first].parameter != slots[later].parameter
    }
  }
}

// Returns the arguments that land in a named parameter, in the order that they're written. That
// leaves out those that go to `*args` or `**kwargs`, and positions after a `*list` of unknown size.
// Returns none if the call can't fit, which suggests that it reaches some other function.
// A receiver that's written, as in `Arm.solve(arm, boom)`, has no parameter and is passed over.
pub fn land(
  arguments: [Argument],
  parameters: [Parameter],
  is_receiver_written: Bool = false,
) -> List<Landing>? {
  claim if result is some(slots) {
    are_apart(slots)
      and every slot in slots { lands_in(slot, arguments, parameters, is_receiver_written) }
  }

  // No argument that lands is left out.
  claim if result is some(slots) {
    every wanted: Landing {
      if lands_in(wanted, arguments, parameters, is_receiver_written) {
        any slot in slots { slot.argument == wanted.argument }
      }
    }
  }

  var landings = List<Landing>(), is_filled = List.filled(parameters.size, false)
  var position = 0, is_after_star = false
  for index, argument in arguments {
    invariant is_after_star == arguments[..index].any(other => other.passing is :star)
    invariant is_after_star or position == positions_in(arguments[..index], is_receiver_written)
    invariant every slot in landings {
      slot.argument < index and slot.parameter < is_filled.size and is_filled[slot.parameter]
    }

    // The landings so far are right, and none is missing.
    invariant every slot in landings { lands_in(slot, arguments, parameters, is_receiver_written) }
    invariant every wanted: Landing {
      if wanted.argument < index and lands_in(wanted, arguments, parameters, is_receiver_written) {
        any slot in landings { slot.argument == wanted.argument }
      }
    }

    if is_receiver_written and index == 0 and argument.passing is :position { continue }
    parameter = match argument.passing {
      :position if not is_after_star => {
        position += 1
        try parameter_at(position - 1, parameters)
      }
      :keyword(name) => try parameter_named(name, parameters)
      :star => {
        is_after_star = true
        continue
      }
      :position | :double_star => continue
    }

    if parameters[parameter].kind is :extra_positions | :extra_keywords { continue }
    if is_filled[parameter] { return none }
    is_filled[parameter] = true
    landings.push(Landing { argument: index, parameter })
  }

  if arguments.any(argument => argument.passing is :star | :double_star) { return landings }
  for index, parameter in parameters {
    if not is_filled[index] and not parameter.has_default { return none }
  }

  landings
}

fn parameter_at(position: Size, parameters: [Parameter]) -> Size? {
  if parameters.get(position)?.kind is some(:positional_only | :ordinary) { return position }
  parameters.find_where(parameter => parameter.kind is :extra_positions)
}

fn parameter_named(name: Str, parameters: [Parameter]) -> Size? {
  parameters.find_where(each => each.name == name and each.kind is :ordinary | :keyword_only)
    else parameters.find_where(each => each.kind is :extra_keywords)
}
