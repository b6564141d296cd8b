// Works out which parameter each argument of a call lands in, as Python would.
import ./syntax { Argument, Parameter }

pub data Landing { argument: Size, parameter: Size }

// Returns the arguments that land in a named parameter, in the order that they're written. That
// leaves out those that go to `*args` or `**kwargs`, and positions after a `*list` of unknown size.
// Returns none if the call can't fit, which suggests that it reaches some other function.
// A receiver that's written, as in `Arm.solve(arm, boom)`, has no parameter and is passed over.
pub fn land(
  arguments: [Argument],
  parameters: [Parameter],
  is_receiver_written: Bool = false,
) -> List<Landing>? {
  var landings = List<Landing>(), is_filled = List.filled(parameters.size, false)
  var position = 0, is_after_star = false
  for index, argument in arguments {
    if is_receiver_written and index == 0 and argument.passing is :position { continue }
    parameter = match argument.passing {
      :position if not is_after_star => {
        position += 1
        try parameter_at(position - 1, parameters)
      }
      :keyword(name) => try parameter_named(name, parameters)
      :star => {
        is_after_star = true
        continue
      }
      :position | :double_star => continue
    }

    if parameters[parameter].kind is :extra_positions | :extra_keywords { continue }
    if is_filled[parameter] { return none }
    is_filled[parameter] = true
    landings.push(Landing { argument: index, parameter })
  }

  if arguments.any(argument => argument.passing is :star | :double_star) { return landings }
  for index, parameter in parameters {
    if not is_filled[index] and not parameter.has_default { return none }
  }

  landings
}

fn parameter_at(position: Size, parameters: [Parameter]) -> Size? {
  if parameters.get(position)?.kind is some(:positional_only | :ordinary) { return position }
  parameters.find_where(parameter => parameter.kind is :extra_positions)
}

fn parameter_named(name: Str, parameters: [Parameter]) -> Size? {
  parameters.find_where(each => each.name == name and each.kind is :ordinary | :keyword_only)
    else parameters.find_where(each => each.kind is :extra_keywords)
}
