// Words the line that stands for a call in the list of reviewed calls. It says what lands where,
// and leaves out the call's place, layout and most constants, so that it outlasts harmless edits.
import printf
import ./analysis { Site }
import ./landing { Landing }
import ./names { Name }
import ./source { Source }
import ./syntax { Argument }

pub const prefix = "accept "

pub fn of(site: Site, sources: [Source]) -> Text {
  file = sources[site.source].name.trim_prefix("./")
  holder = if site.call.holder.is_empty() { "<module>" } else { site.call.holder }
  slots = site.slots.sorted_by(slot => slot.parameter)
  values = values_of(site.call.arguments, slots)
  landings = List.filled_by(slots.size, at => {
    "{site.callee.parameters[slots[at].parameter].name}={values[at]}"
  })

  // A line is matched just as it's printed, or one with a control character could never match.
  printf.replace_control_chars(
    "{prefix}{file} in {holder}: {site.callee.name}({landings.join(", ")})"
  )
}

// Named values that would be shown alike keep their constants, or a swap of them wouldn't show.
fn values_of(arguments: [Argument], slots: [Landing]) -> List<Text> {
  var counts = Map<Text, Int>()
  for slot in slots { counts.increment(unscaled(arguments[slot.argument])) }

  slots.map(slot => {
    argument = arguments[slot.argument]
    if Name.of(argument.name_parts) is none { return "_" }
    if counts.get(unscaled(argument)) == 1 { unscaled(argument) } else { argument.text }
  })
}

fn unscaled(argument: Argument) -> Str { argument.unscaled_text else argument.text }
