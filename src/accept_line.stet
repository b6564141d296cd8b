// Words the line that stands for a call in the list of reviewed calls. It says what lands where,
// and leaves out the call's place, layout and constants, so that it outlasts harmless edits.
import printf
import ./analysis { Site }
import ./names { Name }
import ./source { Source }
import ./syntax { Argument }

pub const prefix = "accept "

pub fn of(site: Site, sources: [Source]) -> Text {
  file = sources[site.source].name.trim_prefix("./")
  holder = if site.call.holder.is_empty() { "<module>" } else { site.call.holder }
  landings = site.slots.sorted_by(slot => slot.parameter).map(slot => {
    "{site.callee.parameters[slot.parameter].name}={value_of(site.call.arguments[slot.argument])}"
  })

  // A line is matched just as it's printed, or one with a control character could never match.
  printf.replace_control_chars(
    "{prefix}{file} in {holder}: {site.callee.name}({landings.join(", ")})"
  )
}

fn value_of(argument: Argument) -> Str {
  if Name.of(argument.name_parts) is none { "_" } else { argument.unscaled_text else argument.text }
}
