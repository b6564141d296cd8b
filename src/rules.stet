// The rules of NOTES.md, as `analyze` claims them of the code that's written.
part of analysis

// A finding has its call's own arguments, each once, in the order that wins by the margin.
spec fn is_sound(finding: Finding, sites: [Site], margin: Margin) -> Bool {
  opaque
  site = sites.get(finding.site) else return false
  written = site.call.arguments.map(argument => argument.text)
  is_permutation(finding.values, written)
    and finding.suggestion.is_consistent(site.slots)
    and suggestion.is_arranged(finding.values, written, site.slots, finding.suggestion.order)
    and finding.suggestion.gain >= margin
    and site.is_named_in(finding.suggestion.moves)
    and finding.suggestion.upholds_full_fits()
    and not site.has_own_names()
    and site.allows(finding.is_deliberate, finding.suggestion.moves)
}

// Whether every plain swap is found, however its function's other callers do it.
spec fn is_complete(findings: [Finding], sites: [Site], margin: Margin) -> Bool {
  every at, site in sites {
    if site.has_plain_swap() and margin <= 200 {
      any finding in findings { finding.site == at }
    }
  }
}

spec fn Site.is_from(self, sources: [Source]) -> Bool {
  sources.get(@source) is some(file) and file.module.calls.has(@call)
}

// Whether only arguments with an informative name gain or lose by those moves.
spec fn Site.is_named_in(self, moves: [Move]) -> Bool {
  every move in moves {
    move.gain() == 0
      or (@call.arguments.get(move.argument) is some(argument)
        and Name.of(argument.name_parts) is not none)
  }
}

// Whether each argument that lands in a parameter has its name, as `boom` and `arm.boom` both do.
spec fn Site.has_own_names(self) -> Bool {
  every slot in @slots {
    @call.arguments[slot.argument].name_parts.last() == @callee.parameters[slot.parameter].name
  }
}

// Whether two arguments are variables with the names of each other's parameters, and those names
// are informative, and either share no word or differ only in filler words, repeats or style.
spec fn Site.has_plain_swap(self) -> Bool {
  any first in @slots {
    any second in @slots {
      first_name = @callee.parameters[first.parameter].name
      second_name = @callee.parameters[second.parameter].name
      first_parts = @call.arguments[first.argument].name_parts
      second_parts = @call.arguments[second.argument].name_parts
      first_parts == [second_name]
        and second_parts == [first_name]
        and Name.of(first_parts) is not none
        and Name.of(second_parts) is not none
        and (names.are_unrelated(Spelling.of(first_name).words, Spelling.of(second_name).words)
          or (first_name != second_name
            and Spelling.of(first_name).words == Spelling.of(second_name).words))
    }
  }
}

// A swap has to be called deliberate if a function passes itself its own parameters, and mustn't be
// if the call is from elsewhere, or something other than a parameter is out of place.
spec fn Site.allows(self, is_deliberate: Bool, moves: [Move]) -> Bool {
  calls_itself = @callee.id.source == @source
    and any function in @call.within { function == @callee.id.index }
  if is_deliberate {
    calls_itself
      and every move in moves { move.gain() <= 0 or @starts_with_parameter(move.argument) }
  } else {
    not calls_itself or any move in moves { move.gain() > 0 and not @is_parameter(move.argument) }
  }
}

spec fn Site.starts_with_parameter(self, argument: Size) -> Bool {
  @call.arguments.get(argument) is some(value)
    and value.local_to == @callee.id.index
    and value.name_parts is [name, ..]
    and any parameter in @callee.parameters { parameter.name == name }
}

spec fn Site.is_parameter(self, argument: Size) -> Bool {
  @starts_with_parameter(argument) and @call.arguments[argument].name_parts.size == 1
}
