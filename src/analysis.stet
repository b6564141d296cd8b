// Checks every call in a set of sources.
part proofs/analysis

import ./landing { Landing }
import ./names { Name }
import ./ordering { Margin }
import ./resolver { Callee, Id, Resolver }
import ./scoring { Usage }
import ./source { Source }
import ./suggestion { Move, Suggestion }
import ./syntax { Call }

// A call whose function is known.
pub type Site {
  pub readonly source: Size,
  pub readonly call: Call,
  pub readonly callee: Callee,
  pub readonly slots: List<Landing>,
}
  claim landing.are_apart(@slots)
  claim every slot in @slots {
    landing.lands_in(slot, @call.arguments, @callee.parameters, @callee.is_receiver_written)
  }

// The site, like each example in the suggestion's votes, is an index in the analysis's sites.
pub data Finding {
  site: Size,
  suggestion: Suggestion,
  values: List<Text>,  // The value for each of the call's places. Keywords stay where they are.
  is_deliberate: Bool,
}

// Each list of findings has the greatest gain first.
pub data Analysis {
  sites: List<Site>,  // Every call that was checked.
  suspicious: List<Finding>,
  deliberate: List<Finding>,
}

// A swap has to be called deliberate if a function passes itself its own parameters, and mustn't be
// if the call is from elsewhere, or something other than a parameter is out of place.
spec fn Site.allows(self, is_deliberate: Bool, moves: [Move]) -> Bool {
  calls_itself =
    @callee.id.source == @source and @call.within is some(function) and function == @callee.id.index
  if is_deliberate {
    calls_itself
      and every move in moves { move.gain() <= 0 or @starts_with_parameter(move.argument) }
  } else {
    not calls_itself or any move in moves { move.gain() > 0 and not @is_parameter(move.argument) }
  }
}

spec fn Site.starts_with_parameter(self, argument: Size) -> Bool {
  @call.arguments.get(argument)?.name_parts is some([name, ..])
    and any parameter in @callee.parameters { parameter.name == name }
}

spec fn Site.is_parameter(self, argument: Size) -> Bool {
  @starts_with_parameter(argument) and @call.arguments[argument].name_parts.size == 1
}

// Whether only arguments with an informative name gain or lose by those moves.
spec fn Site.is_named_in(self, moves: [Move]) -> Bool {
  every move in moves {
    move.gain() == 0
      or (@call.arguments.get(move.argument) is some(argument)
        and Name.of(argument.name_parts) is not none)
  }
}

// A finding has its call's own arguments, each once, in the order that wins by the margin.
spec fn is_sound(finding: Finding, sites: [Site], margin: Margin) -> Bool {
  opaque
  site = sites.get(finding.site) else return false
  written = site.call.arguments.map(argument => argument.text)
  is_permutation(finding.values, written)
    and finding.suggestion.is_consistent(site.slots)
    and suggestion.is_arranged(finding.values, written, site.slots, finding.suggestion.order)
    and finding.suggestion.gain >= margin
    and site.is_named_in(finding.suggestion.moves)
    and not site.is_well_named()
    and site.allows(finding.is_deliberate, finding.suggestion.moves)
}

spec fn Site.is_from(self, sources: [Source]) -> Bool {
  sources.get(@source) is some(file) and file.module.calls.has(@call)
}

// Whether each argument that lands in a parameter is a variable with that parameter's name.
spec fn Site.is_well_named(self) -> Bool {
  every slot in @slots {
    @call.arguments[slot.argument].name_parts == [@callee.parameters[slot.parameter].name]
  }
}

// Whether two arguments are variables with the names of each other's parameters, and those names
// are informative and share no word.
spec fn Site.has_plain_swap(self) -> Bool {
  any first in @slots {
    any second in @slots {
      first_name = @callee.parameters[first.parameter].name
      second_name = @callee.parameters[second.parameter].name
      first_parts = @call.arguments[first.argument].name_parts
      second_parts = @call.arguments[second.argument].name_parts
      first_parts == [second_name]
        and second_parts == [first_name]
        and Name.of(first_parts) is not none
        and Name.of(second_parts) is not none
        and names.are_unrelated(names.words_of(first_name), names.words_of(second_name))
    }
  }
}

// Whether every plain swap is found, however its function's other callers do it.
spec fn is_complete(findings: [Finding], sites: [Site], margin: Margin) -> Bool {
  every at, site in sites {
    if site.has_plain_swap() and margin <= 100 {
      any finding in findings { finding.site == at }
    }
  }
}

pub fn analyze(sources: [Source], margin: Margin) -> Analysis {
  claim every site in result.sites { site.is_from(sources) }
  claim is_complete(result.suspicious + result.deliberate, result.sites, margin)
  claim every finding in result.suspicious + result.deliberate {
    is_sound(finding, result.sites, margin)
  }

  claim is_permutation(result.suspicious + result.deliberate, findings_among(result.sites, margin))
  claim every finding in result.deliberate { finding.is_deliberate }
  claim every finding in result.suspicious { not finding.is_deliberate }

  sites = resolved_sites(sources)
  var findings = findings_among(sites, margin)
  findings.sort_by(finding => (-finding.suggestion.gain, finding.site))
  suspicious = findings.filter(finding => not finding.is_deliberate)
  deliberate = findings.filter(finding => finding.is_deliberate)
  Analysis { sites, suspicious, deliberate }
}

fn findings_among(sites: [Site], margin: Margin) -> List<Finding> {
  claim every finding in result { is_sound(finding, sites, margin) }
  claim is_complete(result, sites, margin)
  claim usages_of(sites) returns _ and scoring.suggestions(usages_of(sites), margin) returns _
  claim are_findings_of(result, sites, scoring.suggestions(usages_of(sites), margin))

  var findings = List<Finding>()
  verdicts = scoring.suggestions(usages_of(sites), margin)
  for at, verdict in verdicts {
    invariant is_complete(findings, sites[..at], margin)
    invariant are_findings_of(findings, sites, verdicts[..at])

    better = verdict else continue
    site = sites[at]
    written = site.call.arguments.map(argument => argument.text)
    findings.push(Finding {
      site: at,
      suggestion: better,
      values: suggestion.rearranged(written, site.slots, better.order),
      is_deliberate: is_deliberate(site, better),
    })
  }

  findings
}

fn usages_of(sites: [Site]) -> List<Usage> { sites.map(site => site.usage()) }

fn Site.usage(self) -> Usage {
  claim if @is_well_named() { result.is_well_named() }
  claim if @has_plain_swap() { result.has_plain_swap() }

  Usage {
    function: @callee.id,
    parameters: @callee.parameters.map(parameter => parameter.name),
    is_recursive: @is_recursive(),
    names: @call.arguments.map(argument => Name.of(argument.name_parts)),
    slots: @slots,
  }
}

fn Site.is_recursive(self) -> Bool {
  @callee.id.source == @source and @call.within == @callee.id.index
}

// A function that hands its own parameters back to itself in other places means to, as in
// `search(-beta, -alpha)`. A part of one counts only if it would go back to that parameter, so
// `f(arm, arm.bucket, arm.boom)` isn't excused. An argument that gains nothing only makes room.
fn is_deliberate(site: Site, better: Suggestion) -> Bool {
  claim site.allows(result, better.moves)
  claim result == site.excuses(better.moves)

  parameters = site.callee.parameters
  site.is_recursive() and better.moves.all(move => {
    parts = site.call.arguments[move.argument].name_parts
    move.gain() <= 0
      or parts.first() == parameters[move.to].name
      or (parts is [name] and parameters.any(parameter => parameter.name == name))
  })
}

fn resolved_sites(sources: [Source]) -> List<Site> {
  claim every site in result { site.is_from(sources) }

  var resolver = Resolver.new(sources), sites = List<Site>()
  for source, file in sources {
    for call in file.module.calls {
      callee = resolver.callee(source, call) else continue
      slots =
        landing.land(call.arguments, callee.parameters, callee.is_receiver_written) else continue
      sites.push(Site { source, call, callee, slots })
    }
  }

  sites
}
