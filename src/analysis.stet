// Checks every call in a set of sources.
part rules, proofs/analysis

import ./landing { Landing }
import ./names { Name, Spelling }
import ./ordering { Margin }
import ./resolver { Callee, Resolver }
import ./scoring { Usage }
import ./source { Source }
import ./suggestion { Move, Suggestion }
import ./syntax { Call }

// A call whose function is known.
pub type Site {
  pub readonly source: Size,
  pub readonly call: Call,
  pub readonly callee: Callee,
  pub readonly slots: List<Landing>,
}
  claim landing.are_apart(@slots)
  claim every slot in @slots {
    landing.lands_in(slot, @call.arguments, @callee.parameters, @callee.is_receiver_written)
  }

// The site, like each example in the suggestion's votes, is an index in the analysis's sites.
pub data Finding {
  site: Size,
  suggestion: Suggestion,
  values: List<Text>,  // The value for each of the call's places. Keywords stay where they are.
  is_deliberate: Bool,
}

// Each list of findings has the greatest gain first.
pub data Analysis {
  sites: List<Site>,  // Every call that was checked.
  suspicious: List<Finding>,
  deliberate: List<Finding>,
}

pub fn analyze(sources: [Source], margin: Margin) -> Analysis {
  claim every site in result.sites { site.is_from(sources) }
  claim is_complete(result.suspicious + result.deliberate, result.sites, margin)
  claim every finding in result.suspicious + result.deliberate {
    is_sound(finding, result.sites, margin)
  }

  claim is_permutation(result.suspicious + result.deliberate, findings_among(result.sites, margin))
  claim every finding in result.deliberate { finding.is_deliberate }
  claim every finding in result.suspicious { not finding.is_deliberate }

  sites = resolved_sites(sources)
  var findings = findings_among(sites, margin)
  findings.sort_by(finding => (-finding.suggestion.gain, finding.site))
  suspicious = findings.filter(finding => not finding.is_deliberate)
  deliberate = findings.filter(finding => finding.is_deliberate)
  Analysis { sites, suspicious, deliberate }
}

fn findings_among(sites: [Site], margin: Margin) -> List<Finding> {
  claim every finding in result { is_sound(finding, sites, margin) }
  claim is_complete(result, sites, margin)

  // The proof about renaming needs the findings to follow from the usages.
  claim usages_of(sites) returns _ and scoring.suggestions(usages_of(sites), margin) returns _
  claim are_findings_of(result, sites, scoring.suggestions(usages_of(sites), margin))

  var findings = List<Finding>()
  verdicts = scoring.suggestions(usages_of(sites), margin)
  for at, verdict in verdicts {
    invariant is_complete(findings, sites[..at], margin)
    invariant are_findings_of(findings, sites, verdicts[..at])

    better = verdict else continue
    site = sites[at]
    written = site.call.arguments.map(argument => argument.text)
    findings.push(Finding {
      site: at,
      suggestion: better,
      values: suggestion.rearranged(written, site.slots, better.order),
      is_deliberate: is_deliberate(site, better),
    })
  }

  findings
}

fn usages_of(sites: [Site]) -> List<Usage> { sites.map(site => site.usage()) }

fn Site.usage(self) -> Usage {
  claim if @has_own_names() { result.has_own_names() }
  claim if @has_plain_swap() { result.has_plain_swap() }

  Usage {
    function: @callee.id,
    parameters: @callee.parameters.map(parameter => parameter.name),
    is_recursive: @is_recursive(),
    names: @call.arguments.map(argument => Name.of(argument.name_parts)),
    slots: @slots,
  }
}

// A call from a function that's defined inside the called one counts too.
fn Site.is_recursive(self) -> Bool {
  @callee.id.source == @source and @call.within.has(@callee.id.index)
}

// A function that hands its own parameters back to itself in other places means to, as in
// `search(-beta, -alpha)`. A part of one counts only if it would go back to that parameter, so
// `f(arm, arm.bucket, arm.boom)` isn't excused. An argument that gains nothing only makes room.
fn is_deliberate(site: Site, better: Suggestion) -> Bool {
  claim site.allows(result, better.moves)
  claim result == site.excuses(better.moves)

  parameters = site.callee.parameters
  site.is_recursive() and better.moves.all(move => {
    argument = site.call.arguments[move.argument]
    parts = argument.name_parts
    is_handed_back = parts.first() == parameters[move.to].name
      or (parts is [name] and parameters.any(parameter => parameter.name == name))
    move.gain() <= 0 or (argument.local_to == site.callee.id.index and is_handed_back)
  })
}

fn resolved_sites(sources: [Source]) -> List<Site> {
  claim every site in result { site.is_from(sources) }

  var resolver = Resolver.new(sources), sites = List<Site>()
  for source, file in sources {
    for call in file.module.calls {
      callee = resolver.callee(source, call) else continue
      slots =
        landing.land(call.arguments, callee.parameters, callee.is_receiver_written) else continue
      sites.push(Site { source, call, callee, slots })
    }
  }

  sites
}
