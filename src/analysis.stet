// Checks every call in a set of sources.
import ./fit { Vocabulary }
import ./habits { Habits }
import ./landing { Landing }
import ./ordering { Margin }
import ./resolver { Callee, Id, Resolver }
import ./source { Source }
import ./suggestion { Question, Suggestion }
import ./syntax { Call }

// A call whose function is known.
pub data Site { source: Size, call: Call, callee: Callee, slots: List<Landing> }

// The site, like each example in the suggestion's votes, is an index in the analysis's sites.
pub data Finding { site: Size, suggestion: Suggestion, is_deliberate: Bool }

// Each list of findings has the greatest gain first.
pub data Analysis {
  sites: List<Site>,  // Every call that was checked.
  suspicious: List<Finding>,
  deliberate: List<Finding>,
}

// A finding has its call's own arguments, each once, and wins by the margin. Only a function's call
// to itself is excused as deliberate.
spec fn is_sound(finding: Finding, sites: [Site], margin: Margin) -> Bool {
  site = sites.get(finding.site) else return false
  is_permutation(finding.suggestion.values, site.call.arguments.map(argument => argument.text))
    and finding.suggestion.gain >= margin
    and (site.is_recursive() or not finding.is_deliberate)
}

pub fn analyze(sources: [Source], margin: Margin) -> Analysis {
  claim every finding in result.suspicious + result.deliberate {
    is_sound(finding, result.sites, margin)
  }

  claim every finding in result.deliberate { finding.is_deliberate }
  claim every finding in result.suspicious { not finding.is_deliberate }

  sites = resolved_sites(sources)
  var findings = List<Finding>()
  for callers in callers_by_function(sites) { findings.append(judge(callers, sites, margin)) }
  findings.sort_by(finding => (-finding.suggestion.gain, finding.site))
  suspicious = findings.filter(finding => not finding.is_deliberate)
  deliberate = findings.filter(finding => finding.is_deliberate)
  Analysis { sites, suspicious, deliberate }
}

fn Site.is_recursive(self) -> Bool {
  @callee.id.source == @source and @call.within == @callee.id.index
}

// A function that hands its own parameters back to itself in other places means to, as in
// `search(-beta, -alpha)`. An argument that gains nothing by moving only makes room.
fn is_deliberate(site: Site, better: Suggestion) -> Bool {
  site.is_recursive() and better.moves.all(move => {
    origin = site.call.arguments[move.argument].name_parts.first()
    origin == site.callee.parameters[move.to].name or move.after.points() <= move.before.points()
  })
}

// A function that's also used as a method has other parameters there, so those callers are apart.
fn callers_by_function(sites: [Site]) -> List<List<Size>> {
  var groups = Map<(Id, Size), List<Size>>()
  for caller, site in sites {
    groups.get_or_insert((site.callee.id, site.callee.parameters.size), []).push(caller)
  }

  groups.values()
}

// Checks all the calls of one function, each in the light of the others.
fn judge(callers: [Size], sites: [Site], margin: Margin) -> List<Finding> {
  claim every finding in result { is_sound(finding, sites, margin) }

  vocabulary = Vocabulary.of(sites[callers[0]].callee.parameters.map(parameter => parameter.name))
  var habits = Habits.new()
  for caller in callers {
    // A function's calls to itself may swap on purpose, so they set no example.
    site = sites[caller]
    if not site.is_recursive() { habits.record(caller, site.call.arguments, site.slots) }
  }

  callers.filter_map(caller => {
    site = sites[caller]
    question = Question {
      caller,
      arguments: site.call.arguments,
      slots: site.slots,
      vocabulary,
      habits,
    }

    better = try question.suggest(margin)
    Finding { site: caller, suggestion: better, is_deliberate: is_deliberate(site, better) }
  })
}

fn resolved_sites(sources: [Source]) -> List<Site> {
  var resolver = Resolver.new(sources), sites = List<Site>()
  for source, file in sources {
    for call in file.module.calls {
      callee = resolver.callee(source, call) else continue
      slots =
        landing.land(call.arguments, callee.parameters, callee.is_receiver_written) else continue
      sites.push(Site { source, call, callee, slots })
    }
  }

  sites
}
