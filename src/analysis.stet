// Checks every call in a set of sources.
import ./fit { Vocabulary }
import ./habits { Habits }
import ./landing { Landing }
import ./ordering { Margin }
import ./resolver { Callee, Id, Resolver }
import ./source { Source }
import ./suggestion { Question, Suggestion }
import ./syntax { Call }

// A call whose function is known.
pub data Site { source: Size, call: Call, callee: Callee, slots: List<Landing> }

// The site, like each example in the suggestion's votes, is an index in the analysis's sites.
pub data Finding { site: Size, suggestion: Suggestion }

// Each list of findings has the greatest gain first.
pub data Analysis {
  sites: List<Site>,  // Every call that was checked.
  suspicious: List<Finding>,
  deliberate: List<Finding>,
}

pub fn analyze(sources: [Source], margin: Margin) -> Analysis {
  sites = resolved_sites(sources)
  var findings = List<Finding>()
  for callers in callers_by_function(sites) { findings.append(judge(callers, sites, margin)) }
  findings.sort_by(finding => (-finding.suggestion.gain, finding.site))
  suspicious = findings.filter(finding => not is_deliberate(finding, sites))
  deliberate = findings.filter(finding => is_deliberate(finding, sites))
  Analysis { sites, suspicious, deliberate }
}

fn Site.is_recursive(self) -> Bool {
  @callee.id.source == @source and @call.within == @callee.id.index
}

// A function that hands its own parameters back to itself in other places means to, as in
// `search(-beta, -alpha)`. An argument that gains nothing by moving only makes room.
fn is_deliberate(finding: Finding, sites: [Site]) -> Bool {
  site = sites[finding.site]
  site.is_recursive() and finding.suggestion.moves.all(move => {
    origin = site.call.arguments[move.argument].name_parts.first()
    origin == site.callee.parameters[move.to].name or move.after.points() <= move.before.points()
  })
}

// A function that's also used as a method has other parameters there, so those callers are apart.
fn callers_by_function(sites: [Site]) -> List<List<Size>> {
  var groups = Map<(Id, Size), List<Size>>()
  for caller, site in sites {
    groups.get_or_insert((site.callee.id, site.callee.parameters.size), []).push(caller)
  }

  groups.values()
}

// Checks all the calls of one function, each in the light of the others.
fn judge(callers: [Size], sites: [Site], margin: Margin) -> List<Finding> {
  vocabulary = Vocabulary.of(sites[callers[0]].callee.parameters.map(parameter => parameter.name))
  var habits = Habits.new()
  for caller in callers {
    // A function's calls to itself may swap on purpose, so they set no example.
    site = sites[caller]
    if not site.is_recursive() { habits.record(caller, site.call.arguments, site.slots) }
  }

  callers.filter_map(caller => {
    site = sites[caller]
    question = Question {
      caller,
      arguments: site.call.arguments,
      slots: site.slots,
      vocabulary,
      habits,
    }

    Finding { site: caller, suggestion: try question.suggest(margin) }
  })
}

fn resolved_sites(sources: [Source]) -> List<Site> {
  var resolver = Resolver.new(sources), sites = List<Site>()
  for source, file in sources {
    for call in file.module.calls {
      callee = resolver.callee(source, call) else continue
      slots =
        landing.land(call.arguments, callee.parameters, callee.is_receiver_written) else continue
      sites.push(Site { source, call, callee, slots })
    }
  }

  sites
}
