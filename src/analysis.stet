// Checks every call in a set of sources.
import ./fit { Vocabulary }
import ./habits { Habits }
import ./landing { Landing }
import ./ordering { Margin }
import ./resolver { Callee, Id, Resolver }
import ./source { Source }
import ./suggestion { Question, Suggestion }
import ./syntax { Call }

// A call whose function is known.
pub data Site { source: Size, call: Call, callee: Callee, slots: List<Landing> }

// The site, like each example in the suggestion's votes, is an index in the analysis's sites.
pub data Finding { site: Size, suggestion: Suggestion }

pub data Analysis {
  sites: List<Site>,          // Every call that was checked.
  suspicious: List<Finding>,  // The greatest gain comes first.
}

pub fn analyze(sources: [Source], margin: Margin) -> Analysis {
  sites = resolved_sites(sources)
  var suspicious = List<Finding>()
  for callers in callers_by_function(sites) { suspicious.append(judge(callers, sites, margin)) }
  suspicious.sort_by(finding => (-finding.suggestion.gain, finding.site))
  Analysis { sites, suspicious }
}

// A function that's also used as a method has other parameters there, so those callers are apart.
fn callers_by_function(sites: [Site]) -> List<List<Size>> {
  var groups = Map<(Id, Size), List<Size>>()
  for caller, site in sites {
    groups.get_or_insert((site.callee.id, site.callee.parameters.size), []).push(caller)
  }

  groups.values()
}

// Checks all the calls of one function, each in the light of the others.
fn judge(callers: [Size], sites: [Site], margin: Margin) -> List<Finding> {
  vocabulary = Vocabulary.of(sites[callers[0]].callee.parameters.map(parameter => parameter.name))
  var habits = Habits.new()
  for caller in callers {
    habits.record(caller, sites[caller].call.arguments, sites[caller].slots)
  }

  callers.filter_map(caller => {
    site = sites[caller]
    question = Question {
      caller,
      arguments: site.call.arguments,
      slots: site.slots,
      vocabulary,
      habits,
    }

    Finding { site: caller, suggestion: try question.suggest(margin) }
  })
}

fn resolved_sites(sources: [Source]) -> List<Site> {
  var resolver = Resolver.new(sources), sites = List<Site>()
  for source, file in sources {
    for call in file.module.calls {
      callee = resolver.callee(source, call) else continue
      slots =
        landing.land(call.arguments, callee.parameters, callee.is_receiver_written) else continue
      sites.push(Site { source, call, callee, slots })
    }
  }

  sites
}
