// Checks every call in a set of sources.
import ./fit { Vocabulary }
import ./landing { Landing }
import ./ordering { Margin }
import ./resolver { Callee, Resolver }
import ./source { Source }
import ./suggestion { Suggestion }
import ./syntax { Call }

// A call whose function is known.
pub data Site { source: Size, call: Call, callee: Callee, slots: List<Landing> }

pub data Finding { site: Site, suggestion: Suggestion }

pub data Analysis {
  suspicious: List<Finding>,  // The greatest gain comes first.
  checked_count: Size,
}

pub fn analyze(sources: [Source], margin: Margin) -> Analysis {
  sites = resolved_sites(sources)
  var suspicious = List<Finding>()
  for site in sites {
    if judge(site, margin) is some(finding) { suspicious.push(finding) }
  }

  suspicious.sort_by(finding => -finding.suggestion.gain)
  Analysis { suspicious, checked_count: sites.size }
}

fn judge(site: Site, margin: Margin) -> Finding? {
  vocabulary = Vocabulary.of(site.callee.parameters.map(parameter => parameter.name))
  better = try suggestion.suggest(site.call.arguments, site.slots, vocabulary, margin)
  Finding { site, suggestion: better }
}

fn resolved_sites(sources: [Source]) -> List<Site> {
  var resolver = Resolver.new(sources), sites = List<Site>()
  for source, file in sources {
    for call in file.module.calls {
      callee = resolver.callee(source, call) else continue
      slots =
        landing.land(call.arguments, callee.parameters, callee.is_receiver_written) else continue
      sites.push(Site { source, call, callee, slots })
    }
  }

  sites
}
