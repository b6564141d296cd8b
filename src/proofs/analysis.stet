part of analysis

// Whether there's a finding for just the calls that have a suggestion.
spec fn are_findings_of(findings: [Finding], sites: [Site], verdicts: [Suggestion?]) -> Bool {
  (every finding in findings {
    verdicts.get(finding.site) is some(some(better))
      and better == finding.suggestion
      and sites.get(finding.site) is some(site)
      and finding.is_deliberate == site.excuses(better.moves)
  })
    and every at, verdict in verdicts {
      verdict is none or any finding in findings { finding.site == at }
    }
}

// Whether two calls differ only in the text and the names of their uninformative arguments.
spec fn Site.is_renaming_of(self, other: Site) -> Bool {
  @source == other.source
    and @callee == other.callee
    and @slots == other.slots
    and @call.within == other.call.within
    and @call.arguments.size == other.call.arguments.size
    and every at, argument in @call.arguments {
      parts = other.call.arguments[at].name_parts
      (argument.name_parts == parts and argument.local_to == other.call.arguments[at].local_to)
        or (Name.of(argument.name_parts) is none and Name.of(parts) is none)
    }
}

// Renaming any uninformative arguments, in any calls, changes no finding's order, gain, evidence or
// list. It holds both ways round, so it adds no finding either.
pub proof fn uninformative_names_are_no_evidence(sites: [Site], renamed: [Site], margin: Margin) {
  require sites.size == renamed.size
  require every at, site in sites { site.is_renaming_of(renamed[at]) }
  claim if findings_among(sites, margin) returns findings
      and findings_among(renamed, margin) returns others {
    every finding in findings {
      any other in others {
        other.site == finding.site
          and other.suggestion == finding.suggestion
          and other.is_deliberate == finding.is_deliberate
      }
    }
  }

  if findings_among(sites, margin) returns findings
      and findings_among(renamed, margin) returns others {
    if usages_of(sites) returns usages and usages_of(renamed) returns other_usages {
      prove every at in 0..sites.size { sites[at].usage() == renamed[at].usage() }
      prove identical(usages, other_usages)
      if scoring.suggestions(usages, margin) returns verdicts {
        prove are_findings_of(findings, sites, verdicts)
        prove every finding in findings {
          sites[finding.site].excuses(finding.suggestion.moves)
            == renamed[finding.site].excuses(finding.suggestion.moves)
        }

        prove every finding in findings {
          any other in others { other.site == finding.site }
        }
      }
    }
  }
}

// What `is_deliberate` returns.
spec fn Site.excuses(self, moves: [Move]) -> Bool {
  @is_recursive() and every move in moves {
    move.gain() <= 0
      or @is_parameter(move.argument)
      or (@call.arguments.get(move.argument) is some(argument)
        and argument.local_to == @callee.id.index
        and argument.name_parts is [name, ..]
        and @callee.parameters.get(move.to)?.name == name)
  }
}
