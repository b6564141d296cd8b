// Decides which suspicious calls the list of reviewed ones accepts. That comes after the analysis,
// so an accepted call still counts as another caller.
import ./accept_file { AcceptFile }
import ./accept_line
import ./analysis { Analysis, Finding }
import ./source { Source }

// A suspicious call that isn't accepted.
pub data Suspect {
  finding: Finding,
  allowed: Int,  // How many times the list has its line.
  copies: Int,   // How many suspicious calls have that line.
}

pub data Review {
  file: AcceptFile?,
  suspects: List<Suspect>,  // In the analysis's order.
}

pub fn review(found: Analysis, sources: [Source], take file: AcceptFile?) -> Review {
  listed = file?.lines() else []
  flagged = found.suspicious.map(finding => accept_line.of(found.sites[finding.site], sources))
  Review { file, suspects: suspects_among(found.suspicious, flagged, listed) }
}

// `flagged` has each finding's line. If the list has too few copies of one, nothing says which call
// is new, so none of them is accepted.
fn suspects_among(findings: [Finding], flagged: [Text], listed: [Text]) -> List<Suspect> {
  listed_counts = counts_of(listed)
  flagged_counts = counts_of(flagged)
  var suspects = List<Suspect>()
  for at, finding in findings {
    allowed = listed_counts.get(flagged[at]) else 0
    copies = flagged_counts.get(flagged[at]) else 0
    if allowed < copies { suspects.push(Suspect { finding, allowed, copies }) }
  }

  suspects
}

fn counts_of(lines: [Text]) -> Map<Text, Int> {
  var counts = Map<Text, Int>()
  for line in lines { counts.increment(line) }

  counts
}
