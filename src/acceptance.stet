// Decides which suspicious calls the list of reviewed ones accepts. That comes after the analysis,
// so an accepted call still counts as another caller.
import ./accept_file { AcceptFile, Entry }
import ./accept_line
import ./analysis { Analysis, Finding, Site }
import ./source { Source }

// A suspicious call that isn't accepted.
pub data Suspect {
  finding: Finding,
  allowed: Int,  // How many times the list has its line.
  copies: Int,   // How many suspicious calls have that line.
}

pub data Review {
  file: AcceptFile?,
  suspects: List<Suspect>,  // In the analysis's order.
  unused: List<Entry>,      // In the file's order.
  lacking: List<Text>,      // What the file needs to accept the suspects too, sorted.
}

pub fn review(found: Analysis, sources: [Source], take file: AcceptFile?) -> Review {
  listed = file?.lines() else []
  flagged = found.suspicious.map(finding => accept_line.of(found.sites[finding.site], sources))
  suspects = suspects_among(found.suspicious, flagged, listed)
  unused = file.map(each => unused_among(each.entries, found.sites, sources)) else []
  Review { file, suspects, unused, lacking: lacking_lines(flagged, listed) }
}

// Every checked call counts, flagged or not, so that raising the margin makes no line unused.
fn unused_among(entries: [Entry], sites: [Site], sources: [Source]) -> List<Entry> {
  checked = sites.map(site => accept_line.of(site, sources))
  surplus(entries.map(entry => entry.line), checked).map(at => entries[at])
}

// `flagged` has each finding's line. If the list has too few copies of one, nothing says which call
// is new, so none of them is accepted.
fn suspects_among(findings: [Finding], flagged: [Text], listed: [Text]) -> List<Suspect> {
  listed_counts = counts_of(listed)
  flagged_counts = counts_of(flagged)
  var suspects = List<Suspect>()
  for at, finding in findings {
    allowed = listed_counts.get(flagged[at]) else 0
    copies = flagged_counts.get(flagged[at]) else 0
    if allowed < copies { suspects.push(Suspect { finding, allowed, copies }) }
  }

  suspects
}

fn lacking_lines(flagged: [Text], listed: [Text]) -> List<Text> {
  surplus(flagged, listed).map(at => flagged[at]).sorted()
}

// Pairs each line with an equal one of the others, and returns the positions of those left over.
// Of equal lines, those are the later ones.
fn surplus(lines: [Text], others: [Text]) -> List<Size> {
  available = counts_of(others)
  var seen = Map<Text, Int>(), positions = List<Size>()
  for at, line in lines {
    if (seen.get(line) else 0) >= (available.get(line) else 0) { positions.push(at) }
    seen.increment(line)
  }

  positions
}

fn counts_of(lines: [Text]) -> Map<Text, Int> {
  var counts = Map<Text, Int>()
  for line in lines { counts.increment(line) }

  counts
}
