// Decides which suspicious calls the list of reviewed ones accepts. That comes after the analysis,
// so an accepted call still counts as another caller.
import ./accept_file { AcceptFile, Entry }
import ./accept_line
import ./analysis { Analysis, Finding, Site }
import ./source { Source }

// A suspicious call that isn't accepted.
pub data Suspect {
  finding: Finding,
  line: Text,
  allowed: Int,  // How many times the list has its line.
  copies: Int,   // How many suspicious calls have that line.
}

pub data Review {
  file: AcceptFile?,
  suspects: List<Suspect>,  // In the analysis's order.
  unused: List<Entry>,      // In the file's order.
  lacking: List<Text>,      // What the file needs to accept the suspects too, sorted.
}

pub fn review(found: Analysis, sources: [Source], take file: AcceptFile?) -> Review {
  // A call leaves the report only if the file has exactly its line.
  claim every finding in found.suspicious {
    (any suspect in result.suspects { suspect.finding == finding })
      or (result.file is some(given) and any entry in given.entries {
        entry.line == accept_line.of(found.sites[finding.site], sources)
      })
  }

  claim result.file == old file
  claim result.suspects.map(suspect => suspect.finding)
    == kept(found.suspicious, flagged_lines(found, sources), listed_lines(result.file))
  claim result.lacking == lacking_lines(flagged_lines(found, sources), listed_lines(result.file))

  listed = listed_lines(file)
  flagged = flagged_lines(found, sources)
  suspects = suspects_among(found.suspicious, flagged, listed)
  unused = file.map(each => unused_among(each.entries, found.sites, sources)) else []
  Review { file, suspects, unused, lacking: lacking_lines(flagged, listed) }
}

fn listed_lines(file: AcceptFile?) -> List<Text> {
  file.map(given => given.entries.map(entry => entry.line)) else []
}

fn flagged_lines(found: Analysis, sources: [Source]) -> List<Text> {
  found.suspicious.map(finding => accept_line.of(found.sites[finding.site], sources))
}

// Every checked call counts, flagged or not, so that raising the margin makes no line unused.
fn unused_among(entries: [Entry], sites: [Site], sources: [Source]) -> List<Entry> {
  checked = sites.map(site => accept_line.of(site, sources))
  surplus(entries.map(entry => entry.line), checked).map(at => entries[at])
}

// `flagged` has each finding's line. If the list has too few copies of one, nothing says which call
// is new, so none of them is accepted.
fn suspects_among(findings: [Finding], flagged: [Text], listed: [Text]) -> List<Suspect> {
  proved require flagged.size == findings.size
  claim result.map(suspect => suspect.finding) == kept(findings, flagged, listed)
  claim every suspect in result {
    suspect.allowed < suspect.copies
      and suspect.allowed == listed.count_of(suspect.line)
      and suspect.copies == flagged.count_of(suspect.line)
      and any at, finding in findings { finding == suspect.finding and flagged[at] == suspect.line }
  }

  claim every at, finding in findings {
    listed.has(flagged[at]) or any suspect in result { suspect.finding == finding }
  }

  // No line accepts more calls than the list has copies of it, whatever else is listed.
  claim every line: Text {
    flagged.count_of(line) - result.count(suspect => suspect.line == line) <= listed.count_of(line)
  }

  listed_counts = counts_of(listed)
  flagged_counts = counts_of(flagged)
  var suspects = List<Suspect>()
  for at, finding in findings {
    invariant suspects.map(suspect => suspect.finding) == kept(findings[..at], flagged, listed)
    invariant every line: Text {
      is_covered(line, flagged, listed)
        or suspects.count(suspect => suspect.line == line) == flagged[..at].count_of(line)
    }

    line = flagged[at]
    allowed = listed_counts.get(line) else 0
    copies = flagged_counts.get(line) else 0
    if allowed < copies { suspects.push(Suspect { finding, line, allowed, copies }) }
  }

  suspects
}

spec fn is_covered(line: Text, flagged: [Text], listed: [Text]) -> Bool {
  listed.count_of(line) >= flagged.count_of(line)
}

// The findings whose lines aren't covered, unchanged and in order.
spec fn kept(findings: [Finding], flagged: [Text], listed: [Text]) -> [Finding] {
  last = findings.last() else return []
  at = findings.size - 1
  is_accepted = flagged.get(at) is some(line) and is_covered(line, flagged, listed)
  kept(findings[..at], flagged, listed) + if is_accepted { [] } else { [last] }
}

// With the lacking lines appended, the list accepts every call.
pub proof fn appending_accepts_all(
  findings: [Finding],
  flagged: [Text],
  listed: [Text],
  longer: [Text],
) {
  require flagged.size == findings.size
  claim if lacking_lines(flagged, listed) returns lacking and longer == listed + lacking {
    suspects_among(findings, flagged, longer).is_empty()
  }
}

fn lacking_lines(flagged: [Text], listed: [Text]) -> List<Text> {
  claim every line: Text {
    result.count_of(line) == max(flagged.count_of(line) - listed.count_of(line), 0)
  }

  surplus(flagged, listed).map(at => flagged[at]).sorted()
}

// Pairs each line with an equal one of the others, and returns the positions of those left over.
// Of equal lines, those are the later ones.
fn surplus(lines: [Text], others: [Text]) -> List<Size> {
  claim every at in result { at < lines.size }
  claim every at, line in lines {
    result.has(at) == (lines[..at].count_of(line) >= others.count_of(line))
  }

  claim every line: Text {
    result.count(at => lines.get(at) == line)
      == max(lines.count_of(line) - others.count_of(line), 0)
  }

  available = counts_of(others)
  var seen = Map<Text, Int>(), positions = List<Size>()
  for at, line in lines {
    invariant every each: Text { (seen.get(each) else 0) == lines[..at].count_of(each) }
    invariant every position in positions { position < at }
    invariant every done in 0..at {
      positions.has(done) == (lines[..done].count_of(lines[done]) >= others.count_of(lines[done]))
    }

    invariant every each: Text {
      positions.count(position => lines.get(position) == each)
        == max(lines[..at].count_of(each) - others.count_of(each), 0)
    }

    if (seen.get(line) else 0) >= (available.get(line) else 0) { positions.push(at) }
    seen.increment(line)
  }

  positions
}

fn counts_of(lines: [Text]) -> Map<Text, Int> {
  claim every line: Text { (result.get(line) else 0) == lines.count_of(line) }

  var counts = Map<Text, Int>()
  for line in lines { counts.increment(line) }

  counts
}
