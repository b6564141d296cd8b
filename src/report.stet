// Words an analysis for the person who ran the command.
import printf
import ./acceptance { Review, Suspect }
import ./analysis { Analysis, Finding, Site }
import ./names { Name }
import ./source { Source }
import ./suggestion { Move, Suggestion }
import ./syntax { Call }

pub fn text(found: Analysis, review: Review, sources: [Source]) -> Text {
  suspicious = review.suspects.map(suspect => {
    describe(suspect.finding, found.sites, sources) + shortfall(suspect)
  })

  deliberate = found.deliberate.map(finding => describe(finding, found.sites, sources))
  var lines = section("Suspicious calls", suspicious)
  lines.append(section("Deliberate swaps, where a function calls itself", deliberate))
  lines.append(unused_section(review))
  lines.push(summary(found, review, sources))

  // Names and code come from other people's files, and mustn't be able to drive the terminal.
  lines.map(line => printf.replace_control_chars(line) + "\n").join("")
}

// Returns what to append to the accept file. Its first line mustn't run on from the file's last.
pub fn lacking_lines(review: Review) -> Text {
  if review.lacking.is_empty() { return "" }
  start = if review.file is some(file) and file.ends_mid_line { "\n" } else { "" }
  start + review.lacking.map(line => line + "\n").join("")
}

fn section(title: Str, paragraphs: [List<Text>]) -> List<Text> {
  if paragraphs.is_empty() { return [] }
  var lines: List<Text> = ["{title}:", ""]
  for paragraph in paragraphs { lines.append(paragraph + [""]) }
  lines
}

fn unused_section(review: Review) -> List<Text> {
  file = review.file else return []
  if review.unused.is_empty() { return [] }
  lines = review.unused.map(entry => "{file.name}:{entry.number}: {entry.line}")
  section("Unused accept lines", [lines])
}

fn describe(finding: Finding, sites: [Site], sources: [Source]) -> List<Text> {
  site = sites[finding.site]
  call = site.call
  gain = finding.suggestion.gain.with_noun("point")
  callee_place = "{sources[site.callee.id.source].name}:{site.callee.line}"
  var lines: List<Text> = [
    "{place_of(site, sources)}: another order is better by {gain}",
    "  written: {call_text(call, call.arguments.map(argument => argument.text))}",
    "  better:  {call_text(call, finding.values)}",
    "  reaches: {site.callee.name} at {callee_place}",
  ]
  for move in finding.suggestion.moves { lines.append(explain(move, site, sites, sources)) }
  if guessed_values(finding.suggestion, call) is some(values) {
    lines.push("  check by hand: names don't say where these go: {values.join(", ")}")
  }

  lines
}

fn shortfall(suspect: Suspect) -> List<Text> {
  if suspect.allowed == 0 { return [] }
  share = "{suspect.allowed.with_commas()} of these {suspect.copies.with_commas()} calls"
  ["  not accepted: the list allows {share}"]
}

// Once an unsettled argument has to move, the places of all of them are a guess, unless they're all
// written alike.
fn guessed_values(better: Suggestion, call: Call) -> List<Text>? {
  if not better.moves.any(move => better.unsettled.has(move.argument)) { return none }
  values = better.unsettled.map(argument => call.arguments[argument].text)
  if values.all(value => value == values[0]) { none } else { values }
}

fn place_of(site: Site, sources: [Source]) -> Text {
  "{sources[site.source].name}:{site.call.line}:{site.call.column}"
}

fn call_text(call: Call, values: [Text]) -> Text {
  var arguments = List<Text>()
  for at, argument in call.arguments {
    arguments.push(match argument.passing {
      :position => values[at]
      :keyword(name) => "{name}={values[at]}"
      :star => "*{values[at]}"
      :double_star => "**{values[at]}"
    })
  }

  "{call.callee_text}({arguments.join(", ")})"
}

fn explain(move: Move, site: Site, sites: [Site], sources: [Source]) -> List<Text> {
  argument = site.call.arguments[move.argument]
  from = site.callee.parameters[move.from].name
  to = site.callee.parameters[move.to].name
  heading = "  move {argument.text} from {from} to {to}"
  if Name.of(argument.name_parts) is none {
    return [heading, "    it has no informative name, and only makes room"]
  }

  Move { before, after, .. } = move
  var lines: List<Text> = [
    heading,
    "    {signed(after.name_fit - before.name_fit)} its name fits {to} {after.name_fit}%, "
      + "and {from} {before.name_fit}%",
  ]
  if after.votes.total > 0 {
    example = after.votes.example.map(other => " (as at {place_of(sites[other], sources)})") else ""
    lines.push(
      "    {signed(after.vote_points - before.vote_points)} it's {to} in {after.votes.count} "
        + "of {after.votes.total.with_noun("other call")}{example}, and {from} in {before.votes.count}"
    )
  }

  lines
}

fn signed(points: Int) -> Text {
  if points < 0 { "{points}" } else { "+{points}" }
}

fn summary(found: Analysis, review: Review, sources: [Source]) -> Text {
  call_count = sources.sum(source => source.module.calls.size)
  suspicious = review.suspects.size
  accepted = found.suspicious.size - suspicious
  deliberate = found.deliberate.size
  "Checked {found.sites.size.with_commas()} of {call_count.with_noun("call")} in "
    + "{sources.size.with_noun("file")}: {suspicious.with_commas()} suspicious"
    + (if review.file is none { "" } else { ", {accepted.with_commas()} accepted" })
    + if deliberate > 0 { ", and {deliberate.with_noun("deliberate swap")}." } else { "." }
}
