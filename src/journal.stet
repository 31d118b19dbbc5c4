// Lists every word that took more than one go, with each attempt, for a tutor or a curious student.
import unicode
import ./episodes { Attempt }
import ./verdicts { Finding, Verdict }

pub fn write(findings: [Finding]) -> Text {
  var rows = List<List<Text>>()
  for finding in findings {
    if finding.verdict == :rewritten { continue }
    if finding.verdict == :smooth and finding.attempts.size == 1 { continue }
    trail = finding.attempts.map(describe).join(" → ")
    rows.push([label(finding.verdict), trail + outcome(finding.verdict)])
  }

  // These are only counted, since a list of them would read as a list of mistakes.
  rewritten = findings.count(finding => finding.verdict == :rewritten)
  if rewritten > 0 {
    rows.push([label(:rewritten), "{rewritten.with_noun("word", "words")} in deleted sentences"])
  }

  if rows.is_empty() { return "Every word went down in one go.\n" }
  unicode.format_table(rows, [:left, :left])
}

table label(verdict: Verdict) -> Str {
  :smooth or :reworded => "change of mind"
  :slip                => "finger slip"
  :struggle            => "struggle"
  :given_up(_)         => "set aside"
  :rewritten           => "rewritten"
}

fn describe(attempt: Attempt) -> Text {
  var notes = List<Text>()
  if attempt.kind != :typed { notes.push(attempt.kind.name) }
  if attempt.is_flagged { notes.push("flagged") }
  if attempt.pauses > 0 { notes.push(attempt.pauses.with_noun("pause", "pauses")) }
  if notes.is_empty() { attempt.spelling } else { "{attempt.spelling} ({notes.join(", ")})" }
}

fn outcome(verdict: Verdict) -> Text {
  if verdict is :given_up(some(replacement)) { ", replaced by \"{replacement}\"" } else { "" }
}
