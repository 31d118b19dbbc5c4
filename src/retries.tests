// Retries that aren't typed in the hole that the misspelling alone left.
import ./journal
import ./tracker
import ./typist { Typist, typing }
import ./verdicts { Finding }

fn Typist.findings(self) -> List<Finding> {
  tracker.follow(@edits).episodes.flat_map(episode => verdicts.judge(episode))
}

// Each fight's attempts, as in "frend>friend".
fn Typist.fights(self) -> List<Text> {
  fought = @findings().filter(finding => finding.verdict.is_fight())
  fought.map(fight => fight.attempts.map(attempt => attempt.spelling).join(">"))
}

test "a word that's typed beside its misspelling is a retry" {
  var student = typing("My frend came. ")
  student.flag("frend")
  student.press_after("frend", " friend")
  student.cut("frend ")
  expect journal.write(student.findings()) == "struggle  frend (flagged) → friend\n"
}

test "a word that's typed after its misspelling was wiped out with later words is a retry" {
  var student = typing("He left his nife in the box ")
  student.flag("nife")
  student.cut("nife in the box ")
  student.press("knife at home.")
  expect student.fights() == ["nife>knife"]
}
