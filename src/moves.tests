// Sentences that are moved by pasting a copy, and then deleting the original.
import ./journal
import ./tracker
import ./typist { Typist, typing }
import ./verdicts

fn Typist.attempts(self) -> Text {
  journal.write(tracker.follow(@edits).episodes.flat_map(episode => verdicts.judge(episode)))
}

const sentence = "My friend came round. "
const fight = "struggle  frend → friend\n"

fn with_a_copy() -> Typist {
  var student = typing("I woke up. My frend<<<iend came round. We ate lunch. ")
  student.paste(sentence)
  student
}

test "a sentence that's copied and then deleted keeps its fight" {
  var student = with_a_copy()
  student.cut(sentence)
  expect student.attempts() == fight
}
