// Mending a word into one that sounds like it.
import ./journal
import ./tracker
import ./typist { Typist, built_in, typing }
import ./verdicts { Finding }

fn Typist.findings(self) -> List<Finding> {
  tracker.follow(@edits, built_in).episodes.flat_map(episode => verdicts.judge(episode, built_in))
}

fn Typist.retype(edit self, passage: Str, keys: Str) {
  @cut(passage)
  @press(keys)
}

test "a sound-alike is a struggle, however little its letters agree" {
  student = typing(
    "We past <<<<<passed the shop. Our team one <<<<won it. We had a guessed <<<<<<<<guest at home."
  )
  expect journal.write(student.findings())
    == "struggle  past → passed\nstruggle  one → won\nstruggle  guessed → guest\n"
}

test "so it is in the other direction, and when it's mended later" {
  var student = typing("We ran passed the shop. We had won dog.")
  student.retype("passed", "past")
  student.retype("won", "one")
  expect journal.write(student.findings()) == "struggle  passed → past\nstruggle  won → one\n"
}
