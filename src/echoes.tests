// A deleted word's old spelling comes again, in what's typed in its place.
import ./journal
import ./tracker
import ./typist { Typist, built_in, typing }
import ./verdicts { Finding }

fn Typist.findings(self) -> List<Finding> {
  tracker.follow(@edits, built_in).episodes.flat_map(episode => verdicts.judge(episode, built_in))
}

fn Typist.attempts(self) -> Text { journal.write(@findings()) }

fn Typist.retype(edit self, passage: Str, keys: Str) {
  @cut(passage)
  @press(keys)
}

test "a fight stays when its old spelling follows" {
  expect typing("It was to <<<too hot to play.").attempts() == "struggle  to → too\n"
}

test "so does one with later words, a finger slip, and one that took more tries" {
  var student = typing("I no there ")
  student.retype("no there ", "know there is no time. We saw teh ")
  student.retype("teh ", "the dog and teh cat. My frend ")
  student.retype("frend ", "freind ")
  student.retype("freind ", "friend and her freind came.")
  expect student.attempts() == """
    struggle     no → know
    finger slip  teh → the
    struggle     frend → freind → friend

    """
}

test "a word that comes back first, a deleted neighbor and a new sentence make no fight" {
  var student = typing("I want to <<<you to come. It was too hot to ")
  student.retype("too hot to ", "to play out in the sun. To be fair it rained.")
  student.retype("To be fair it rained.", "Two dogs came to us.")
  expect student.attempts() == """
    change of mind  too
    change of mind  hot
    rewritten       5 words in deleted sentences

    """
}
