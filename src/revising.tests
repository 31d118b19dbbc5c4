// What the student is told after deleting a sentence, or only a part of one.
import ./journal
import ./progress
import ./report
import ./tracker
import ./typist { Typist, typing }
import ./verdicts { Finding }

const title = "Words I fought with\n===================\n\n"

const nothing_to_practice =
  title + "No word put up a fight this time, so there's nothing to practice.\n"

const preamble =
  title + "Finished writing hides the work that went into it. Here's some of yours.\n\n"

const friend_to_practice = preamble + """
  Worth a little practice
  -----------------------
  ie and ei
    friend          fr[ie]nd            2 tries
    Tip: It's often ie, and often ei after c.

  """

fn Typist.findings(self) -> List<Finding> {
  tracker.follow(@edits).flat_map(episode => verdicts.judge(episode))
}

fn Typist.practice(self) -> Text { report.write(progress.hard_words(@findings()), false) }
fn Typist.attempts(self) -> Text { journal.write(@findings()) }

fn Typist.retype(edit self, passage: Str, keys: Str) {
  @cut(passage)
  @press(keys)
}

fn at_the_beach() -> Typist {
  var student = typing("I woke. The beach was beutiful today. We left.")
  student.flag("beutiful")
  student
}

test "a sentence that's rewritten in two goes is deleted" {
  var student = at_the_beach()
  student.retype("beutiful today.", "Rain fell.")
  student.cut("The beach was ")
  expect student.practice() == nothing_to_practice
  expect student.attempts() == "rewritten  5 words in deleted sentences\n"
}

test "a struggle among the words typed between two goes still shows" {
  var student = typing("I woke. My frend<<<iend came home early. We left.")
  student.retype("My friend ", "Rain fell becos<<ause of clouds. ")
  student.cut("came home early. ")
  expect student.attempts()
    == "struggle   becos → because\nrewritten  5 words in deleted sentences\n"
}

test "replacing only the back of a sentence sets its hard word aside" {
  var student = at_the_beach()
  student.retype("beutiful today.", "nice.")
  expect student.practice() == preamble + """
    Words you set aside
    -------------------
    You reached for these, and they're still yours to use.
      beautiful (a guess): you wrote "nice" instead

    """
}

test "deleting only the front of a sentence keeps its fight" {
  var student = typing("I woke. My frend<<<iend said I ran home.")
  student.cut("My friend said ")
  expect student.practice() == friend_to_practice
}

test "a word that's typed again in its place hasn't gone" {
  var student = typing("I woke. My frend came home.")
  var steps = [("frend came home.", "friend came home."), ("My", "Our")]
  if each(false, true) { steps.reverse() }
  for (passage, keys) in steps { student.retype(passage, keys) }
  expect student.practice() == friend_to_practice
}
