// A word is put right, and then goes back to a spelling that it had before.
import server/scenarios
import ./printouts { practicing, second_look }
import ./progress
import ./runs { practice_with, printed, with_tool }
import ./typist { Typist, typing }

// Each line has a word, and then misspellings of it. Any one of those makes a fight.
const families = """
  believe beleive beleve belive
  friend frend freind
  which wich whitch
  said sed
  would wud wuld
  government goverment guvernment
  knowledge nolij knowlege
  thought thort
  until untill
  """

type Fate = kept | replaced | deleted
data Try { pick: u8, is_suggested: Bool }

fn Typist.retry(edit self, was: Str, now: Str, is_suggested: Bool) {
  if is_suggested { return @change(:suggested, "So ".size, was.size, now) }
  @change(:typed, "So ".size, was.size + 1, "")
  @press("{now} ")
}

test "whatever is tried between, a word that goes back is one fight with the right one" (
  family: u8,
  first: u8,
  before: List<Try>,
  is_suggested: Bool,
  after: List<Try>,
  is_flagged: Bool,
  fate: Fate,
) {
  spellings = families.lines()[Int(family) % families.lines().size].words().list()
  (right, wrong) = (spellings[0], spellings[1 + Int(first) % (spellings.size - 1)])
  var student = typing("So {wrong} ran."), trail: List<Str> = [wrong]
  if is_flagged { student.flag(wrong) }
  drawn = before.first_items(2) + [Try { pick: 0, is_suggested }] + after.first_items(3)
  for tried in drawn {
    (was, now) = (trail[trail.size - 1], spellings[Int(tried.pick) % spellings.size])
    if now == was { continue }
    student.retry(was, now, tried.is_suggested and now == right)
    trail.push(now)
  }

  if trail.last() != wrong {
    student.retry(trail[trail.size - 1], wrong, false)
    trail.push(wrong)
  }

  match fate {
    :kept => {}
    :replaced => student.retry(wrong, "zap", false)
    :deleted => student.cut("{wrong} ")
  }

  listed = student.hard_words()
  standing: progress.Standing = if fate == :replaced { :set_aside("zap") } else { :practicing }
  expect (
    trail,
    listed.map(word => (word.spelling, word.is_guess, word.standing, word.attempts.size)),
  ) == (trail, [("{right}", false, standing, trail.size)])
}

test "going back makes no fight of a slip, or of a word that was right at first" {
  expect typing("I saw {each("teh «the «teh", "wrold «world «wrold")} go.").marks() == []
  expect typing("I saw a house «horse «house go.").marks() == []
}

test "Undo may bring back a misspelling that was put right" {
  var student = typing("I beleive «believe ")
  student.cut("believe ")
  student.paste("beleive ")
  expect student.marks() == ["struggle  beleive → believe → beleive (pasted)"]
}

test "going back to the first spelling leaves the fight" with scenarios {
  var student = typing("I beleive «believe «beleive you.")
  if each(false, true) { student.flag("beleive") }
  expected = practicing + """
    ie and ei
      believe         bel[ie]ve           3 tries
      Tip: It's often ie, and often ei after c.

    """
  with_tool(() => {
    expect printed("practice", [student]) == expected
    expect practice_with("volcano", [student])
      == "{expected}\n{second_look}\n  believe (a guess): you wrote \"beleive\"\n"
  })
}

test "going back to a misspelling takes away the word's fluency" with scenarios {
  first = typing("My frend «friend came. My friend sat. My friend ate. My friend left. ")
  var later = typing("My freind «friend «freind came.")
  later.flag("freind")
  with_tool(() => {
    expect printed("practice", [first, later]) == practicing + """
      ie and ei
        friend          fr[ie]nd            5 tries
        Tip: It's often ie, and often ei after c.

      """
  })
}
