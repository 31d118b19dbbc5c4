// Retries that aren't typed in the hole that the misspelling alone left.
import ./typist { Typist, typing }

// Each fight's attempts, as in "frend>friend".
fn Typist.trails_of_fights(self) -> List<Text> {
  @fights().map(fight => fight.attempts.map(attempt => attempt.spelling).join(">"))
}

test "a word that's typed beside its misspelling is a retry" {
  var student = typing("My frend came. ")
  student.flag("frend")
  student.press_after("frend", " friend")
  student.cut("frend ")
  expect student.attempts() == "struggle  frend (flagged) → friend\n"
}

test "a word that's typed after its misspelling was wiped out with later words is a retry" {
  var student = typing("He left his nife in the box ")
  student.flag("nife")
  student.cut("nife in the box ")
  student.press("knife at home.")
  expect student.trails_of_fights() == ["nife>knife"]
}

const misspellings: List<(Text, Text)> = [
  ("frend", "friend"),
  ("nife", "knife"),
  ("untill", "until"),
  ("becos", "because"),
  ("goverment", "government"),
  ("crocadile", "crocodile"),
  ("dont", "don't"),
]

// How the right spelling is typed.
type Manner = straight_off | with_a_slip | after_a_stray_key | with_a_pause | with_a_break

fn Typist.write(edit self, word: Str, manner: Manner) {
  match manner {
    :straight_off => @press(word)
    :with_a_slip => @press("{word[..3]}q<{word[3..]}")
    :after_a_stray_key => @press("x<{word}")
    :with_a_pause => @press("~{word[..3]}~{word[3..]}")
    :with_a_break => @press("{word[..3]}{"~".repeat(30)}{word[3..]}")
  }
}

// What stands on each side of the word.
table Setting | before: Str      | after: Str {
  middle      | "I woke. So my " | " came home. We left."
  first       | "I woke. "       | " came home."
  last        | "We saw Mr. "    | ". We left."
  at_the_end  | "I woke. So my " | ""
}

fn fought_words(student: Typist) -> List<Text> {
  student.fights().map(fight => {
    trail = fight.attempts.map(attempt => "{attempt.spelling} {attempt.pauses}")
    "{fight.verdict} {trail.join(", ")}"
  })
}

test "typing a word beside its misspelling and deleting that is like deleting it first" (
  pick: u8,
  setting: Setting,
  manner: Manner,
  is_in_front: Bool,
  is_space_deleted: Bool,
  is_backspaced: Bool,
  is_reworded_later: Bool,
) {
  (wrong, right) = misspellings[Int(pick) % misspellings.size]
  space = each("", " ")
  var student = typing("{setting.before}{wrong}{setting.after}")
  var plain = copy student
  is_finished = setting != :at_the_end or (space == " " and not is_in_front)
  if is_finished { plain.press(" ") }
  plain.cut(wrong)
  plain.write(right, manner)

  start = setting.before.size
  student.caret = if is_in_front { start } else { start + wrong.size }
  if not is_in_front { student.press(space) }
  student.write(right, manner)
  if is_in_front { student.press(space) }

  size = wrong.size + if is_space_deleted { space.size } else { 0 }
  from = if is_in_front { start + right.size + space.size + wrong.size - size } else { start }
  student.caret = if is_backspaced { from + size } else { from }
  student.press((if is_backspaced { "<" } else { ">" }).repeat(size))
  student.press_after(right, " Sam")
  if is_reworded_later and setting == :first {
    student.cut(" Sam")
    student.cut("came home.")
    student.press("sang.")
  }

  expect fought_words(student) == fought_words(plain)

  // Even in its place, this is a finger that ran one key ahead and was stopped at once.
  if not is_finished and wrong == "dont" and manner != :with_a_pause { return }
  expect student.trails_of_fights() is [fight]
    and fight.starts_with(wrong)
    and fight.ends_with(right)
}

type WordCount = Int where 0 <= it <= 7

test "the first word that's typed after a wipe is a retry, however many words went and came" (
  pick: u8,
  manner: Manner,
  deleted: WordCount,
  added: WordCount,
  is_backspaced: Bool,
  is_first_word: Bool,
) {
  (wrong, right) = misspellings[Int(pick) % misspellings.size]
  later = [" came", " home", " with", " ripe", " plums", " last", " week"][..deleted].join("")
  var student = typing("I woke. {if is_first_word { "" } else { "So old my " }}{wrong}{later} now.")
  if not is_first_word and each(false, true) {
    student.cut("my ")
    student.press_after("woke", " up")
  }

  passage = wrong + later
  if is_backspaced {
    student.press_after(passage, "<".repeat(passage.size))
  } else {
    student.cut(passage)
  }

  student.write(right, manner)
  student.press([" sang", " ten", " jolly", " odd", " tunes", " all", " day"][..added].join(""))
  expect student.trails_of_fights() is [fight]
    and fight.starts_with(wrong)
    and fight.ends_with(right)
}

test "a word that's typed beside its misspelling may take tries of its own" {
  var student = typing("My frend{each("", " ")}freind<<<<<<friend came.")
  student.cut("frend")
  expect student.trails_of_fights() == ["frend>freind>friend"]
}

test "a neighbor is no retry unless it's newer, puts a misspelling right and was typed last" {
  var student = typing("My frend came.")
  match each(0..7) {
    0 => student.press_after("frend", " dog")
    1 => student.press_after("frend", " found")
    2 => student.press_after("frend", ", friend")
    3 => student = typing("My friend frend came.")
    4 => {
      student.press_after("frend", " friend")
      student.press_after("came", " home")
    }
    5 => {
      student.press_after("frend", " freind")
      student.flag("freind")
    }
    else => {
      student.press_after("frend", " ")
      student.paste("friend")
    }
  }

  student.flag("frend")
  student.cut("frend")
  expect student.trails_of_fights() == []
}

test "a misspelling may be deleted with other words, but not with its whole sentence" {
  (deleted, fights): (Str, List<Text>) =
    each(("frend came", ["frend>friend"]), ("frend came home.", []))
  var student = typing("I woke. frend came home. We left.")
  student.press_after("woke. ", "friend ")
  student.cut(deleted)
  student.press("sang.")
  expect student.trails_of_fights() == fights
}

test "a flag can be answered by typing the word beside itself in another case" {
  var student = typing("We saw paris today.")
  student.flag("paris")
  student.press_after("paris", " Paris")
  student.cut("paris ")
  expect student.followed().doubted.is_empty()
}

test "after a wipe, only the first word is a retry, and only if it puts the first old one right" {
  (deleted, keys) = each(
    ("frend came home early", "dog and friend left"),
    ("frend came home early", "found nothing much"),
    ("frend came home early", "sword<<<<<friend left"),
    ("my frend came home", "friend Jo left"),
    ("their was my frend", "there is no"),
  )
  var student = typing("I woke. So their was my frend came home early.")
  student.cut(deleted)
  student.press(keys)
  expect student.trails_of_fights() == []
}

test "a retry after a wipe goes with a deleted sentence, and keeps one that's only reworded" {
  var student = typing("I woke. My frend came home early. We left.")
  (deleted, keys, rest, opening, is_kept) = each(
    ("frend came home early.", "friend sang.", "My", "Our", true),
    ("frend came home early.", "Friend ships sail.", "My ", "", false),
    ("frend came home early.", "friend sang.", "My friend sang.", "", false),
    ("frend came home", "friend sang", "My friend sang early.", "Rain fell.", false),
  )
  for (passage, typed) in [(deleted, keys), (rest, opening)] {
    student.cut(passage)
    student.press(typed)
  }

  expect student.trails_of_fights() == if is_kept { ["frend>friend"] } else { List<Text>() }
}

test "a sentence that's wiped out whole starts afresh, even if its first word is put right" {
  ending = each(". We left.", "")
  var student = typing("I woke. Frend came home early{ending}")
  student.cut("Frend came home early")
  student.press("Friend sang")
  expect student.attempts() == "rewritten  4 words in deleted sentences\n"
}

test "in a rewording, a sound-alike is a retry only if the old word was flagged" {
  (deleted, is_rewording) = each(("their was snow outside", true), ("their was snow", false))
  var student = typing("I woke. So their was snow outside today.")
  is_flagged = each(false, true)
  if is_flagged { student.flag("their") }
  student.cut(deleted)
  student.press("there fell hail")
  expect student.trails_of_fights()
    == if is_flagged or not is_rewording { ["their>there"] } else { List<Text>() }
}
