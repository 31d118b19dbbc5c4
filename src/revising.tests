// Essays, and ways to revise them, that the tests of deleted sentences share.
import ./typist { Typist, typing }

pub fn at_the_beach() -> Typist {
  var student = typing("I woke. The beach was beutiful today. We left.")
  student.flag("beutiful")
  student
}

pub fn liked_the_beach() -> Typist {
  var student = typing("I woke. We liked the beutiful beach. Dad left.")
  student.flag("beutiful")
  student
}

// Where a sentence stands in the essay.
pub table Place | before: Str                  | after: Str {
  alone         | ""                           | ""
  first         | ""                           | " We left becos<<ause of it."
  middle        | "I woke becos<<ause of it. " | " Becos<<ause of it we left."
  own_line      | "I woke\n"                   | "\nWe left."
  last          | "I woke becos<<ause of it! " | ""
}

// What's typed between two deletions.
pub table Phrase | keys: Str {
  nothing        | ""
  word           | " snow "
  lookalike      | " Then "
  sentence       | " Rain fell. "
  fight          | " becos<<ause "
  wiped_fight    | " it rained becos<<<<<because of clouds. "
}

pub data Go { start: u8, length: u8, phrase: Phrase }

pub const doomed_keys = "My frend<<<iend saw the enormus<<<<<<<big beutiful<<<<<<<<beautiful shore"
pub const doomed_text = "My friend saw the big beautiful shore"

// Deletes the `size` characters at `start` in these goes, and then deletes whatever they've left.
pub fn delete_in_goes(edit student: Typist, start: Int, size: Int, goes: [Go]) {
  var is_doomed = List.filled_by(student.text.size, index => start <= index < start + size)
  for go in goes + List.filled(size, Go { start: 0, length: 255, phrase: :nothing }) {
    left = List.filled_by(student.text.size, index => index).filter(index => is_doomed[index])
    if left.is_empty() { return }
    from = left[Int(go.start) % left.size]
    reach = is_doomed[from..].first_items(Int(go.length) + 1)
    count = reach.find(false) else reach.size
    student.change(:typed, from, count, "")
    student.press(go.phrase.keys)
    is_doomed.replace_range(from, from + count, List.filled(student.caret - from, false))
  }
}

// The view names just the other fights, and counts the doomed words, with the one that was given
// up.
pub fn only_other_fights(student: Typist) -> Text {
  fights = Text.from_chars(student.text).count("ecause")
  "struggle   becos → because\n".repeat(fights) + "rewritten  8 words in deleted sentences\n"
}
