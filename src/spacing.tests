// A space is left out, added or misplaced, and then put right.
import ./lexicon
import ./typist { Typist, built_in, drafting, findings_of, marks_of, typing }

type Way = in_place | backspaced | selected | suggested | suggested_with_its_neighbors

fn respacing(wrong: Str, right: Str, way: Way, is_flagged: Bool) -> Typist {
  var student = typing("I woke. Sam {wrong} ")
  if way != :backspaced { student.press("zooms.") }
  start = "I woke. Sam ".size
  if is_flagged {
    for piece in wrong.words().filter(word => not built_in.is_word(word)) { student.flag(piece) }
  }

  match way {
    :in_place => {
      student.caret = start + wrong.size
      student.correct(wrong, right)
    }
    :backspaced => {
      same = List.filled_by(min(wrong.size, right.size), at => wrong[at] == right[at]).find(false)
      kept = same else panic("they differ")
      student.press("<".repeat(wrong.size + 1 - kept) + "{right[kept..]} zooms.")
    }
    :selected => {
      student.change(:typed, start, wrong.size, "")
      student.press(right)
    }
    :suggested => student.change(:suggested, start, wrong.size, right)
    :suggested_with_its_neighbors => student.accept("Sam {wrong} zooms", "Sam {right} zooms")
  }

  student
}

fn fights_in(student: Typist) -> List<Text> {
  findings_of(student).filter(use => use.verdict.is_fight()).map(fight => fight.spelling else "?")
}

// The program's own words, and some that it doesn't know.
fn vocabulary() -> List<Text> {
  built_in.words().sorted() + ["crocodile", "rainbow", "volcano"]
}

// Two words, with a space at each of these places among their letters.
data Spacing { first: u16, second: u16, spaces: List<u8>, way: Way, is_flagged: Bool }

test "changing only spaces is never a fight, whatever the words" (drawn: List<Spacing>, seed: u16) {
  words = vocabulary()
  for number, Spacing { first, second, spaces, way, is_flagged } in drawn {
    one = words[(Int(first) + Int(seed) * 31 + number * 101) % words.size]
    other = words[(Int(second) + Int(seed) * 17 + number * 211) % words.size]
    letters = (one + other).replace("'", "")
    places = spaces.first_items(2).map(place => 1 + Int(place) % (letters.size - 1))
    var wrong = ""
    for at in 0..letters.size {
      if places.has(at) { wrong.add(" ") }
      wrong.add(letters[at..at + 1])
    }

    right = "{one} {other}".replace("'", "")
    if wrong == right { continue }
    expect (wrong, right, fights_in(respacing(wrong, right, way, is_flagged))) == (wrong, right, [])
  }
}

test "nor is it for any hard word, or where it makes a sound-alike" {
  hard = vocabulary().filter(word => lexicon.is_tricky(word) and not word.has('\''))
  pairs = hard.flat_map(word => [("the{word}", "the {word}"), ("{word[..2]} {word[2..]}", word)])
    + [("to o", "too"), ("h our", "hour"), ("k night", "knight"), ("too ften", "to often")]
  way = each(Way.all)
  expect pairs.filter(pair => not fights_in(respacing(pair.0, pair.1, way, true)).is_empty()) == []
}

const also_misspelled: List<(Text, Text, Text)> = [
  ("myfrend", "my friend", "friend"),
  ("frendcame", "friend came", "friend"),
  ("toskool", "to school", "school"),
  ("wudremember", "would remember", "would"),
  ("beu tiful", "beautiful", "beautiful"),
  ("croca dile", "crocodile", "crocodile"),
  ("be cos", "because", "because"),
  ("myf rend", "my friend", "friend"),
]

test "a misspelling that's mended along with a space is a fight, with that word alone" {
  (wrong, right, word) = each(also_misspelled)
  expect fights_in(respacing(wrong, right, each(Way.all), each(false, true))) == [word]
}
