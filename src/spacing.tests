// A space is left out, added or misplaced, and then put right.
import server/scenarios
import ./lexicon
import ./printouts { friend_to_practice, preamble }
import ./runs { printed, with_tool }
import ./typist { Typist, built_in, typing }

type Way =
  | in_place
  | spaces_added_first
  | spaces_removed_first
  | backspaced
  | selected
  | suggested
  | suggested_with_its_neighbors

// Adds the spaces that `right` has, or removes those that it hasn't. They go by the letters that
// follow them.
fn Typist.change_spaces(edit self, start: Int, right: Str, is_adding: Bool) {
  wanted = right.cut(' ').1?.size else -1
  var letters = 0
  for at in reverse start..@text.size - " zooms.".size {
    if @text[at] != ' ' {
      letters += 1
      is_missing = letters == wanted and at > start and @text[at - 1] != ' '
      if is_adding and is_missing { @change(:typed, at, 0, " ") }
    } else if not is_adding and letters != wanted {
      @change(:typed, at, 1, "")
    }
  }
}

fn respacing(wrong: Str, right: Str, way: Way, is_flagged: Bool) -> Typist {
  var student = typing("I woke. Sam {wrong} ")
  if way != :backspaced { student.press("zooms.") }
  start = "I woke. Sam ".size
  if is_flagged {
    for piece in wrong.words().filter(word => not built_in.is_word(word)) { student.flag(piece) }
  }

  match way {
    :in_place => {
      student.caret = start + wrong.size
      student.correct(wrong, right)
    }
    :spaces_added_first | :spaces_removed_first => {
      for is_adding in [way == :spaces_added_first, way != :spaces_added_first] {
        student.change_spaces(start, right, is_adding)
      }

      // What's left is the misspelling, if there is one.
      respaced = Text.from_chars(student.text[start..student.text.size - " zooms.".size])
      student.caret = start + respaced.size
      student.correct(respaced, right)
    }
    :backspaced => {
      same = List.filled_by(min(wrong.size, right.size), at => wrong[at] == right[at]).find(false)
      kept = same else panic("they differ")
      student.press("<".repeat(wrong.size + 1 - kept) + "{right[kept..]} zooms.")
    }
    :selected => {
      student.change(:typed, start, wrong.size, "")
      student.press(right)
    }
    :suggested => student.change(:suggested, start, wrong.size, right)
    :suggested_with_its_neighbors => student.accept("Sam {wrong} zooms", "Sam {right} zooms")
  }

  student
}

fn fights_in(student: Typist) -> List<Text> {
  student.fights().map(fight => fight.spelling else "?")
}

// The program's own words, and some that it doesn't know.
fn vocabulary() -> List<Text> {
  built_in.words().sorted() + ["crocodile", "rainbow", "volcano"]
}

// Two words, with a space at each of these places among their letters.
data Spacing { first: u16, second: u16, spaces: List<u8>, way: Way, is_flagged: Bool }

test "changing only spaces is never a fight, whatever the words" (drawn: List<Spacing>, seed: u16) {
  words = vocabulary()
  for number, Spacing { first, second, spaces, way, is_flagged } in drawn {
    one = words[(Int(first) + Int(seed) * 31 + number * 101) % words.size]
    other = words[(Int(second) + Int(seed) * 17 + number * 211) % words.size]
    letters = (one + other).replace("'", "")
    places = spaces.first_items(2).map(place => 1 + Int(place) % (letters.size - 1))
    var wrong = ""
    for at in 0..letters.size {
      if places.has(at) { wrong.add(" ") }
      wrong.add(letters[at..at + 1])
    }

    right = "{one} {other}".replace("'", "")
    if wrong == right { continue }
    fights = fights_in(respacing(wrong, right, way, is_flagged))
    expect fights.map(word => "{wrong} > {right}, {way}: {word}") == []
  }
}

test "changing only spaces is no fight for any hard word, or where it makes a sound-alike" {
  hard = vocabulary().filter(word => lexicon.is_tricky(word) and not word.has('\''))
  pairs = hard.flat_map(word => [("the{word}", "the {word}"), ("{word[..2]} {word[2..]}", word)])
    + [
      ("to o", "too"),
      ("h our", "hour"),
      ("k night", "knight"),
      ("too ften", "to often"),
      ("begi nb ottle", "begin bottle"),
      ("fur iousis", "furious is"),
    ]
  way = each(Way.all)
  expect pairs.filter(pair => not fights_in(respacing(pair.0, pair.1, way, true)).is_empty()) == []
}

const also_misspelled: List<(Text, Text, Text)> = [
  ("myfrend", "my friend", "friend"),
  ("frendcame", "friend came", "friend"),
  ("toskool", "to school", "school"),
  ("wudremember", "would remember", "would"),
  ("untillthen", "until then", "until"),
  ("beu tiful", "beautiful", "beautiful"),
  ("croca dile", "crocodile", "crocodile"),
  ("be cos", "because", "because"),
  ("myf rend", "my friend", "friend"),
]

test "a misspelling that's mended along with a space is a fight, with that word alone" {
  (wrong, right, word) = each(also_misspelled)
  expect fights_in(respacing(wrong, right, each(Way.all), each(false, true))) == [word]
}

test "a space can be moved by typing a letter again on its other side" {
  (wrong, right) = each(("musclep recious", "muscle precious"), ("t oschool", "to school"))
  expect fights_in(respacing(wrong, right, :in_place, true)) == []
}

test "a misspelling is a fight whether it's mended before the space or after" {
  var student = typing("I saw {each("frendtogether", "acrocadile", "beu tiful")} today.")
  text = Text.from_chars(student.text)
  (word, steps): (Text, List<(Text, Text)>) = if text.contains("frend") {
    ("friend", [("fr", "i"), ("end", " ")])
  } else if text.contains("croc") {
    ("crocodile", [("croc", ">o"), ("saw a", " ")])
  } else {
    ("beautiful", [("be", "a"), ("u", ">")])
  }

  for (landmark, keys) in if each(false, true) { steps } else { steps.reversed() } {
    student.press_after(landmark, keys)
  }

  expect fights_in(student) == [word]
}

test "a word that's parted and then mended has each of its tries" {
  var student = typing("I saw myfrend there. We went toschool today.")
  student.press_after("went to", " ")
  student.press_after("saw my", " ")
  student.press_after("my fr", "i")
  expect student.practice() == friend_to_practice.replace("2 tries", "3 tries")
}

test "a space adds nothing to a pause, a slip or an unexplained mistake" {
  var student = typing("I saw acro~codile, awrold<<<<<<awrlod<<<<<<aworld and agiraff today.")
  for landmark in ["saw a", ", a"] { student.press_after(landmark, " ") }
  student.accept("and agiraff", "and a giraff")
  expect fights_in(student) == []

  student = typing("I saw acrocdile today.")
  student.press_after("saw a", " ")
  student.press_after("croc", "o")
  expect student.marks() == ["finger slip  acrocdile → crocdile → crocodile"]
}

test "a word that was joined up is one word when it's changed later" {
  var student = typing("It was beau tiful today.")
  student.flag("tiful")
  student.press_after("beau", ">")
  student.cut("beautiful")
  student.press("nice and warm")
  expect fights_in(student) == []

  student = typing("My freind came to tea.")
  student.press_after("fr", " <")
  student.cut("freind")
  student.press("friend Sam")
  expect student.fights().map(use => use.verdict) == [:struggle]
}

test "a word that was broken off before its space was put right is no fight" {
  expect fights_in(typing("We went toschoo<<<<< school. It was beau tif<<<<tiful.")) == []
}

test "putting a space right is no fight if a word is typed again with a slip" {
  slip = each("sx<chool", "sco<hool")
  expect fights_in(typing("We went toschool {"<".repeat(9)}to {slip} today.")) == []
  expect fights_in(typing("We went toskool {"<".repeat(8)}to {slip} today.")) == ["school"]
}

test "words that are typed beside their run-together letters are no retry" {
  var student = typing("It was abeautiful day.")
  student.press_after("was ", "a beautiful ")
  student.cut("abeautiful ")
  expect fights_in(student) == []
}

test "a letter too many or too few is spelling, even if the next word could have had it" {
  expect fights_in(typing("I sat untill< lunch. I ran of f<<f fast.")) == ["until", "off"]
  expect fights_in(typing("I beleive «be alive.")) == ["believe"]

  var student = typing("A nife fell.")
  student.press_after("A ", "k")
  expect fights_in(student) == ["knife"]
}

test "a fight stays with its word when a space goes astray and is put back" {
  var student = typing("My frend<<<iend came.")
  (landmark, keys, back) = each(("fri", " ", "<"), ("friend", ">", " "), ("My", ">", " "))
  student.press_after(landmark, keys)
  student.press_after("came", " by")
  student.press_after(landmark + keys.replace(">", ""), back)
  expect student.fights().map(use => (use.verdict, use.spelling)) == [(:struggle, "friend")]
}

test "letters that only chance to be like two other words weren't respaced" {
  var student = typing("I woke. Sam saw Moscow today.")
  student.cut("Moscow")
  student.press("Mi snow")
  expect student.marks() == []

  student = typing("Sam saw beutiful<<<<<<<<beautiful today.")
  student.press_after("saw b", "ecos<<ause ")
  expect student.findings()
    .flat_map(use => use.attempts)
    .all(tried => tried.spelling != "beautiful" or tried.meant is none)
}

test "a misplaced space is no fight, and takes away no fluency" with scenarios {
  var student = typing("My frend «friend came. My friend sat. My friend ate. My friend left. ")
  student.press("We went toschool today. It was beau tiful there. I saw myfriend ")
  student.press_after("went to", " ")
  student.press_after("beau", ">")
  student.accept("myfriend", "my friend")
  student.press("go.")
  with_tool(() => {
    expect printed("practice", [student]) == preamble + """
      Words that come easily now
      --------------------------
        friend: once a fight, and since then typed straight off 3 times

      """
  })
}
