import ./printouts { nothing_to_practice }
import ./typist { Typist, built_in, typing }

// Each fight, as in "friend", or "enormous>big" for a word that was given up.
fn fights_in(student: Typist) -> List<Text> {
  student.fights().map(finding => {
    word = finding.spelling else "?"
    if finding.verdict is :given_up(other) { "{word}>{other else ""}" } else { word }
  })
}

// Types each spelling in turn, wiping out the one before.
fn trying(spellings: Str) -> Typist {
  var student = typing("I saw ")
  for spelling in spellings.words() {
    student.press("<".repeat(student.text.size - "I saw ".size))
    student.press(spelling)
  }

  student.press(".")
  student
}

test "a misspelling is a struggle, and a slip isn't" {
  expect fights_in(trying("becos because")) == ["because"]
  expect trying("becuase because").findings()[2].verdict == :slip
  expect fights_in(trying("teh thw the")) == []
}

test "pauses, repeated tries and a tricky word each tip the balance" {
  expect fights_in(trying("crocdile crocodile")) == []
  expect fights_in(
    trying(each("crocdile croc~odile", "cro~cod~ile", "crocdile crocoile crocodile"))
  ) == ["crocodile"]
  expect fights_in(trying("goverment government")) == ["government"]
}

test "a suggestion shows a struggle, unless it only mends a slip" {
  var student = typing("Teh nolij wrold.")
  student.accept("Teh", "The")
  student.accept("nolij", "knowledge")
  student.accept("wrold", "world")
  expect fights_in(student) == ["knowledge"]
}

test "choosing another word, form or number isn't a fight" {
  change = each(
    "happy glad",
    "enormous big",
    "house horse",
    "walks walked",
    "19~8~45 1985",
    "gentle kind",
    "selling same",
    "release free",
    "strolls strolled strolling went",
  )
  expect fights_in(trying(change)) == []
}

test "a word that's fought with and then replaced was given up" {
  expect fights_in(trying("beu buet beutif nice")) == ["beautiful>nice"]
  expect fights_in(trying("enormus big")) == ["enormous>big"]
  expect fights_in(trying("rinos rhinoss rynoser animal")) == ["?>animal"]
  expect fights_in(typing("a beutiful<<<<<<<ig dog")) == ["beautiful>big"]
}

test "a word stays set aside when its replacement is deleted" {
  var student = typing("I saw an enormus<<<<<<<big dog.")
  student.cut("big ")
  expect student.practice().contains("enormous (a guess): you left it out")
}

test "a word that was mended at its front, or by deleting, is still a fight once it's deleted" {
  (landmark, keys, word) = each(("A ", "k", "knife"), ("until", ">", "until"))
  var student = typing("A nife lay there untill dark.")
  student.press_after(landmark, keys)
  student.press_after("dark.", " We left.")
  student.cut("{word} ")
  expect student.practice().contains("  {word} ")
}

test "pauses alone don't mark a word that's then just deleted" {
  var student = typing("I saw a cro~cod~ile there.")
  expect student.practice().contains("crocodile")
  student.cut("crocodile ")
  expect student.practice() == nothing_to_practice
}

test "one flagged try is enough to have given up" {
  var student = typing("a rinoserus ")
  student.flag("rinoserus")
  student.press("<<<<<<<<<<beast")
  expect fights_in(student) == ["?>beast"]
}

test "coming back to the hard word isn't giving it up" {
  expect fights_in(trying("beutiful nice beautiful")) == ["beautiful"]
}

test "a spelling that the checker flagged is never offered as the right one" {
  var student = trying("rinoserus rinoceros")
  student.flag("rinoceros")
  expect fights_in(student) == ["?"]
}

test "a suggestion that replaces a whole sentence marks none of its words" {
  var student = typing("Thier dog runned.")
  student.accept("Thier dog runned.", "Their puppy scampered.")
  expect fights_in(student) == []
}

test "deleting a sentence marks none of its words, whatever is typed in its place" (
  pieces: List<(u8, u8)>,
) {
  var student = typing("Hello. Thier frend<<<eind was enor~m~us. Bye.")
  student.flag("enormus")
  for (start, length) in pieces {
    left = student.text.size - "Hello.  Bye.".size
    offset = Int(start) % (left + 1)
    student.change(:typed, "Hello. ".size + offset, Int(length) % (left - offset + 1), "")
    student.press("~")
  }

  student.change(:typed, "Hello. ".size, student.text.size - "Hello.  Bye.".size, "")
  student.press(each("", "Their friend was enormous.", "Big."))
  expect student.findings().all(finding => finding.verdict is :smooth | :rewritten)
}

const sample = "because friend beautiful necessary government people would school garden the with"
const key_rows: List<Text> = ["qwertyuiop", "asdfghjkl", "zxcvbnm"]

// Each way to hit the key beside this letter, in its place or just after it, or to swap the letter
// with the next. Swapping ie, ei or a final le is spelling, and so is an extra e or a doubled
// letter.
fn slips_at(word: Str, at: Int) -> List<Text> {
  (before, key, after) = (word[..at], word[at..at + 1], word[at + 1..])
  var slips = List<Text>()
  for row in key_rows {
    (left, some(right)) = row.cut_text(key) else continue
    for beside in [left.last_bytes(1), right.first_bytes(1)] {
      if not beside.is_empty() { slips.push("{before}{beside}{after}") }
      if beside is not "" | "e" and not after.starts_with(beside) {
        slips.push("{before}{key}{beside}{after}")
      }
    }
  }

  is_spelling = word[at..].first_bytes(2) is "ie" | "ei" or word[at..] == "le"
  if not after.is_empty() and not is_spelling {
    slips.push("{before}{after[..1]}{key}{after[1..]}")
  }

  slips
}

test "no slip of one key is a fight, whether it's mended at once or after the word" {
  var listed = List<Text>()
  for word in sample.words() {
    for at in 0..word.size {
      for slip in slips_at(word, at) {
        for typed in ["{slip.first_bytes(at + 2)}", slip, "{slip} "] {
          keys = "I saw {typed}{"<".repeat(typed.size - at)}{word[at..]} today."
          if not fights_in(typing(keys)).is_empty() { listed.push(keys) }
        }
      }
    }
  }

  expect listed == []
}

// Mends a word in a finished sentence, writes on, and then comes back to change it.
fn mending_and_changing(first: Str, mended: Str, last: Str) -> Typist {
  var student = typing("So {first} ran.")
  student.cut(first)
  student.press(mended)
  student.press_after("ran.", " Yes.")
  student.cut(mended)
  student.press(last)
  student
}

test "a fight that was won stays when its word is changed later" {
  expect fights_in(mending_and_changing("frend", "friend", "friendly")) == ["friend"]
  expect fights_in(mending_and_changing("recieve", "receive", "receiving")) == ["receive"]
  expect fights_in(mending_and_changing("untill", "until", "till")) == ["until>till"]
  expect fights_in(mending_and_changing("wud", "would", "could")) == ["would>could"]
}

test "a slip stays a slip when its word is changed later" {
  expect fights_in(mending_and_changing("frirnd", "friend", "friends")) == []
}

test "a wrong word on the way to the right one is part of the same fight" {
  expect fights_in(mending_and_changing("sed", "sad", "said")) == ["said"]
  expect fights_in(mending_and_changing("thort", "though", "thought")) == ["thought"]
}

const won_fights = """
  frend>friend beleive>believe recieve>receive nite>night peepel>people skool>school fone>phone
  crocadile>crocodile goverment>government seperate>separate
  """

const mended_slips = "frirnd>friend wrold>world hgouse>house musoc>music poeple>people"

test "no ending that's added later makes a fight or unmakes one" {
  var wrong = List<Text>()
  for pair in "{won_fights} {mended_slips}".words() {
    (first, some(word)) = pair.cut('>') else panic("a pair has an arrow")
    deserved: List<Text> = if won_fights.contains(pair) { [word] } else { [] }
    for ending in ["", "s", "'s", "ed", "ing", "ly", "er", "less", "ship"] {
      stem = if likeness.is_vowel(ending.char_list().first() else ' ') {
        word.trim_suffix("e")
      } else {
        word
      }

      found = fights_in(mending_and_changing(first, word, stem + ending))

      // With its last letter gone, there's no telling that an unknown word was spelled right.
      is_in_doubt = not (stem + ending).starts_with(word) and not built_in.is_word(word)
      if found != deserved.map(right => if is_in_doubt { stem + ending } else { right }) {
        wrong.push("{pair}>{stem}{ending}: {found}")
      }
    }
  }

  expect wrong == []
}

test "the rest of a word that a stray space cut off isn't given up" {
  expect fights_in(typing("It is a vailable<<<<<<<<<vailable today.")) == []
}

test "no stray space is a fight, even if the checker flags what follows it" {
  var listed = List<Text>()
  for word in sample.words() {
    for at in 1..word.size {
      for kept in [0, at] {
        var student = typing("I saw {word[..at]} {word[at..]} ")
        student.flag(word[at..])
        student.press("{"<".repeat(word.size + 2 - kept)}{word[kept..]} today.")
        if not fights_in(student).is_empty() { listed.push("{word[..at]} {word[at..]}") }
      }
    }
  }

  expect listed == []
}

test "an unknown word that was mended and then given a new ending isn't set aside" {
  var student = typing("I am fone <<<<<phone you.")
  student.press_after("phone", "<ing")
  expect fights_in(student) == ["phoning"]
  expect student.findings()[2].attempts.map(attempt => attempt.spelling)
    == ["fone", "phone", "phoning"]
}

// Each line has a misspelling of its second word, and then that word with other endings.
const families = """
  fone phone phoning phoned phones phone's phoneless
  fones phones phone phoning phone's
  stopt stopped stops stop stopping
  skweez squeeze squeezing squeezed squeezer
  hurrys hurries hurried hurry hurrying
  happee happy happiness happily happiest
  beutiful beautiful beauty beautifully
  pavemunt pavement pave paving
  """

test "a retried word whose ending is changed is still a fight, and is never set aside" (
  family: u8,
  picks: List<u8>,
  is_suggested: Bool,
  flagged: u8?,
) {
  forms = families.lines()[Int(family) % families.lines().size].words().list()
  trail = forms[..2].map(word => "{word}")
    + picks.first_items(3).map(pick => "{forms[1 + Int(pick) % (forms.size - 1)]}")
  var student = typing("So {trail[0]} ran.")
  for index in 1..trail.size {
    if flagged is some(pick) and Int(pick) % trail.size == index - 1 {
      student.flag(trail[index - 1])
    }

    if is_suggested and index == 1 {
      student.accept(trail[0], trail[1])
    } else {
      student.press_after("So ", ">".repeat(trail[index - 1].size) + trail[index])
    }
  }

  fought = student.fights()
  expect (trail, fought.filter(finding => finding.verdict != :struggle)) == (trail, [])
  expect (trail, fought.count(finding => finding.attempts[0].spelling == trail[0])) == (trail, 1)
}

test "a fight stays when a new ending makes its misspelling look like a slip" {
  expect fights_in(mending_and_changing("stopt", "stopped", "stops")) == ["stops"]
  expect fights_in(trying("pavemunt pavement pave pavement pave")) == ["pave"]

  var student = trying("hurrys hurries")
  student.flag("hurries")
  student.press_after("hurrie", ">d")
  student.press_after("hurr", ">>>y")
  expect fights_in(student) == ["hurry"]
}

test "a slip, or a word that's changed by more than its ending, isn't joined to the last word" {
  expect fights_in(mending_and_changing("phnoe", "phone", "phoning")) == []
  expect fights_in(mending_and_changing("skweez", "squeeze", "press")) == ["?>press"]
}

test "three slips are a fight, and so is one that makes a sound-alike" {
  expect fights_in(trying("becuase becasue because")) == []
  expect fights_in(trying("becuase becasue beacuse because")) == ["because"]
  expect fights_in(trying("buy by")) == ["by"]
}
