// A word is given up, and others are typed in its place.
import server/scenarios
import ./episodes { Attempt }
import ./lexicon
import ./mistakes
import ./printouts { setting_aside }
import ./runs { printed, with_tool }
import ./typist { Typist, built_in, typing }

fn set_aside(tries: Str, replacement: Str) -> Text {
  "set aside  {tries}, replaced by \"{replacement}\""
}

// Each long, well-known hard word that has a double consonant inside it, with one of the two left
// out.
fn undoubled() -> List<(Text, Text)> {
  var found = List<(Text, Text)>()
  for word in built_in.words().sorted().filter(word => lexicon.is_tricky(word) and word.size > 7) {
    for at in 1..word.size - 1 {
      if word[at] == word[at - 1] and word[at] is not 'e' | 'o' {
        found.push((word[..at] + word[at + 1..], word))
      }
    }
  }

  found.filter(pair => not built_in.is_word(pair.0))
}

test "a known word is never taught for the misspelling of another, however alike they look" {
  var blamed = List<Text>(), tried = 0
  for (wrong, right) in undoubled() {
    expect typing("It was {wrong} «{right} today.").marks() == ["struggle  {wrong} → {right}"]
    unrelated = typing("It was {wrong} «zoo today.").marks()
    for other in built_in.words() {
      // Another form of the word, or one that sounds the same, may be what was meant.
      is_lookalike = mistakes.difference(wrong, other, true) is not none
        and mistakes.classify(Attempt { spelling: wrong, is_finished: true }, other, built_in)
          == :unclear
        and other != right
        and not mistakes.differ_only_in_ending(right, other)
      if not is_lookalike { continue }
      tried += 1
      expected = unrelated.map(mark => mark.replace("zoo", other))
      if typing("It was {wrong} «{other} today.").marks() != expected {
        blamed.push("{wrong}>{other}")
      }
    }
  }

  expect blamed.join(" ") == "" and tried > 20
}

const real_mends = """
  Wensday>Wednesday Febuary>February goverment>government libary>library probaly>probably
  intresting>interesting diffrent>different suprise>surprise enviroment>environment thort>thought
  definatly>definitely seperate>separate desparate>desperate recieve>received freinds>friends
  fone>phone nife>knife rong>wrong sircle>circle kwestion>question onest>honest nolij>knowledge
  fisical>physical kemical>chemical ospital>hospital bifferent>different sertain>certain
  yoosful>useful wisle>whistle exept>except writting>writing finaly>finally horible>horrible
  experiance>experience consious>conscious consience>conscience completly>completely
  favrite>favourite kowlede>knowledge
  """

test "a real mend is a fight, even if it changes the first letter" {
  var lost = List<Text>()
  for pair in real_mends.words() {
    (wrong, some(right)) = pair.cut('>') else panic("a pair has an arrow")
    fights =
      typing("It was {wrong} «{right} today.").findings().filter(use => use.verdict == :struggle)
    if not (fights is [fight] and fight.spelling == "{right}") { lost.push(pair) }
  }

  expect lost == []
}

test "a lookalike is a replacement after any tries, and is judged by its own" {
  expect typing("It was terible «terrible «horrible.").marks()
    == [set_aside("terible → terrible", "horrible")]
  expect typing("It was dificult «diferent «different.").marks()
    == [set_aside("dificult", "different"), "struggle  diferent → different"]
}

test "an unknown lookalike is a replacement only if it begins with another letter" {
  expect typing("It was enormus «ginormous.").marks() == [set_aside("enormus", "ginormous")]
  expect typing("It was terible «terrific.").marks() == ["finger slip  terible → terrific"]
}

test "a lookalike that's typed beside a misspelling, or after a wipe, is no retry" {
  var student = typing("I woke. It was terible all day long.")
  if each(false, true) {
    student.press_after("terible", " horrible")
    student.cut("terible ")
  } else {
    student.cut("terible all day long")
    student.press("horrible for us")
  }

  expect student.marks() == []
}

const given_up = """
  beutiful dificult dangerus enormus terible definately nesesary anoying>annoing giraff>girafe
  freind>frend peeple>peple wonderfull seprate>seperate amazeing>amazing
  """

// Types each try, and deletes it.
fn after_tries(tries: Str, keys: Str) -> Typist {
  typing("It was {tries.replace(">", " «")} «{keys}")
}

test "whatever known word is typed after the replacement, the answer is the same" {
  tries = each(given_up.words().list())
  old_spellings = tries.split('>').map(spelling => "{spelling}")
  alone = after_tries(tries, "fun.").marks()
  expect alone == [set_aside(old_spellings.join(" → "), "fun")]

  meant = lexicon.guess(old_spellings) else "none"
  others = built_in.words().filter(word => not mistakes.differ_only_in_ending(word, meant))
  changed = (others + ["pirate", "wonder", "garage", "dangers", "butiful"]).filter(word => {
    if word == meant { return false }
    if old_spellings.all(
      was => mistakes.difference(word, was, false) is none
        and mistakes.difference(was, word, false) is none
    ) {
      return false
    }

    ["fun {word} zoo.", "very fun. A {word} zoo."].any(
      keys => after_tries(tries, keys).marks() != alone
    )
  })

  expect (tries, changed) == (tries, [])
}

test "a later word that puts the old spelling right has its tries, however it got there" {
  for pair in real_mends.words() {
    (wrong, some(right)) = pair.cut('>') else panic("a pair has an arrow")
    for keys in [
      "{right} today.",
      "{right[..right.size - 1]}x «{right} today.",
      "{wrong} «{right}.",
    ] {
      fights = after_tries(wrong, "plump, {keys}").fights()
      found = fights.map(fight => "{fight.attempts[0].spelling}>{fight.last().spelling}")
      expect (keys, found) == (keys, ["{pair}"])
    }
  }
}

test "a filler is passed over, even if the old word begins with it or one was deleted too" {
  expect typing("It was anoying «annoing «a pest.").marks()
    == [set_aside("anoying → annoing", "pest")]
  expect typing("It was very dificult ««hard but fun.").marks() == [set_aside("dificult", "hard")]
  expect typing("It was very dificult ««so.").marks() == []
}

test "a later word may mend a slip, finish the old word or give it another ending" {
  expect typing("A wrold «big world.").marks() == ["finger slip  wrold → world"]
  expect typing("A cr~oco~d«big crocodile.").marks() == ["struggle  crocodile (2 pauses)"]
  expect typing("I fone «phone «keep phoning.").marks() == ["struggle  fone → phone → phoning"]
}

test "a later word is judged by what it becomes, and not by how it was broken off" {
  expect typing("My freind <<<<<<<frend <<<<<<pal, a frenx<ch boy.").marks()
    == [set_aside("freind → frend", "pal"), "finger slip  frenx → french"]
}

test "no word of the next sentence is a replacement, so deleting that leaves the fight" {
  (keys, outcome) = each((".", ""), ("so!", ", replaced by \"so\""), ("\n", ""))
  var student = typing("Sam was rinos «rhinoss «{keys} Jo came home.")
  if each(false, true) { student.cut("Jo came home.") }
  expect student.marks() == ["set aside  rinos → rhinoss{outcome}"]
}

test "a fight stays if the old spelling or its mend came in the next sentence, which is deleted" {
  later = "A {each("beutiful", "beautiful")} day."
  var student = typing("It was beutiful «nice. {later}")
  student.cut(later)
  expect student.marks() == [set_aside("beutiful", "nice")]
}

test "a later word mends the old spelling even if it has a stray key" {
  expect typing("A frend «lazy friendd fell.").marks() == ["struggle  frend → friendd"]
}

test "a word that only looks like the one that was given up isn't taught" with scenarios {
  with_tool(() => {
    expect printed("practice", [typing("It was terible «horrible today.")])
      == "{setting_aside}  terrible (a guess): you wrote \"horrible\" instead\n"
  })
}

test "the word that was written instead is the first that was typed" with scenarios {
  student = typing("It was dificult «hard but different. It was dangerus «fun so we ran.")
  with_tool(() => {
    expect printed("practice", [student]) == setting_aside + """
        difficult (a guess): you wrote "hard" instead
        dangerous (a guess): you wrote "fun" instead

      """
  })
}

test "a later word takes over the tries only if it puts the old spelling right" with scenarios {
  student = typing(
    "We saw a giraff «girafe «horse. A pirat «pirate came. "
      + "It was beutiful «nice and beautiful. It was enormus «very big."
  )
  with_tool(() => {
    expect printed("attempts", [student]) == """
      set aside    giraff → girafe, replaced by "horse"
      finger slip  pirat → pirate
      struggle     beutiful → beautiful
      set aside    enormus, replaced by "big"

      """
  })
}
