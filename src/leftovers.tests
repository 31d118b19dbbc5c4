import ./typist { Action, Typist, built_in, typing }

// Each leftover, as often as it was left.
fn left(students: [Typist]) -> Text {
  known = Lexicon(["crater", "magma", "o'clock", "Mr"])
  essays = students.map(student => student.followed(known))
  sieve = Sieve(known, students.map(student => Text.from_chars(student.text)))
  found = find(essays, sieve, Guesser(known)).by_word.values()
  found.flat_map(leftover => leftover.times.map(_ => leftover.word)).join(" ")
}

test "the leftovers that were left most often come first, in any case and any essay, flagged or not" {
  var student = typing("A zorblat is enuf. Volcanoe rock did’nt fall.")
  student.flag("enuf")
  expect left([student, typing("A volcanoe.")]) == "volcanoe volcanoe did'nt enuf zorblat"
}

test "a word that was mended or deleted wasn't left" {
  var student = typing("My frend<<<iend ran enuf. A zorblat came.")
  student.cut(" enuf")
  student.cut("A zorblat came.")
  expect left([student]) == ""
}

test "a single letter, a word with a digit and a known word plus 's aren't leftovers" {
  expect left([typing("At one o’clock on the 3rd the crater’s MAGMA was at x, é or q\u{301}.")])
    == ""
  expect left([typing("The zorblat's craters.")]) == "craters zorblat's"
}

test "a name is capitalized here, and after a sentence's first word in some final text" {
  expect left([typing("Zara came."), typing(each("We saw Zara.", "Mr. ZARA came", "3.5 Zara"))])
    == ""
  expect left([typing(each("Go. Zara came.", "Go\nZara came", "Go! \"Zara came\""))]) == "zara"
  expect left([typing("We saw Zara and zara.")]) == "zara"
  expect left([typing("Zara came. We saw Zara<<<<her.")]) == "zara"
}

test "a suggested or pasted word isn't a leftover until it's changed" {
  var student = typing("It was ")
  if each(false, true) {
    student.paste("pyroclastic")
  } else {
    student.press("piroclastic")
    student.accept("piroclastic", "pyroclastic")
  }

  student.press(each(" rock.", "x< rock."))
  expect left([student]) == ""
  student.press_after("pyroclastic", "k")
  expect left([student]) == "pyroclastick"
}

test "a typed word is still a leftover if a suggestion is undone, or only changes its case" {
  var student = typing("freind came.")
  if each(false, true) {
    student.accept("freind", "Freind")
  } else {
    student.accept("freind", "friend")
    student.cut("friend")
    student.paste("freind")
  }

  expect left([student]) == "freind"
}

test "a leftover counts once however it's moved, and a pasted word doesn't become one" {
  (cut, pasted) = each(
    ("My freind came. ", "My freind came. "),
    ("freind ", "freind "),
    ("My freind came. ", "freind came"),
    ("freind", "a freind"),
  )
  is_typed = each(false, true)
  var student = typing("We ran. ")
  if is_typed { student.press("My freind came. ") } else { student.paste("My freind came. ") }
  student.press("We ate. ")
  is_cut_first = each(false, true)
  if is_cut_first { student.cut(cut) }
  student.caret = student.text.size
  student.paste(pasted)
  if not is_cut_first { student.cut(cut) }
  expect left([student]) == if is_typed { "freind" } else { "" }
}

test "a word that's pasted against another isn't typed by parting them" {
  is_moved = each(false, true)
  var student = typing(if is_moved { "A pyroclastic rock fell. It was" } else { "It was" })
  if is_moved { student.cut("pyroclastic ") }
  student.caret = student.text.size
  student.paste("pyroclastic")
  student.press_after("was", " ")
  expect left([student]) == if is_moved { "pyroclastic" } else { "" }
}

test "a copy of a leftover isn't counted if its original stays" {
  var student = typing("My freind came. ")
  student.paste("My freind came. ")
  expect left([student]) == "freind"
}

test "each leftover is in the final text, and with no help each unknown word there is one" (
  actions: List<Action>,
  has_help: Bool,
) {
  var student = typing("a frend's dog. it ran off")
  student.act(actions.filter(action => has_help or action is not :paste_last_cut | :accept(_, _)))
  text = Text.from_chars(student.text)
  sieve = Sieve(built_in, [text])
  var unknown = page.words_in(text).filter(word => sieve.catches(word)).map(word => normalize(word))
  for word in left([student]).words() {
    unknown.remove(unknown.find("{word}") else panic("it's in the final text that often"))
  }

  expect has_help or unknown == []
}
