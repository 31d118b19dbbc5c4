// Where a sentence ends, as its deletion shows.
import ./edits { Edit }
import ./printouts { friend_to_practice, nothing_to_practice }
import ./revising { Go, Place }
import ./typist { Action, Typist, typing }

test "each of the five endings ends a sentence, and no other mark does" {
  (mark, is_ending) = each(
    (".", true),
    ("!", true),
    ("?", true),
    ("…", true),
    ("\n", true),
    (",", false),
    (";", false),
    (":", false),
  )
  var student = typing("I woke{mark} My frend<<<iend came{mark} We left.")
  student.cut("My friend came{mark}")
  expect student.practice() == if is_ending { nothing_to_practice } else { friend_to_practice }
}

test "a line that ends in a carriage return is a sentence" {
  var student = typing("I woke\rMy frend<<<iend came\rWe left")
  student.cut("My friend came\r")
  expect student.practice() == nothing_to_practice
}

// The same editing, in an editor that breaks its lines with this character.
fn Typist.with_line_break(self, mark: Char) -> Typist {
  edits = @edits.map(change => Edit {
    ..change,
    removed: change.removed.map(char => if char == '\n' { mark } else { char }),
    inserted: change.inserted.map(char => if char == '\n' { mark } else { char }),
  })

  Typist { edits }
}

test "it doesn't matter which of Unicode's line breaks an editor uses" (actions: List<Action>) {
  var student = typing("I woke\nMy frend<<<iend came\n\nWe left\n")
  student.press_after("came\n", "It rained becos<<ause of me")
  student.cut("My friend came\n")
  student.cut("It rained because of me")
  student.act(actions)
  for mark in "\r\u{b}\u{c}\u{85}\u{2028}\u{2029}".chars {
    expect student.with_line_break(mark).attempts() == student.attempts()
  }
}

test "the stop in Mr. or in a price doesn't end a sentence" {
  var student = typing("We saw Mr. Lee's enormus dog. ")
  student.flag("enormus")
  student.retype("Lee's enormus dog", "Lee's big dog")
  student.press_after("dog. ", "It cost 3.50 for my frend<<<iend to go.")
  student.retype("50 for my friend to go.", "75.")
  expect student.practice() == friend_to_practice + """

    Words you set aside
    -------------------
    You reached for these, and they're still yours to use.
      enormous (a guess): you wrote "big" instead

    """
}

// Text with full stops, and the same with a comma for each that doesn't end a sentence, and an
// exclamation mark for each that does.
const stopped: List<(Text, Text)> = [
  ("Mr. ", "Mr, "),
  ("mrs. ", "mrs, "),
  ("MS. ", "MS, "),
  ("(dR.", "(dR,"),
  ("e.g. ", "e,g, "),
  ("I.E., ", "I,E,, "),
  ("3.50 ", "3,50 "),
  ("v1.2.3 ", "v1,2,3 "),
  ("Dr.. ", "Dr,! "),
  ("1.5. ", "1,5! "),
  ("3. 50 ", "3! 50 "),
  ("3.x ", "3!x "),
  ("x.5 ", "x!5 "),
  ("3?5 ", "3!5 "),
  ("Mr? ", "Mr! "),
  ("items. ", "items! "),
  ("5ms. ", "5ms! "),
  ("Prof. ", "Prof! "),
  ("a.m. ", "a!m! "),
  ("e.g ", "e!g "),
  ("die.e. ", "die!e! "),
  ("i.g. ", "i!g! "),
]

// Takes out these pieces of a sentence, a run at a time, with typing between.
fn revised_around(text: Str, place: Place, goes: [Go]) -> Typist {
  var student =
    typing("{place.before}My frend<<<iend saw {text}Lee's enormus<<<<<<<big dog.{place.after}")
  var pieces: List<Text> = ["My ", "friend ", "saw ", text, "Lee's ", "big ", "dog", "."]
  start = student.find("My friend")
  for go in goes {
    from = Int(go.start) % pieces.size
    count = min(1 + Int(go.length) % 4, pieces.size - from)
    position = start + pieces[..from].sum(piece => piece.size)
    student.change(:typed, position, pieces[from..from + count].sum(piece => piece.size), "")
    student.press(go.phrase.keys)
    pieces.replace_range(from, from + count, [Text.from_chars(typing(go.phrase.keys).text)])
  }

  student
}

test "a full stop is like a comma in a number or a common abbreviation, and nowhere else" (
  place: Place,
  goes: List<Go>,
) {
  for (text, plain) in stopped {
    expect (text, revised_around(text, place, goes.first_items(4)).attempts())
      == (text, revised_around(plain, place, goes.first_items(4)).attempts())
  }
}

test "whether a stop ends a sentence goes by what's beside it now" {
  (first, deleted, keys, is_ending) = each(
    ("Dt. ", "t", "r", false),
    ("Mrr. ", "r", "", false),
    ("Dr. ", "Dr", "Mrs", false),
    ("3. 5 ", " ", "", false),
    ("e.f. ", "f", "g", false),
    ("Mr. ", "Mr", "him", true),
    ("Jo Dr. ", " Dr", "", true),
    ("Ms. ", "M", "item", true),
    ("3.5 ", "5", "", true),
    ("e.g. ", "g", "f", true),
  )
  var student = typing("We liked:{first}")
  student.change(:typed, "We liked:".size + typing(first).find(deleted), deleted.size, "")
  student.press(keys)
  student.caret = student.text.size
  student.press("My frend<<<iend came. We left.")
  student.retype(each("My friend came.", "My friend came"), each("", "Rain fell"))
  expect student.practice() == if is_ending { nothing_to_practice } else { friend_to_practice }
}

test "the words that followed a decimal point aren't a sentence once its digits have gone" {
  var student = typing("It cost 3.50 for my frend<<<iend to go. Dogs bark. We left.")
  student.retype("50 for my friend to go.", each("", " "))
  student.cut("Dogs bark. ")
  expect student.practice() == friend_to_practice
}

test "a sentence that's worn down to what looks like an abbreviation is still deleted" {
  var student = typing("I woke. Thier frend<<<iend had items. We left.")
  for piece in each(["Thier friend had ite", ""], ["ite", "Thier friend had "]) {
    student.cut(piece)
    student.press_after("left", "~ <")
  }

  student.retype("ms.", each("", "Their friend had items."))
  expect student.attempts() == "rewritten  4 words in deleted sentences\n"
}
