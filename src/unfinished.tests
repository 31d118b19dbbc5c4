// Words that have no ending yet are deleted, and may or may not have been a sentence.
import ./printouts { friend_to_practice, nothing_to_practice }
import ./revising { Go, Place, delete_in_goes, doomed_keys, doomed_text, only_other_fights }
import ./typist { typing }

test "a new sentence that's scrapped in the middle of an essay is deleted" {
  var student = typing("I woke. We left.")
  student.press_after("woke. ", "My frend<<<iend came home")
  student.retype("My friend came home", each("Rain fell. ", "My friend came home. "))
  expect student.practice() == nothing_to_practice
  expect student.attempts() == "rewritten  4 words in deleted sentences\n"
}

test "a new sentence that's scrapped at the essay's start is deleted" {
  var student = typing("We left.")
  student.caret = 0
  student.press("My frend<<<iend came ")
  for word in ["came ", "friend ", "My "] { student.cut(word) }
  expect student.attempts() == "rewritten  3 words in deleted sentences\n"
}

test "words in front of a sentence keep their fight unless there are three and they all go" {
  var student = typing("I woke. We left.")
  (rest, deleted) = each(
    (" ", "My friend "),
    (" came home ", "My friend came "),
    (" came home ", "friend came home "),
  )
  student.press_after("woke. ", "My frend<<<iend{rest}")
  student.cut(deleted)
  expect student.practice() == friend_to_practice
}

test "a scrapped sentence that's pasted back keeps its fight" {
  var student = typing("I woke. We left.")
  student.press_after("woke. ", "My frend<<<iend came home")
  student.cut("My friend came home")
  student.paste("My friend came home")
  student.press(". ")
  expect student.practice() == friend_to_practice
}

test "an unfinished sentence is deleted wherever it was begun, in any pieces" (
  place: Place,
  goes: List<Go>,
) {
  var student = typing(place.before)
  start = student.caret
  student.press(place.after)
  student.caret = start
  student.press(doomed_keys)

  // Until words have gone, more typing just makes an unfinished sentence longer.
  delete_in_goes(edit student, start, doomed_text.size, match each(0..3) {
    0 => goes.map(go => Go { ..go, phrase: :nothing })
    1 => [Go { start: 0, length: 9, phrase: :sentence }] + goes
    else => [Go { start: 22, length: 255, phrase: :sentence }] + goes
  })

  expect student.attempts().lower_ascii() == only_other_fights(student)
}

test "a word that goes in pieces is counted once, whatever is typed elsewhere" {
  var student = typing("I woke. My frend<<<iend came home")
  for piece in ["iend", "came home", "My fr "] {
    student.cut(piece)
    student.press_after("I ", "so ")
  }

  expect student.attempts() == "rewritten  4 words in deleted sentences\n"
}

test "words in front of a sentence may go one at a time, with typing between" {
  var student = typing("I woke. We left.")
  student.press_after("woke. ", "My frend<<<iend came")
  student.retype("came", "Rain fell. ")
  student.cut("My friend ")
  expect student.attempts() == "rewritten  3 words in deleted sentences\n"
}

test "a word that was given up while its sentence was being written stays given up" {
  var student = typing("It was enormus<<<<<<<big and we loved it.")
  student.retype("It was", "The sea looked")
  expect student.practice().contains(`enormous (a guess): you wrote "big" instead`)
}

test "a scrapped sentence doesn't take along the opening that it replaced" {
  var student = typing("Becos<<ause we left.")
  student.retype("Because ", "My frend<<<iend came ")
  student.cut("My friend came ")
  expect student.attempts()
    == "struggle   Becos → Because\nrewritten  3 words in deleted sentences\n"
}

test "the words that a sentence lost before it got a new ending aren't a sentence" {
  rest = each(" with my friend.", " with my friend")
  var student = typing("I went out{rest.replace("friend", "frend<<<iend")}")
  student.retype(rest, ".  <")
  expect student.practice() == friend_to_practice
}

test "two words aren't a sentence because one was mended at its front" {
  var student = typing("I woke. We left.")
  student.press_after("woke. ", "A nife ")
  student.press_after("A ", "k")
  student.cut("A knife ")
  expect student.practice().contains("[kn]ife")
}
