// What was deleted is pasted somewhere else, or brought back by Undo.
import ./printouts { friend_to_practice, nothing_to_practice }
import ./revising { Go, Place, delete_in_goes }
import ./typist { Typist, typing }

// Cuts a passage, and pastes it at the essay's end.
fn Typist.move(edit self, passage: Str) {
  @cut(passage)
  @caret = @text.size
  @paste(passage)
}

test "a sentence that's moved keeps its fights, whatever was deleted from it before" {
  (deleted, rest) = each(("old ", "My friend came. "), ("friend ", "My old came. "))
  var student = typing("I woke. My old frend<<<iend came. We left. ")
  student.cut(deleted)
  student.press_after("left", " then")
  student.move(rest)
  expect student.practice() == friend_to_practice

  student.cut(rest)
  expect student.attempts() == "rewritten  4 words in deleted sentences\n"
}

test "a sentence isn't deleted if a part of it is pasted back, but its neighbor still is" {
  var student = typing("It rained becos<<ause of me. My frend<<<iend came home. We left. ")
  student.cut("came home. ")
  student.press_after("left", " then")
  student.cut("It rained because of me. My friend ")
  student.paste("came home. ")
  expect student.practice() == friend_to_practice
}

test "a sentence that's moved keeps its fights, whatever is deleted beside it" {
  var student = typing("I woke. My frend<<<iend came. It rained becos<<ause of me. We left. ")
  var passages = ["It rained because of me. ", "My friend came. "]
  if each(false, true) { passages.reverse() }
  for passage in passages { student.cut(passage) }
  student.press_after("left. ", "So. ")
  student.paste("My friend came. ")
  expect student.practice() == friend_to_practice
}

test "a word that was mended by deleting and then moved had no help" {
  var student = typing("We sat untill dark. We left. ")
  student.press_after("until", ">")
  student.move("We sat until dark. ")
  expect student.attempts() == "struggle  untill → until\n"
}

test "a word that's mended a day after its sentence moved is one fight, through a later Undo" {
  var student = typing("My frend came. We had tea. ")
  student.move("My frend came. ")
  student.caret = 0
  student.press("It was a hot day. ")
  student.now += 24h
  student.press_after("My fr", "i")
  student.move("My friend came. ")
  expect student.attempts() == "struggle  frend → friend\n"
}

test "a sentence that's moved back to its old place comes from its latest cut" {
  var student = typing("My frend<<<iend came. I woke. Dogs bark. ")
  student.move("My friend came. ")
  for passage in ["Dogs bark. ", "My friend came. "] { student.cut(passage) }
  student.caret = 0
  student.paste("My friend came. ")
  expect student.attempts()
    == "struggle   frend → friend\nrewritten  2 words in deleted sentences\n"
}

test "pasting a word that was once retyped in a deleted sentence doesn't bring that back" {
  var student = typing("I woke. My frend<<<iend saw Paris today.")
  student.retype("Paris", "Paris")
  student.retype("My friend saw Paris today.", "We left for ")
  student.paste("Paris")
  expect student.practice() == nothing_to_practice
}

test "nothing that a sentence lost and got back can be pasted to undo its deletion" (
  place: Place,
  start: u8,
  length: u8,
  is_pasted_back: Bool,
  goes: List<Go>,
) {
  var student = typing("{place.before}My frend<<<iend saw Moscow.{place.after}")
  piece = "Mosco"[Int(start) % 4..].first_bytes(2 + Int(length) % 4)
  student.cut(piece)
  if is_pasted_back { student.paste(piece) } else { student.press(piece) }
  student.cut("saw Moscow.")
  delete_in_goes(edit student, student.find("My"), "My friend ".size, goes)
  student.caret = student.text.size
  student.press("\nLook up ")
  student.paste(piece)
  expect not student.attempts().contains("friend")
}

test "a paste isn't Undo just because it's as far into the essay as an old cut" {
  var student = typing("I woke. My frend<<<iend saw Paris<<<<<Paris.")
  student.retype("My friend saw Paris.", "Our dad likes ")
  student.paste("Paris")
  expect student.practice() == nothing_to_practice
}

test "a deletion that's been undone isn't undone again by a later paste" {
  var student = typing("My frend<<<iend came. We left.")
  student.cut("My friend came. ")
  student.paste("My friend came. ")
  student.press("x<" + "<".repeat("My friend came. ".size))
  student.paste("My friend came. ")
  expect student.practice() == friend_to_practice
}

test "Undo can bring back some of a run of deleting, a piece at a time" {
  fought = ["My ", "fri", "end came. "]
  is_backward = each(false, true)
  other = "It rained becos<<ause of me. "
  var student = typing("{other}My frend<<<iend came. {other}")
  start = student.find("My")
  student.change(:typed, if is_backward { student.text.size - start } else { 0 }, start, "")
  pieces = if is_backward { fought.reversed() } else { copy fought[..] }
  for piece in pieces { student.cut(piece) }
  for piece in reverse pieces {
    if not is_backward { student.caret = 0 }
    student.paste(piece)
  }

  lines = student.attempts().lines().map(line => "{line}").sorted()
  expect lines == [
    "rewritten  5 words in deleted sentences",
    "struggle   becos → because",
    "struggle   frend → friend",
  ]
}

test "Undo brings back several sentences in turn, though a key was typed after they went" {
  var student = typing("I woke. Dogs bark. Cats purr. My frend<<<iend came. ")
  passages = ["Dogs bark. ", "Cats purr. ", "My friend came. "]
  for passage in reverse passages { student.cut(passage) }
  student.press("x<")
  for passage in passages { student.paste(passage) }
  expect student.practice() == friend_to_practice
}

test "deleting and typing that are all undone leave each word's episode as it was" (
  place: Place,
  sizes: List<u8>,
  is_backward: Bool,
) {
  var student = typing(
    "{place.before}The dog saw the frend. It ran untill<< dark.{place.after}".replace("<< ", "< ")
  )
  start = student.find("The dog")
  var left = "The dog saw the frend. It ran until dark.".size
  done = student.edits.size
  while left > 0 {
    size = min(1 + Int(sizes.get(student.edits.size - done) else 0) % 12, left)
    left -= size
    student.change(:typed, if is_backward { start + left } else { start }, size, "")
  }

  deletions = copy student.edits[done..]
  keys = each("", "x", "Then rain fell.")
  student.press(keys + "<".repeat(keys.size))
  for deletion in reverse deletions {
    student.change(:pasted, deletion.position, 0, Text.from_chars(deletion.removed))
  }

  student.press_after("the fr", "i")
  fights = student.fights()
  trails = fights.map(fight => fight.attempts.map(attempt => attempt.word()).join(">"))
  expect trails.filter(trail => trail != "becos>because") == ["frend>friend", "untill>until"]
}

test "Undo can bring back some of a run of deleting, after a deletion elsewhere" {
  var student = typing("I woke up. Dogs bark. My frend<<<iend came. ")
  for passage in ["Dogs bark. ", "My friend came. ", " up"] { student.cut(passage) }
  student.paste(" up")
  student.caret = student.text.size
  student.paste("My friend came. ")
  expect student.practice() == friend_to_practice
}

test "Undo brings back two runs of deleting that ended in the same place" {
  var student = typing("Go away. Becos<<ause we sat. My frend<<<iend came. ")
  student.cut("Go away. ")
  student.press_after("came", "x<")
  student.cut("Because we sat. ")
  student.press_after("came. ", "<".repeat(student.text.size))
  for char in "My friend came. ".chars { student.paste("{char}") }
  student.caret = 0
  student.paste("Because we sat. ")
  expect student.attempts().count("struggle") == 2
}
