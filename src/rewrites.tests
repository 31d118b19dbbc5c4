// A finished sentence is deleted in pieces, or only a part of it is.
import ./printouts { friend_to_practice, nothing_to_practice, preamble, title }
import ./revising {
  Go, Place, at_the_beach, delete_in_goes, doomed_keys, doomed_text, only_other_fights,
}
import ./typist { Action, Typist, typing }

test "a sentence that's rewritten in two goes is deleted" {
  var student = at_the_beach()
  student.retype("beutiful today.", "Rain fell.")
  student.cut("The beach was ")
  expect student.practice() == nothing_to_practice
  expect student.attempts() == "rewritten  5 words in deleted sentences\n"
}

test "a struggle among the words typed between two goes still shows" {
  var student = typing("I woke. My frend<<<iend came home early. We left.")
  student.retype("My friend ", "Rain fell becos<<ause of clouds. ")
  student.cut("came home early. ")
  expect student.attempts()
    == "struggle   becos → because\nrewritten  5 words in deleted sentences\n"
}

test "replacing only the back of a sentence sets its hard word aside" {
  var student = at_the_beach()
  student.retype("beutiful today.", "nice.")
  expect student.practice() == preamble + """
    Words you set aside
    -------------------
    You reached for these, and they're still yours to use.
      beautiful (a guess): you wrote "nice" instead

    """
}

test "deleting only the front of a sentence keeps its fight" {
  var student = typing("I woke. My frend<<<iend said I ran home.")
  student.cut("My friend said ")
  expect student.practice() == friend_to_practice
}

test "a word that's typed again in its place hasn't gone" {
  var student = typing("I woke. My frend came home.")
  var steps = [("frend came home.", "friend came home."), ("My", "Our")]
  if each(false, true) { steps.reverse() }
  for (passage, keys) in steps { student.retype(passage, keys) }
  expect student.practice() == friend_to_practice
}

test "a finished sentence is deleted wherever it stood, in any pieces, with typing between" (
  place: Place,
  goes: List<Go>,
) {
  var student = typing("{place.before}{doomed_keys}.{place.after}")
  delete_in_goes(edit student, student.find(doomed_text), doomed_text.size + 1, goes)
  expect student.attempts().lower_ascii() == only_other_fights(student)
}

test "a fight stays while any word of its sentence does" (
  place: Place,
  is_typed_last: Bool,
  spared: u8,
  changes: List<(u8, Bool)>,
) {
  var student = typing(place.before)
  start = student.caret
  if is_typed_last { student.press(place.after) }
  student.caret = start
  student.press("Once my x<old frend<<<<<friend saww< sx<ome crabs.")
  if not is_typed_last { student.press(place.after) }

  var pieces: List<Text> = ["Once", "my", "old", "friend", "saw", "some", "crabs"]
  is_ending_changed = each(false, true)
  if is_ending_changed { student.press_after("crabs", ">!") }
  pieces.remove(Int(spared) % pieces.size)
  for (pick, is_replaced) in changes.first_items(pieces.size) {
    student.retype(pieces.remove(Int(pick) % pieces.size), if is_replaced { "blue" } else { "" })
  }

  expect student.findings()
    .any(finding => finding.verdict.is_fight() and finding.spelling == "friend")
}

test "a word that's typed again after a slip, corrected or pasted back hasn't gone" {
  var student = typing("I woke. My frend<<<iend gets nolij. We left.")
  match each(0..3) {
    0 => student.retype("friend gets nolij.", "dig<<og gets fleas.")
    1 => {
      student.retype("friend gets", "dog lacks")
      student.accept("nolij", "knowledge")
      student.press_after("knowledge", ">!")
    }
    else => {
      student.retype("friend gets nolij.", "dog barks a lot at night. It ")
      student.paste("friend gets nolij.")
    }
  }

  student.retype("My", "Our")
  expect student.practice().contains("friend") and not student.attempts().contains("rewritten")
}

test "an ending that's pasted back hasn't gone" {
  var student = at_the_beach()
  student.retype("beutiful", "nice")
  student.cut("The beach was nice today. ")
  student.caret = 0
  student.paste("The beach was nice today. ")
  student.retype("The beach was", "It is")
  student.cut(" today")
  expect student.practice().contains(`beautiful (a guess): you wrote "nice" instead`)
}

test "what's added to a sentence after a mend is part of it" {
  var student = typing("My frend came.")
  student.retype("frend", "friend")
  student.press_after("came", " and we played>!")
  student.cut("My friend came and ")
  expect student.practice() == friend_to_practice
}

test "a sentence is deleted even if its successor was begun in front of it" {
  var student = typing("I woke. My frend<<<iend came. We left.")
  student.press_after("woke. ", "Rain fell ")
  student.retype(" My friend came.", ".")
  expect student.attempts() == "rewritten  3 words in deleted sentences\n"
}

test "a sentence that was revised before goes with all of its words" {
  var student = at_the_beach()
  student.retype("beutiful", "gigantik<c")
  student.press_after("woke. ", "Luckyly<<<ily ")
  student.retype("gigantic today.", "Rain fell.")
  student.cut("Luckily The beach was ")
  expect student.attempts() == "rewritten  7 words in deleted sentences\n"
}

test "a new word can be given up between two goes" {
  var student = at_the_beach()
  student.retype("The beach was ", "Enormus<<<<<<<Big waves hit. ")
  student.cut("beutiful today. ")
  expect student.attempts()
    == "set aside  Enormus, replaced by \"Big\"\nrewritten  5 words in deleted sentences\n"
}

test "a new word that ran into an old one is judged by itself" {
  var student = at_the_beach()
  (first, second) =
    each(("tiful today.", "The beach was beu"), ("The beach was beu", "tiful today."))
  student.retype(first, "Becos<<ause it rained. ")
  student.cut(second)
  expect student.attempts()
    == "struggle   Becos → Because\nrewritten  5 words in deleted sentences\n"
}

test "a try that ran into the rest of an old word doesn't go with it" {
  var student = typing("My beautiful shore.")
  (first, others) = each(("M", ["y beautiful shore.", ""]), ("utif", ["ul shore.", "My bea"]))
  student.retype(first, " It rained becos<<<<<because of clouds. ")
  for piece in others { student.cut(piece) }
  expect student.attempts()
    == "struggle   becos → because\nrewritten  3 words in deleted sentences\n"
}

test "a word that's mended between two goes still goes with its sentence" {
  var student = at_the_beach()
  student.retype("today.", "Rain fell.")
  student.press_after("beu", each("<ut<<au", ">>>>><<<butiful<<<<<<<beautiful"))
  student.cut("The beach was beautiful ")
  expect student.attempts() == "rewritten  5 words in deleted sentences\n"
}

fn after_deleting_a_neighbor() -> Typist {
  var student = typing("I woke. The dog came home. We left.")
  student.cut("I woke. ")
  student
}

test "words added after a neighbor was deleted go with their sentence" {
  var student = after_deleting_a_neighbor()
  student.press_after("The ", "frendly<<<<<iendly ")
  student.retype("friendly ", "Rain fell. ")
  for piece in ["The ", "dog came home. "] { student.cut(piece) }
  expect student.attempts() == "rewritten  7 words in deleted sentences\n"
}

test "words added after a neighbor was deleted keep their sentence" {
  var student = after_deleting_a_neighbor()
  student.press_after("came", " running")
  student.retype("home.", "fast.")
  student.retype("The dog came", "Rats were")
  rewritten = student.findings().filter(finding => finding.verdict == :rewritten)
  expect rewritten.map(finding => finding.last().spelling) == ["I", "woke"]
}

test "a stray key between two goes doesn't make the new words part of the old sentence" {
  var student = typing("I woke. The dog ran off. We left.")
  student.retype("The dog ", "My frend<<<iend camex< home early. ")
  student.cut("ran off. ")
  student.cut("My friend came ")
  expect student.practice() == friend_to_practice
}

test "a sentence that was typed between two goes can be deleted in its turn" {
  var student = typing("I woke. The dog ran off. We left.")
  student.retype("ran off.", "My frend<<<iend came home.")
  student.retype("My friend came home.", "Rain fell.")
  student.cut("The dog ")
  expect student.attempts() == "rewritten  8 words in deleted sentences\n"
}

test "what's added to a sentence after a stray key is part of it" {
  var student = typing("My frend<<<iend came.")
  student.press_after("came", each(" homex< with gifts>!", " x<home with gifts>!"))
  student.cut("My friend came home ")
  expect student.practice() == friend_to_practice
}

test "a sentence's fights go with it and only with it, whatever is edited around it" (
  in_front: List<Action>,
  behind: List<Action>,
  is_deleted: Bool,
) {
  var student = typing("! Gran recieved<<<<<eived enormus<<<<<<<big parcels! ")
  student.cut("received ")
  student.act_at(student.text.size, behind)
  student.act_at(0, in_front)
  student.cut(if is_deleted { "Gran big parcels!" } else { " big parcels" })
  fights = student.fights()
  own = fights.count(fight => fight.attempts[0].spelling is "recieved" | "enormus")
  expect own == if is_deleted { 0 } else { 2 }
  expect student.practice().starts_with(title)
}

test "a sentence stays deleted when the one that was typed between its two goes is deleted too" {
  var student = typing("Dogs bark very loudly. Becos<<ause rain kept falling. ")
  student.press_after("loudly. ", "x<")
  student.retype("bark very loudly. ", "Cats purr softly. ")
  student.cut("Dogs ")
  student.retype("Because rain ", "Snow melts quickly. ")
  student.cut("kept falling. ")
  student.caret = 0
  student.press("Owls hoot. ")
  student.cut("Cats purr softly. ")
  student.retype("Snow melts quickly. ", "We left.")
  expect student.practice() == nothing_to_practice
}

test "a deleted first word goes with a sentence that's typed in its place and deleted too" {
  var student = typing("I woke. Becos<<ause we left.")
  student.retype("Because ", "Rain fell. ")
  student.cut("Rain fell. ")
  expect student.practice() == nothing_to_practice
}

test "typing a sentence's last remaining word again doesn't keep the sentence" {
  var student = typing("I woke. My frend<<<iend came home. We left.")
  student.cut("My friend came ")
  student.press_after("left", " then")
  student.retype("home", "home")
  expect student.practice() == nothing_to_practice
}
