// A word is backspaced into, and the words that follow it are changed.
import ./printouts { friend_to_practice }
import ./typist { typing }

test "a word that's backspaced into and mended keeps its episode, though the rest is reworded" {
  student = typing("So my frend came home today{"<".repeat(19)}iend left.")
  expect student.practice() == friend_to_practice
}

type WordCount = Int where 0 <= it <= 5

test "a word that never left the page is one episode, however much is reworded after it" (
  deleted: WordCount,
  added: WordCount,
  spared: u8,
) {
  (first, word) = each(("frend", "friend"), ("crocadile", "crocodile"), ("becos", "because"))
  is_mended_early = each(false, true)
  var student = typing("So my {first}")
  if is_mended_early { student.retype(first, word) }
  student.press([" came", " home", " with", " ripe", " plums"][..deleted].join(""))
  left = 1 + Int(spared) % 2
  student.press("<".repeat(student.text.size - "So my ".size - left) + word[left..])
  student.press([" sang", " ten", " jolly", " old", " tunes"][..added].join("") + ".")
  own = student.judged_words().filter(judged => judged.contains(first) or judged.contains(word))
  expect own == ["{[first, word]} struggle"]
}
