// A suggestion is logged as replacing whole sentences.
import ./printouts { friend_to_practice, nothing_to_practice }
import ./revising { liked_the_beach }
import ./typist { typing }

test "a suggestion that adds a comma to a sentence doesn't delete it" {
  var student = typing("I woke. Today my frend<<<iend came.")
  student.accept("Today my friend came.", "Today, my friend came.")
  expect student.practice() == friend_to_practice
}

test "a suggestion is judged the same, however many unchanged words it's logged with" {
  keys = "Hi. It rained becos<<ause of me. My frend. We saw an enormus<<<<<<<big cat."
  var narrow = typing(keys), wide = typing(keys)
  narrow.accept("frend", "friend")

  before = ["Hi. ", "It ", "rained because of ", "me. ", "My "].last_items(each(0..=5)).join("")
  after = [".", " We", " saw an big", " cat", "."].first_items(each(0..=5)).join("")
  wide.accept("{before}frend{after}", "{before}friend{after}")
  expect wide.attempts() == narrow.attempts()
}

test "a suggested sentence that shares only short words with the old one deletes it" {
  var student = liked_the_beach()
  student.accept("We liked the beutiful beach.", each("Then the rain came.", "We ran to the bus."))
  expect student.attempts() == "rewritten  5 words in deleted sentences\n"
}

test "a suggestion that drops a sentence deletes it, though another has the same words" {
  var student = typing("My frend<<<iend came. My old friend came home.")
  student.accept("My friend came. My old friend came home.", "My old friend came home.")
  expect student.practice() == nothing_to_practice
}
