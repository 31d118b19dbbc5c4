// Sentences that are deleted, and then pasted back in their place as part of a revision.
import server/scenarios
import ./runs { printed, with_tool }
import ./typist { Typist, typing }

const sentence = "My friend came round. "

// Each sentence as it's typed, and as it ends up.
const first_draft: List<(Text, Text)> = [
  ("My frend<<<iend came round. ", "My friend came round. "),
  ("It was enormus<<<<<<<big! ", "It was big! "),
  ("We sat untill dark.\n", "We sat untill dark.\n"),
  ("Teh<<he dog saw Mr. Hill. ", "The dog saw Mr. Hill. "),
  ("Becos<<ause? ", "Because? "),
]

type Outcome = kept | changed | dropped | untouched
type Going = at_once | backspaced | by_sentence | last_sentence_first | leaving_spaces

// The essay's first sentences, as far as the first that's untouched, are revised.
fn revised(outcomes: [Outcome], going: Going, is_reversed: Bool, is_pasted_first: Bool) -> Typist {
  var student = typing("Hello. {first_draft.map(pair => pair.0).join("")}Bye.")
  count = outcomes.find(:untouched) else outcomes.size
  old_texts = first_draft[..count].map(pair => pair.1)
  var new_texts: List<Text> = ["Look. "]
  for number, text in old_texts {
    if outcomes[number] == :kept { new_texts.push(text) }
    if outcomes[number] == :changed { new_texts.push("So {text}") }
  }

  if is_reversed { new_texts.reverse() }
  (start, size) = ("Hello. ".size, old_texts.sum(text => text.size))
  student.caret = start + size
  if is_pasted_first { student.paste(new_texts.join("")) }
  student.caret = start + size
  match going {
    :at_once => student.change(:typed, start, size, "")
    :backspaced => student.press("<".repeat(size))
    :by_sentence => for text in old_texts { student.change(:typed, start, text.size, "") }
    :last_sentence_first => for text in reverse old_texts {
      student.change(:typed, student.find(text), text.size, "")
    }
    :leaving_spaces => for text in old_texts { student.cut(text.trim_end()) }
  }

  if not is_pasted_first { student.paste(new_texts.join("")) }
  if Text.from_chars(student.text).contains("untill") {
    student.press_after("until", ">")
    student.press_after("Bye", " now")
  }

  student
}

test "deleting and then pasting in its place is just like pasting first" (
  outcomes: [Outcome; 5],
  going: Going,
  is_reversed: Bool,
) {
  pasted_first = revised(outcomes, going, is_reversed, is_pasted_first: true)
  expect revised(outcomes, going, is_reversed, is_pasted_first: false).attempts()
    == pasted_first.attempts()
}

const essay = "My friend came round. We ate. "

fn wiped() -> Typist {
  var student = typing("Hello. My frend<<<iend came round. We ate. Bye.")
  student.cut(essay)
  student
}

test "a sentence doesn't come back after typing, in another place, or changed" {
  var student = wiped(), revision: Str = "My friend came round. We sat. "
  match each(0..4) {
    0 => student.press("x<")
    1 => student.caret = 0
    2 => revision = "My friend came  round. We ate. Oh. "
    else => revision = "my friend came round. We ate. Oh. "
  }

  student.paste(revision)
  expect not student.attempts().contains("friend")
}

test "a deleted sentence may come back in the second of two pastes, or twice, and counts once" {
  var student = wiped()
  student.paste(each("Look. ", "Look. {sentence}"))
  student.paste("So. {sentence}")
  expect student.attempts()
    == "struggle   frend → friend\nrewritten  2 words in deleted sentences\n"
}

test "a sentence and its copy that are deleted together come back in the order that they stood" {
  var student = typing("Hello. My frend came. ")
  student.paste("My frend came. ")
  student.cut("My frend came. My frend came. ")
  student.paste("So. My frend came. My frend came. ")
  student.press_after("My fr", "i")
  expect student.attempts() == "struggle  frend → friend\n"
}

test "a fight follows its sentence through revisions, even if one is undone" {
  var student = wiped()
  student.paste("{sentence}We sat. ")
  student.cut("{sentence}We sat. ")
  second = each(essay, "We ran. {sentence}")
  student.paste(second)
  expect student.attempts().count("frend → friend") == 1

  student.press_after("Bye", " now")
  student.cut(second)
  student.paste("Oh. {sentence}Yes. ")
  expect student.attempts().count("frend → friend") == 1

  student.cut("{sentence}Yes. ")
  expect not student.attempts().contains("friend")
}

test "a stray key that's taken back just before the deletion doesn't change its sentence" {
  var student = typing("My frend<<<iend came round. We ate. ")
  student.caret = 0
  student.press(each("x<", "xz<<", "Go. x<"))
  student.cut(essay)
  student.paste("{sentence}We sat. ")
  expect student.attempts().count("frend → friend") == 1
}

test "a sentence that comes back in a pasted revision keeps its fight" with scenarios {
  var student = typing("My frend «friend came. I beleive «believe it rained. We had tea.")
  student.cut("My friend came. I believe it rained. We had tea.")
  student.paste("My friend came. I believe it poured. We had cake.")
  with_tool(() => {
    expect printed("attempts", [student])
      == "struggle   frend → friend\nrewritten  7 words in deleted sentences\n"
  })
}
