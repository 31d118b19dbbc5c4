// Sentences that are moved by pasting a copy, and then deleting the original.
import ./typist { Typist, typing }

const sentence = "My friend came round. "
const fight = "struggle  frend → friend\n"

fn with_a_copy() -> Typist {
  var student = typing("I woke up. My frend<<<iend came round. We ate lunch. ")
  student.paste(sentence)
  student
}

test "a sentence that's copied and then deleted keeps its fight" {
  var student = with_a_copy()
  student.cut(sentence)
  expect student.attempts() == fight
}

type Step = paste(place: u8) | delete(u8) | change(u8) | type_again(place: u8)

// One of the places where the sentence stands. `is_copy` says that it was pasted while the sentence
// with the fight was on the page.
data Instance { has_the_fight: Bool = false, is_copy: Bool = false, is_changed: Bool = false }

fn Instance.text(self) -> Str {
  if @is_changed { "My friend came right round. " } else { sentence }
}

test "among any number of copies, a fight counts once while it has an unchanged one to go to" (
  steps: List<Step>,
) {
  var student = typing("I woke up. My frend<<<iend came round. We ate lunch. ")
  var instances: List<Instance> = [Instance { has_the_fight: true }], has_moved = false
  for step in steps.first_items(8) {
    pick = match step {
      :paste(place) | :type_again(place) => Int(place) % (instances.size + 1)
      :delete(choice) | :change(choice) => Int(choice) % instances.size
    }

    student.caret = "I woke up. ".size + instances[..pick].sum(instance => instance.text().size)
    has_copy = instances.any(one => one.is_copy and not one.is_changed and not one.has_the_fight)
    match step {
      // Once it has moved, pasting just the sentence would also bring back what was cut.
      :paste(_) if instances.any(one => one.has_the_fight and not one.is_changed) => {
        student.paste(if has_moved { "{sentence}Oh. " } else { sentence })
        if has_moved { student.cut("Oh. ") }
        instances.insert(pick, Instance { is_copy: true })
      }
      :type_again(_) => {
        student.press(sentence)
        instances.insert(pick, Instance {})
      }
      :change(_) if not instances[pick].is_changed and not instances[pick].has_the_fight => {
        student.change(:typed, student.caret + "My friend came ".size, 0, "right ")
        instances[pick].is_changed = true
      }
      :delete(_) if instances.size > 1 => {
        student.change(:typed, student.caret, instances[pick].text().size, "")
        student.press_after("woke", " x<<")
        if instances.remove(pick).has_the_fight and has_copy {
          has_moved = true
          heirs = instances.filter(one => one.is_copy and not one.is_changed)
          expect student.attempts().count("frend → friend") == 1
          if heirs.size > 1 { break }  // The program may choose any of them.
          for edit one in instances { one.has_the_fight = one.is_copy and not one.is_changed }
        }
      }
      else => {}
    }

    deserved = instances.count(instance => instance.has_the_fight)
    expect student.attempts().count("frend → friend") == deserved
  }
}

test "a word's episode goes on in the copy" {
  var student = typing("My frend came. It was enormus<<<<<<<big. We ate. ")
  student.paste("Yes. My frend came. It was big. ")
  student.cut("My frend came. It was big. ")
  student.press_after("My fr", "i")
  expect student.attempts()
    == "struggle   frend → friend\nset aside  enormus, replaced by \"big\"\n"

  student.cut("My friend came. It was big. ")
  expect student.attempts() == "rewritten  7 words in deleted sentences\n"
}

test "a copy that isn't whole, unchanged, still there and newer than the sentence starts afresh" {
  var student = with_a_copy()
  start = student.text.size - sentence.size
  match each(0..5) {
    0 => student.press("<<")
    1 => student.press("<<<<<<<home. ")
    2 => student.change(:typed, start, sentence.size, "")
    3 => student.change(:typed, student.find("We"), student.text.size - student.find("We"), "")
    else => {
      student = typing("")
      student.paste(sentence)
      student.caret = 0
      student.press("My frend<<<iend came round. ")
    }
  }

  student.cut(sentence)
  expect not student.attempts().contains("friend")
}

test "deleting a sentence along with its copy marks nothing" {
  var student = with_a_copy()
  student.cut("{sentence}We ate lunch. {sentence}")
  expect student.attempts() == "rewritten  11 words in deleted sentences\n"
}

test "a fight follows its sentence from copy to copy" {
  var student = with_a_copy()
  is_pasted_first = each(false, true)
  if is_pasted_first { student.paste(sentence) }
  student.cut(sentence)
  student.press_after("woke", " early")
  student.caret = student.text.size
  if not is_pasted_first { student.paste("So. {sentence}") }
  student.cut(sentence)
  expect student.attempts() == fight
}

test "an original that Undo brings back keeps its fight when the copy goes" {
  var student = with_a_copy()
  student.cut(sentence)
  student.paste(sentence)
  student.press_after("round", " again")
  student.cut(sentence)
  expect student.attempts()
    == "struggle   frend → friend\nrewritten  4 words in deleted sentences\n"
}

test "the original may leave its stop behind, or be added to first" {
  var student = with_a_copy()
  added = each("", " again")
  student.press_after("round", added)
  student.cut("My friend came round{added}{each("", ".")}")
  expect student.attempts().count("frend → friend") == 1
}

test "two sentences that move into one copy each keep their fight" {
  var student = typing("A crocadile<<<<<odile hid. ".repeat(2) + "We left. ")
  student.paste("A crocodile hid. ")
  student.cut("A crocodile hid. A crocodile hid. ")
  expect student.attempts() == "struggle  crocadile → crocodile → crocadile → crocodile\n"
}

test "a second paste, after the original has gone, starts afresh" {
  var student = typing("My frend came. We ate. ")
  student.paste("My frend came. ")
  student.cut("My frend came. ")
  student.caret = student.text.size
  student.paste("My frend came. ")
  student.press_after("My fr", "i")
  expect student.attempts() == fight
}

test "a second paste, after the original has gone, keeps the fight if the first copy is deleted" {
  var student = with_a_copy()
  student.cut(sentence)
  student.caret = 0
  student.paste(sentence)
  student.press_after("round", " again")
  student.cut(sentence)
  expect student.attempts().count("frend → friend") == 1
}

test "in one run of deleting, it matters whether the original or part of its copy went first" {
  var student = typing("My frend<<<iend came round. ")
  student.paste(sentence)
  pieces = [(0, sentence.size), (sentence.size, "My ".size)]
  is_original_first = each(false, true)
  if is_original_first {
    for (_, size) in pieces { student.change(:typed, 0, size, "") }
  } else {
    for (start, size) in reverse pieces { student.change(:typed, start, size, "") }
  }

  expect student.attempts().contains("frend → friend") == is_original_first
}

test "a misspelling that has moved can be mended in any way that it could have been before" {
  var student = typing("We sat untill the sun came up. We ate. ")
  student.paste("We sat untill the sun came up. ")
  student.cut("We sat untill the sun came up. ")
  if each(false, true) {
    student.press_after("until", ">")
    student.press_after("ate", " well")
    student.cut("until ")
  } else {
    student.cut("ill the sun came up")
    student.press("il Jo left us")
  }

  expect student.attempts().contains("untill → until\n")
}

test "Undo brings back part of a deleted copy, and not the original that once stood there" {
  var student = typing("My frend<<<iend came round. ")
  student.paste(sentence)
  student.cut(sentence)
  student.press_after("round. ", "We ate. ")
  student.press("<".repeat(student.text.size))
  student.paste(sentence)
  student.caret = 0
  student.paste(sentence)
  student.change(:typed, sentence.size, sentence.size, "")
  expect student.attempts().contains("frend → friend")
}

test "two sentences that read alike can each be cut and pasted, and neither is the other's copy" {
  var student = typing("We ate. A nife fell. A nife fell. ")
  for _ in 0..2 {
    student.change(:typed, student.text.size - "A nife fell. ".size, "A nife fell. ".size, "")
    student.caret = 0
    student.paste("A nife fell. ")
  }

  student.press_after("A ", "k")
  expect student.attempts().contains("nife → knife") and not student.attempts().contains("pasted")
}

test "a copy that took the place of a stray key brings no help along when it moves on" {
  var student = typing("Becos<<ause it fell. ")
  text = Text.from_chars(student.text)
  student.caret = 0
  student.press("x<")
  for _ in 0..2 {
    student.caret = 0
    student.paste(text)
    student.change(:typed, text.size, text.size, "")
  }

  expect student.attempts().contains("  Becos → Because\n")
}

test "a sentence has moved even if another copy is then pasted where its last piece was" {
  text = "We sat there tomorow. "
  var student = typing(text)
  student.caret = 0
  student.paste(text)
  student.change(:typed, 2 * text.size - "tomorow. ".size, "tomorow. ".size, "")
  student.press("Rain fell. ")
  student.change(:typed, text.size, "We sat there ".size, "")
  student.paste(each("We sat there tomorow. ", "We sat there all day. "))
  expect student.attempts() == "Every word went down in one go.\n"
}

test "a copy that was added to can move in pieces, though the last reads as it once did" {
  var student = with_a_copy()
  student.cut(sentence)
  student.press_after("lunch. ", "Then ")
  student.caret = 0
  student.paste("Then {sentence}")
  student.change(:typed, student.find("lunch. ") + "lunch. ".size, "Then ".size, "")
  student.press("Rain fell. ")
  student.press(">".repeat(sentence.size))
  expect student.attempts() == fight
}

test "a word that's moved twice and then mended by deleting had no help" {
  text = "We sat untill dark. "
  var student = typing("{text}Go. ")
  for _ in 0..2 {
    student.caret = 0
    student.paste(text)
    student.change(:typed, text.size, text.size, "")
  }

  student.press_after("until", ">")
  student.cut("We sat until dark. ")
  student.caret = student.text.size
  student.paste("We sat until dark. ")
  expect student.attempts() == "struggle  untill → until\n"
}

test "a word that's added to a moved sentence goes with it, in any number of goes" {
  var student = with_a_copy()
  student.cut(sentence)
  student.press_after("lunch. ", "Becos<<ause ")
  student.cut("Because ")
  student.press("Rain fell. ")
  student.cut(sentence)
  expect student.attempts() == "rewritten  5 words in deleted sentences\n"
}

test "a sentence moves into its copy, though its last piece reads like a later paste" {
  var student = with_a_copy()
  student.cut("My friend came ")
  student.press("Rain fell. ")
  student.press(">".repeat("round. ".size))
  student.change(:typed, student.text.size - "round. ".size, "round. ".size, "")
  student.paste("round. ")
  expect student.attempts() == fight
}
