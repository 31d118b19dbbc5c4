// A deleted sentence's short words come back by chance, or never left.
import ./printouts { friend_to_practice, nothing_to_practice }
import ./revising { Place, liked_the_beach }
import ./typist { Typist, typing }

test "a short word that comes back in a new sentence doesn't keep the old one" {
  var student = liked_the_beach()
  student.retype("the beutiful beach.", "Then the rain came.")
  student.cut("We liked ")
  expect student.practice() == nothing_to_practice
  expect student.attempts() == "rewritten  5 words in deleted sentences\n"
}

test "a short word that comes back in a rewording doesn't keep the old sentence" {
  var student = typing("I woke. I saw my frend<<<iend at the park. Dad left.")
  student.retype("friend at the park.", "Rain hit the roof.")
  student.cut("I saw my ")
  expect student.attempts() == "rewritten  7 words in deleted sentences\n"
}

test "a word that's like a short one doesn't keep the old sentence" {
  var student = typing("I woke. My frend<<<iend has two cats at home. Dad left.")
  student.retype("My friend has two cats ", "Mum went to bed becos<<ause of flu. ")
  student.cut("at home. ")
  expect student.attempts()
    == "struggle   becos → because\nrewritten  7 words in deleted sentences\n"
}

test "a short word doesn't keep a sentence whose front went first" {
  var student = typing("I woke. The sea scared my frend<<<iend very badly. Dad left.")
  student.retype("The sea scared my friend ", "Then the rain came. ")
  student.cut("very badly. ")
  expect student.practice() == nothing_to_practice
}

test "a sentence is kept by a longer word that's typed again, or a short one that never left" {
  (rest, deleted, keys) = each(
    ("we liked the rain.", "we liked the rain.", "Dad hates the rain."),
    ("I ran.", "ran.", "fell."),
  )
  var student = typing("I woke. My frend<<<iend said {rest}")
  student.retype(deleted, keys)
  student.cut("My friend said ")
  expect student.practice() == friend_to_practice
}

test "a sentence is kept by a short word that was mended on its own" {
  var student = typing("I woke. My frend<<<iend saw teh sea.")
  student.retype("teh", "The")
  student.retype("sea.", "tide rose.")
  student.cut("My friend saw ")
  expect student.practice() == friend_to_practice
}

// Sentences that share short words, or ones like them, and no longer word.
table Everyday | keys: Str {
  beach        | "We liked the beutiful<<<<<<<<beautiful beach."
  park         | "I saw my frend<<<iend at teh<<<the park."
  sea          | "The sea is too cold for me becos<<ause it's May."
  cats         | "My two cats don't sit on a mat."
  rain         | "Then teh<<<the rain came to<<too."
  bus          | "It's a long way to see the enormus<<ous bus."
  dog          | "I had to get my dog off the bed."
}

type Deleting = selecting | backspacing | every_other_word_first

fn Typist.delete(edit self, start: Int, size: Int, way: Deleting) {
  match way {
    :selecting => @change(:typed, start, size, "")
    :backspacing => {
      @caret = start + size
      @press("<".repeat(size))
    }
    :every_other_word_first => {
      var end = start
      runs = @text[start..start + size].chunks_by(char => char == ' ').map(run => run.size)
      for index, length in runs {
        if index % 4 < 2 { @change(:typed, end, length, "") } else { end += length }
      }

      @change(:typed, start, end - start, "")
    }
  }
}

test "after a rewrite in two goes, the essay is judged as if the old sentence was never there" (
  place: Place,
  was: Everyday,
  pick: u8,
  split: u8,
  way: Deleting,
  is_front_first: Bool,
) {
  others = Everyday.all.filter(sentence => sentence != was)
  keys = others[Int(pick) % others.size].keys
  sentence = Text.from_chars(typing(was.keys).text)
  words = sentence.words().list()
  count = 2 + Int(split) % (words.size - 2)  // The first go takes at least two words.
  first =
    (if is_front_first { words.first_items(count) } else { words.last_items(count) }).join(" ")
  rest = sentence.size - first.size

  var student = typing("{place.before}{was.keys}{place.after}")
  start = student.find(sentence)
  student.delete(if is_front_first { start } else { start + rest }, first.size, way)
  student.press(keys)
  student.delete(if is_front_first { student.caret } else { start }, rest, way)
  expect student.judged_words() == typing("{place.before}{keys}{place.after}").judged_words()
  expect student.findings().count(finding => finding.verdict == :rewritten) == words.size
}

// Ways for "the" to come back in "saw the sea", in which it hasn't gone.
type Comeback =
  | mended_alone
  | with_part_of_a_word
  | with_the_rest_of_a_word
  | with_a_stray_key
  | after_typing_between
  | corrected
  | beside_a_correction
  | pasted_back
  | partly_pasted_back
  | mended_after_a_paste

fn Typist.bring_back_the(edit self, way: Comeback) {
  match way {
    :mended_alone => @retype("the", "the")
    :with_part_of_a_word => @retype("aw the", "aw the")
    :with_the_rest_of_a_word => {
      @cut("ea")
      @press_after("My friend", ",")
      @retype("the s", "the")
    }
    :with_a_stray_key => {
      @press_after("saw ", "x<")
      @retype("the", "the")
    }
    :after_typing_between => {
      @retype("sea", "tide")
      @retype("the", "the")
    }
    :corrected => {
      @retype("the", "teh")
      @cut(" sea")
      @accept("teh", "the")
    }
    :beside_a_correction => {
      @cut("the ")
      @cut("?")
      @accept("Helo", "Hello")
      @press_after("saw ", "the ")
    }
    :pasted_back | :partly_pasted_back | :mended_after_a_paste => {
      @cut("the sea")
      @paste(if way == :partly_pasted_back { "the" } else { "the sea" })
      if way == :mended_after_a_paste { @retype("the", "the") }
    }
  }
}

test "a fight stays while a short word of its sentence does" (
  place: Place,
  comeback: Comeback,
  way: Deleting,
) {
  var student = typing("Helo?! {place.before}My frend<<<iend saw the sea.{place.after}")
  student.bring_back_the(comeback)
  (start, spared) = (student.find("My friend"), student.find("the"))
  end = spared + "the".size
  student.delete(end, (student.text[end..].find('.') else panic("it has a stop")) + 1, way)
  student.press(" wind rose.")
  student.delete(start, spared - start, way)
  expect student.practice().contains("fr[ie]nd") and not student.attempts().contains("rewritten")
}

test "a short word that comes back after a slip has still gone" {
  var student = typing("I woke. My frend<<<iend has nolij. We left.")
  student.retype("friend has nolij.", "dig<<og has fleas.")
  student.retype("My", "Our")
  expect student.practice() == nothing_to_practice
}

test "a short word goes along with a word of another sentence, or one that's mended by deleting" {
  (wrong, listed): (Str, List<Text>) = each(("Crabn", []), ("Crabb", ["Crabbs"]))
  var student = typing("My frend<<<iend liked it. {wrong}s hid.")
  student.press_after(wrong, "<")
  student.press_after("hid.", " Dad left.")
  student.retype("it. Crabs", "It all")
  student.cut("My friend liked ")
  expect student.hard_words().map(word => word.attempts[0].spelling) == listed
}

test "a short word that's mended between two goes, and then swept away, has gone" {
  var student = typing("I woke. We liked teh beutiful beach. Dad left.")
  student.retype("beach.", "rain came.")
  student.retype("teh", "the")
  student.retype("We liked the beutiful ", "Then the ")
  expect student.attempts() == "rewritten  5 words in deleted sentences\n"
}

test "a short word has gone even if a new one ran into it" {
  var student = liked_the_beach()
  student.retype(" beutiful beach.", "The rain came.")
  student.cut("We liked the")
  expect student.attempts() == "rewritten  5 words in deleted sentences\n"
}

test "pasting a new sentence doesn't paste the old one's short words back" {
  var student = liked_the_beach()
  student.cut("the beutiful beach.")
  student.paste("Then the rain came.")
  student.cut("We liked ")
  expect student.attempts() == "rewritten  5 words in deleted sentences\n"
}

test "a short word is counted in each sentence that it's deleted with" {
  var student = liked_the_beach()
  student.retype("the beutiful beach.", "Then the rain came.")
  student.cut("We liked ")
  student.cut("Then the rain came. ")
  expect student.attempts() == "rewritten  9 words in deleted sentences\n"
}

test "rewording short words doesn't change the count when the whole sentence goes" {
  var student = typing("I woke. Big waves came. Dad left.")
  student.retype("Big waves ", "Then my dog ")
  student.retype("my dog ", "rain fell. ")
  student.cut("Then rain fell. came. ")
  expect student.attempts() == "rewritten  8 words in deleted sentences\n"
}

test "short words don't keep an unfinished sentence, whatever the new ones' attempts" (
  place: Place,
) {
  var student = typing("{place.before}{place.after}")
  student.caret = typing(place.before).caret
  student.press("My frend<<<iend saw the sea")
  keys = each("Then the sea rose.", "Then the<<<the sea<<<sea rose.")
  student.retype("the sea", keys)
  student.cut("My friend saw ")
  expect student.judged_words() == typing("{place.before}{keys}{place.after}").judged_words()
}

test "what's added after short words were typed again is part of their sentence" {
  var student = typing("I woke. My frend<<<iend saw teh sea.")
  student.retype(each("teh", "saw teh"), "saw the")
  student.press_after("the ", "calm ")
  student.retype("sea.", "came.")
  student.delete(student.find("My"), student.find("calm") - student.find("My"), :selecting)
  expect student.practice() == friend_to_practice
}

test "a longer word that's typed again keeps its sentence, even if it was short on the way" {
  var student = typing("I woke. My frend<<<iend saw the crab.")
  student.retype("the crab.", "The cra<<<<<<<A crab hid.")
  student.cut("My friend saw ")
  expect student.practice() == friend_to_practice
}

test "a word's length is its letters, without apostrophes or accents" {
  (word, is_short) = each(("it’s", true), ("e\u{301}te\u{301}", true), ("don't", false))
  var student = typing("I woke. My frend<<<iend said {word} again.")
  student.retype("{word} again.", "So {word} stop.")
  student.cut("My friend said ")
  expect student.practice() == if is_short { nothing_to_practice } else { friend_to_practice }
}
