// What the student is told after deleting a sentence, or only a part of one.
import ./edits { Edit }
import ./typist { Action, Typist, typing }

const title = "Words I fought with\n===================\n\n"

const nothing_to_practice =
  title + "No word put up a fight this time, so there's nothing to practice.\n"

const preamble =
  title + "Finished writing hides the work that went into it. Here's some of yours.\n\n"

const friend_to_practice = preamble + """
  Worth a little practice
  -----------------------
  ie and ei
    friend          fr[ie]nd            2 tries
    Tip: It's often ie, and often ei after c.

  """

fn at_the_beach() -> Typist {
  var student = typing("I woke. The beach was beutiful today. We left.")
  student.flag("beutiful")
  student
}

test "a sentence that's rewritten in two goes is deleted" {
  var student = at_the_beach()
  student.retype("beutiful today.", "Rain fell.")
  student.cut("The beach was ")
  expect student.practice() == nothing_to_practice
  expect student.attempts() == "rewritten  5 words in deleted sentences\n"
}

test "a struggle among the words typed between two goes still shows" {
  var student = typing("I woke. My frend<<<iend came home early. We left.")
  student.retype("My friend ", "Rain fell becos<<ause of clouds. ")
  student.cut("came home early. ")
  expect student.attempts()
    == "struggle   becos → because\nrewritten  5 words in deleted sentences\n"
}

test "replacing only the back of a sentence sets its hard word aside" {
  var student = at_the_beach()
  student.retype("beutiful today.", "nice.")
  expect student.practice() == preamble + """
    Words you set aside
    -------------------
    You reached for these, and they're still yours to use.
      beautiful (a guess): you wrote "nice" instead

    """
}

test "deleting only the front of a sentence keeps its fight" {
  var student = typing("I woke. My frend<<<iend said I ran home.")
  student.cut("My friend said ")
  expect student.practice() == friend_to_practice
}

test "a word that's typed again in its place hasn't gone" {
  var student = typing("I woke. My frend came home.")
  var steps = [("frend came home.", "friend came home."), ("My", "Our")]
  if each(false, true) { steps.reverse() }
  for (passage, keys) in steps { student.retype(passage, keys) }
  expect student.practice() == friend_to_practice
}

// Where a sentence stands in the essay.
table Place | before: Str                  | after: Str {
  alone     | ""                           | ""
  first     | ""                           | " We left becos<<ause of it."
  middle    | "I woke becos<<ause of it. " | " Becos<<ause of it we left."
  own_line  | "I woke\n"                   | "\nWe left."
  last      | "I woke becos<<ause of it! " | ""
}

// What's typed between two deletions.
table Phrase  | keys: Str {
  nothing     | ""
  word        | " snow "
  lookalike   | " Then "
  sentence    | " Rain fell. "
  fight       | " becos<<ause "
  wiped_fight | " it rained becos<<<<<because of clouds. "
}

data Go { start: u8, length: u8, phrase: Phrase }

const doomed_keys = "My frend<<<iend saw the enormus<<<<<<<big beutiful<<<<<<<<beautiful shore"
const doomed_text = "My friend saw the big beautiful shore"

// Deletes the `size` characters at `start` in these goes, and then deletes whatever they've left.
fn Typist.delete_in_goes(edit self, start: Int, size: Int, goes: [Go]) {
  var is_doomed = List.filled_by(@text.size, index => start <= index < start + size)
  for go in goes + List.filled(size, Go { start: 0, length: 255, phrase: :nothing }) {
    left = List.filled_by(@text.size, index => index).filter(index => is_doomed[index])
    if left.is_empty() { return }
    from = left[Int(go.start) % left.size]
    reach = is_doomed[from..].first_items(Int(go.length) + 1)
    count = reach.find(false) else reach.size
    @change(:typed, from, count, "")
    @press(go.phrase.keys)
    is_doomed.replace_range(from, from + count, List.filled(@caret - from, false))
  }
}

// The view names just the other fights, and counts the doomed words, with the one that was given
// up.
fn only_other_fights(student: Typist) -> Text {
  fights = Text.from_chars(student.text).count("ecause")
  "struggle   becos → because\n".repeat(fights) + "rewritten  8 words in deleted sentences\n"
}

test "a finished sentence is deleted wherever it stood, in any pieces, with typing between" (
  place: Place,
  goes: List<Go>,
) {
  var student = typing("{place.before}{doomed_keys}.{place.after}")
  student.delete_in_goes(student.find(doomed_text), doomed_text.size + 1, goes)
  expect student.attempts().lower_ascii() == only_other_fights(student)
}

test "a fight stays while any word of its sentence does" (
  place: Place,
  is_typed_last: Bool,
  spared: u8,
  changes: List<(u8, Bool)>,
) {
  var student = typing(place.before)
  start = student.caret
  if is_typed_last { student.press(place.after) }
  student.caret = start
  student.press("Once my x<old frend<<<<<friend saww< sx<ome crabs.")
  if not is_typed_last { student.press(place.after) }

  var pieces: List<Text> = ["Once", "my", "old", "friend", "saw", "some", "crabs"]
  is_ending_changed = each(false, true)
  if is_ending_changed { student.press_after("crabs", ">!") }
  pieces.remove(Int(spared) % pieces.size)
  for (pick, is_replaced) in changes.first_items(pieces.size) {
    student.retype(pieces.remove(Int(pick) % pieces.size), if is_replaced { "blue" } else { "" })
  }

  expect student.findings()
    .any(finding => finding.verdict.is_fight() and finding.spelling == "friend")
}

test "a word that's typed again after a slip, corrected or pasted back hasn't gone" {
  var student = typing("I woke. My frend<<<iend gets nolij. We left.")
  match each(0..3) {
    0 => student.retype("friend gets nolij.", "dig<<og gets fleas.")
    1 => {
      student.retype("friend gets", "dog lacks")
      student.accept("nolij", "knowledge")
      student.press_after("knowledge", ">!")
    }
    else => {
      student.retype("friend gets nolij.", "dog barks a lot at night. It ")
      student.paste("friend gets nolij.")
    }
  }

  student.retype("My", "Our")
  expect student.practice().contains("friend") and not student.attempts().contains("rewritten")
}

test "an ending that's pasted back hasn't gone" {
  var student = at_the_beach()
  student.retype("beutiful", "nice")
  student.cut("The beach was nice today. ")
  student.caret = 0
  student.paste("The beach was nice today. ")
  student.retype("The beach was", "It is")
  student.cut(" today")
  expect student.practice().contains(`beautiful (a guess): you wrote "nice" instead`)
}

test "what's added to a sentence after a mend is part of it" {
  var student = typing("My frend came.")
  student.retype("frend", "friend")
  student.press_after("came", " and we played>!")
  student.cut("My friend came and ")
  expect student.practice() == friend_to_practice
}

test "a sentence is deleted even if its successor was begun in front of it" {
  var student = typing("I woke. My frend<<<iend came. We left.")
  student.press_after("woke. ", "Rain fell ")
  student.retype(" My friend came.", ".")
  expect student.attempts() == "rewritten  3 words in deleted sentences\n"
}

test "a sentence that was revised before goes with all of its words" {
  var student = at_the_beach()
  student.retype("beutiful", "gigantik<c")
  student.press_after("woke. ", "Luckyly<<<ily ")
  student.retype("gigantic today.", "Rain fell.")
  student.cut("Luckily The beach was ")
  expect student.attempts() == "rewritten  7 words in deleted sentences\n"
}

test "a new word can be given up between two goes" {
  var student = at_the_beach()
  student.retype("The beach was ", "Enormus<<<<<<<Big waves hit. ")
  student.cut("beutiful today. ")
  expect student.attempts()
    == "set aside  Enormus, replaced by \"Big\"\nrewritten  5 words in deleted sentences\n"
}

test "a new word that ran into an old one is judged by itself" {
  var student = at_the_beach()
  (first, second) =
    each(("tiful today.", "The beach was beu"), ("The beach was beu", "tiful today."))
  student.retype(first, "Becos<<ause it rained. ")
  student.cut(second)
  expect student.attempts()
    == "struggle   Becos → Because\nrewritten  5 words in deleted sentences\n"
}

test "a try that ran into the rest of an old word doesn't go with it" {
  var student = typing("My beautiful shore.")
  (first, others) = each(("M", ["y beautiful shore.", ""]), ("utif", ["ul shore.", "My bea"]))
  student.retype(first, " It rained becos<<<<<because of clouds. ")
  for piece in others { student.cut(piece) }
  expect student.attempts()
    == "struggle   becos → because\nrewritten  3 words in deleted sentences\n"
}

test "a word that's mended between two goes still goes with its sentence" {
  var student = at_the_beach()
  student.retype("today.", "Rain fell.")
  student.press_after("beu", each("<ut<<au", ">>>>><<<butiful<<<<<<<beautiful"))
  student.cut("The beach was beautiful ")
  expect student.attempts() == "rewritten  5 words in deleted sentences\n"
}

test "a new sentence that's scrapped in the middle of an essay is deleted" {
  var student = typing("I woke. We left.")
  student.press_after("woke. ", "My frend<<<iend came home")
  student.retype("My friend came home", each("Rain fell. ", "My friend came home. "))
  expect student.practice() == nothing_to_practice
  expect student.attempts() == "rewritten  4 words in deleted sentences\n"
}

test "a new sentence that's scrapped at the essay's start is deleted" {
  var student = typing("We left.")
  student.caret = 0
  student.press("My frend<<<iend came ")
  for word in ["came ", "friend ", "My "] { student.cut(word) }
  expect student.attempts() == "rewritten  3 words in deleted sentences\n"
}

test "words in front of a sentence keep their fight unless there are three and they all go" {
  var student = typing("I woke. We left.")
  (rest, deleted) = each(
    (" ", "My friend "),
    (" came home ", "My friend came "),
    (" came home ", "friend came home "),
  )
  student.press_after("woke. ", "My frend<<<iend{rest}")
  student.cut(deleted)
  expect student.practice() == friend_to_practice
}

test "a scrapped sentence that's pasted back keeps its fight" {
  var student = typing("I woke. We left.")
  student.press_after("woke. ", "My frend<<<iend came home")
  student.cut("My friend came home")
  student.paste("My friend came home")
  student.press(". ")
  expect student.practice() == friend_to_practice
}

test "an unfinished sentence is deleted wherever it was begun, in any pieces" (
  place: Place,
  goes: List<Go>,
) {
  var student = typing(place.before)
  start = student.caret
  student.press(place.after)
  student.caret = start
  student.press(doomed_keys)

  // Until words have gone, more typing just makes an unfinished sentence longer.
  student.delete_in_goes(start, doomed_text.size, match each(0..3) {
    0 => goes.map(go => Go { ..go, phrase: :nothing })
    1 => [Go { start: 0, length: 9, phrase: :sentence }] + goes
    else => [Go { start: 22, length: 255, phrase: :sentence }] + goes
  })

  expect student.attempts().lower_ascii() == only_other_fights(student)
}

test "a word that goes in pieces is counted once, whatever is typed elsewhere" {
  var student = typing("I woke. My frend<<<iend came home")
  for piece in ["iend", "came home", "My fr "] {
    student.cut(piece)
    student.press_after("I ", "so ")
  }

  expect student.attempts() == "rewritten  4 words in deleted sentences\n"
}

test "words in front of a sentence may go one at a time, with typing between" {
  var student = typing("I woke. We left.")
  student.press_after("woke. ", "My frend<<<iend came")
  student.retype("came", "Rain fell. ")
  student.cut("My friend ")
  expect student.attempts() == "rewritten  3 words in deleted sentences\n"
}

test "a word that was given up while its sentence was being written stays given up" {
  var student = typing("It was enormus<<<<<<<big and we loved it.")
  student.retype("It was", "The sea looked")
  expect student.practice().contains(`enormous (a guess): you wrote "big" instead`)
}

test "a scrapped sentence doesn't take along the opening that it replaced" {
  var student = typing("Becos<<ause we left.")
  student.retype("Because ", "My frend<<<iend came ")
  student.cut("My friend came ")
  expect student.attempts()
    == "struggle   Becos → Because\nrewritten  3 words in deleted sentences\n"
}

fn liked_the_beach() -> Typist {
  var student = typing("I woke. We liked the beutiful beach. Dad left.")
  student.flag("beutiful")
  student
}

test "a short word that comes back in a new sentence doesn't keep the old one" {
  var student = liked_the_beach()
  student.retype("the beutiful beach.", "Then the rain came.")
  student.cut("We liked ")
  expect student.practice() == nothing_to_practice
  expect student.attempts() == "rewritten  5 words in deleted sentences\n"
}

test "a short word that comes back in a rewording doesn't keep the old sentence" {
  var student = typing("I woke. I saw my frend<<<iend at the park. Dad left.")
  student.retype("friend at the park.", "Rain hit the roof.")
  student.cut("I saw my ")
  expect student.attempts() == "rewritten  7 words in deleted sentences\n"
}

test "a word that's like a short one doesn't keep the old sentence" {
  var student = typing("I woke. My frend<<<iend has two cats at home. Dad left.")
  student.retype("My friend has two cats ", "Mum went to bed becos<<ause of flu. ")
  student.cut("at home. ")
  expect student.attempts()
    == "struggle   becos → because\nrewritten  7 words in deleted sentences\n"
}

test "a short word doesn't keep a sentence whose front went first" {
  var student = typing("I woke. The sea scared my frend<<<iend very badly. Dad left.")
  student.retype("The sea scared my friend ", "Then the rain came. ")
  student.cut("very badly. ")
  expect student.practice() == nothing_to_practice
}

test "a sentence is kept by a longer word that's typed again, or a short one that never left" {
  (rest, deleted, keys) = each(
    ("we liked the rain.", "we liked the rain.", "Dad hates the rain."),
    ("I ran.", "ran.", "fell."),
  )
  var student = typing("I woke. My frend<<<iend said {rest}")
  student.retype(deleted, keys)
  student.cut("My friend said ")
  expect student.practice() == friend_to_practice
}

test "a sentence is kept by a short word that was mended on its own" {
  var student = typing("I woke. My frend<<<iend saw teh sea.")
  student.retype("teh", "The")
  student.retype("sea.", "tide rose.")
  student.cut("My friend saw ")
  expect student.practice() == friend_to_practice
}

// Sentences that share short words, or ones like them, and no longer word.
table Everyday | keys: Str {
  beach        | "We liked the beutiful<<<<<<<<beautiful beach."
  park         | "I saw my frend<<<iend at teh<<<the park."
  sea          | "The sea is too cold for me becos<<ause it's May."
  cats         | "My two cats don't sit on a mat."
  rain         | "Then teh<<<the rain came to<<too."
  bus          | "It's a long way to see the enormus<<ous bus."
  dog          | "I had to get my dog off the bed."
}

type Deleting = selecting | backspacing | every_other_word_first

fn Typist.delete(edit self, start: Int, size: Int, way: Deleting) {
  match way {
    :selecting => @change(:typed, start, size, "")
    :backspacing => {
      @caret = start + size
      @press("<".repeat(size))
    }
    :every_other_word_first => {
      var end = start
      runs = @text[start..start + size].chunks_by(char => char == ' ').map(run => run.size)
      for index, length in runs {
        if index % 4 < 2 { @change(:typed, end, length, "") } else { end += length }
      }

      @change(:typed, start, end - start, "")
    }
  }
}

// Each word that isn't in a deleted sentence, with its attempts and its verdict.
fn Typist.judged_words(self) -> List<Text> {
  judged = @findings().filter(finding => finding.verdict != :rewritten)
  judged.map(word => "{word.attempts.map(attempt => attempt.spelling)} {word.verdict}").sorted()
}

test "after a rewrite in two goes, the essay is judged as if the old sentence was never there" (
  place: Place,
  was: Everyday,
  pick: u8,
  split: u8,
  way: Deleting,
  is_front_first: Bool,
) {
  others = Everyday.all.filter(sentence => sentence != was)
  keys = others[Int(pick) % others.size].keys
  sentence = Text.from_chars(typing(was.keys).text)
  words = sentence.words().list()
  count = 2 + Int(split) % (words.size - 2)  // The first go takes at least two words.
  first =
    (if is_front_first { words.first_items(count) } else { words.last_items(count) }).join(" ")
  rest = sentence.size - first.size

  var student = typing("{place.before}{was.keys}{place.after}")
  start = student.find(sentence)
  student.delete(if is_front_first { start } else { start + rest }, first.size, way)
  student.press(keys)
  student.delete(if is_front_first { student.caret } else { start }, rest, way)
  expect student.judged_words() == typing("{place.before}{keys}{place.after}").judged_words()
  expect student.findings().count(finding => finding.verdict == :rewritten) == words.size
}

// Ways for "the" to come back in "saw the sea", in which it hasn't gone.
type Comeback =
  | mended_alone
  | with_part_of_a_word
  | with_the_rest_of_a_word
  | with_a_stray_key
  | after_typing_between
  | corrected
  | beside_a_correction
  | pasted_back
  | partly_pasted_back
  | mended_after_a_paste

fn Typist.bring_back_the(edit self, way: Comeback) {
  match way {
    :mended_alone => @retype("the", "the")
    :with_part_of_a_word => @retype("aw the", "aw the")
    :with_the_rest_of_a_word => {
      @cut("ea")
      @press_after("My friend", ",")
      @retype("the s", "the")
    }
    :with_a_stray_key => {
      @press_after("saw ", "x<")
      @retype("the", "the")
    }
    :after_typing_between => {
      @retype("sea", "tide")
      @retype("the", "the")
    }
    :corrected => {
      @retype("the", "teh")
      @cut(" sea")
      @accept("teh", "the")
    }
    :beside_a_correction => {
      @cut("the ")
      @cut("?")
      @accept("Helo", "Hello")
      @press_after("saw ", "the ")
    }
    :pasted_back | :partly_pasted_back | :mended_after_a_paste => {
      @cut("the sea")
      @paste(if way == :partly_pasted_back { "the" } else { "the sea" })
      if way == :mended_after_a_paste { @retype("the", "the") }
    }
  }
}

test "a fight stays while a short word of its sentence does" (
  place: Place,
  comeback: Comeback,
  way: Deleting,
) {
  var student = typing("Helo?! {place.before}My frend<<<iend saw the sea.{place.after}")
  student.bring_back_the(comeback)
  (start, spared) = (student.find("My friend"), student.find("the"))
  end = spared + "the".size
  student.delete(end, (student.text[end..].find('.') else panic("it has a stop")) + 1, way)
  student.press(" wind rose.")
  student.delete(start, spared - start, way)
  expect student.practice().contains("fr[ie]nd") and not student.attempts().contains("rewritten")
}

test "a short word that comes back after a slip has still gone" {
  var student = typing("I woke. My frend<<<iend has nolij. We left.")
  student.retype("friend has nolij.", "dig<<og has fleas.")
  student.retype("My", "Our")
  expect student.practice() == nothing_to_practice
}

test "a short word goes along with a word of another sentence, or one that's mended by deleting" {
  (wrong, listed): (Str, List<Text>) = each(("Crabn", []), ("Crabb", ["Crabbs"]))
  var student = typing("My frend<<<iend liked it. {wrong}s hid.")
  student.press_after(wrong, "<")
  student.press_after("hid.", " Dad left.")
  student.retype("it. Crabs", "It all")
  student.cut("My friend liked ")
  expect student.hard_words().map(word => word.attempts[0].spelling) == listed
}

test "a short word that's mended between two goes, and then swept away, has gone" {
  var student = typing("I woke. We liked teh beutiful beach. Dad left.")
  student.retype("beach.", "rain came.")
  student.retype("teh", "the")
  student.retype("We liked the beutiful ", "Then the ")
  expect student.attempts() == "rewritten  5 words in deleted sentences\n"
}

test "a short word has gone even if a new one ran into it" {
  var student = liked_the_beach()
  student.retype(" beutiful beach.", "The rain came.")
  student.cut("We liked the")
  expect student.attempts() == "rewritten  5 words in deleted sentences\n"
}

test "pasting a new sentence doesn't paste the old one's short words back" {
  var student = liked_the_beach()
  student.cut("the beutiful beach.")
  student.paste("Then the rain came.")
  student.cut("We liked ")
  expect student.attempts() == "rewritten  5 words in deleted sentences\n"
}

test "a short word is counted in each sentence that it's deleted with" {
  var student = liked_the_beach()
  student.retype("the beutiful beach.", "Then the rain came.")
  student.cut("We liked ")
  student.cut("Then the rain came. ")
  expect student.attempts() == "rewritten  9 words in deleted sentences\n"
}

test "rewording short words doesn't change the count when the whole sentence goes" {
  var student = typing("I woke. Big waves came. Dad left.")
  student.retype("Big waves ", "Then my dog ")
  student.retype("my dog ", "rain fell. ")
  student.cut("Then rain fell. came. ")
  expect student.attempts() == "rewritten  8 words in deleted sentences\n"
}

test "short words don't keep an unfinished sentence, whatever the new ones' attempts" (
  place: Place,
) {
  var student = typing("{place.before}{place.after}")
  student.caret = typing(place.before).caret
  student.press("My frend<<<iend saw the sea")
  keys = each("Then the sea rose.", "Then the<<<the sea<<<sea rose.")
  student.retype("the sea", keys)
  student.cut("My friend saw ")
  expect student.judged_words() == typing("{place.before}{keys}{place.after}").judged_words()
}

test "what's added after short words were typed again is part of their sentence" {
  var student = typing("I woke. My frend<<<iend saw teh sea.")
  student.retype(each("teh", "saw teh"), "saw the")
  student.press_after("the ", "calm ")
  student.retype("sea.", "came.")
  student.delete(student.find("My"), student.find("calm") - student.find("My"), :selecting)
  expect student.practice() == friend_to_practice
}

test "a longer word that's typed again keeps its sentence, even if it was short on the way" {
  var student = typing("I woke. My frend<<<iend saw the crab.")
  student.retype("the crab.", "The cra<<<<<<<A crab hid.")
  student.cut("My friend saw ")
  expect student.practice() == friend_to_practice
}

test "a word's length is its letters, without apostrophes or accents" {
  (word, is_short) = each(("it’s", true), ("e\u{301}te\u{301}", true), ("don't", false))
  var student = typing("I woke. My frend<<<iend said {word} again.")
  student.retype("{word} again.", "So {word} stop.")
  student.cut("My friend said ")
  expect student.practice() == if is_short { nothing_to_practice } else { friend_to_practice }
}

// Cuts a passage, and pastes it at the essay's end.
fn Typist.move(edit self, passage: Str) {
  @cut(passage)
  @caret = @text.size
  @paste(passage)
}

test "a sentence that's moved keeps its fights, whatever was deleted from it before" {
  (deleted, rest) = each(("old ", "My friend came. "), ("friend ", "My old came. "))
  var student = typing("I woke. My old frend<<<iend came. We left. ")
  student.cut(deleted)
  student.press_after("left", " then")
  student.move(rest)
  expect student.practice() == friend_to_practice

  student.cut(rest)
  expect student.attempts() == "rewritten  4 words in deleted sentences\n"
}

test "a sentence isn't deleted if a part of it is pasted back, but its neighbor still is" {
  var student = typing("It rained becos<<ause of me. My frend<<<iend came home. We left. ")
  student.cut("came home. ")
  student.press_after("left", " then")
  student.cut("It rained because of me. My friend ")
  student.paste("came home. ")
  expect student.practice() == friend_to_practice
}

test "a sentence that's moved keeps its fights, whatever is deleted beside it" {
  var student = typing("I woke. My frend<<<iend came. It rained becos<<ause of me. We left. ")
  var passages = ["It rained because of me. ", "My friend came. "]
  if each(false, true) { passages.reverse() }
  for passage in passages { student.cut(passage) }
  student.press_after("left. ", "So. ")
  student.paste("My friend came. ")
  expect student.practice() == friend_to_practice
}

test "Undo can bring back some of a run of deleting, a piece at a time" {
  fought = ["My ", "fri", "end came. "]
  is_backward = each(false, true)
  other = "It rained becos<<ause of me. "
  var student = typing("{other}My frend<<<iend came. {other}")
  start = student.find("My")
  student.change(:typed, if is_backward { student.text.size - start } else { 0 }, start, "")
  pieces = if is_backward { fought.reversed() } else { copy fought[..] }
  for piece in pieces { student.cut(piece) }
  for piece in reverse pieces {
    if not is_backward { student.caret = 0 }
    student.paste(piece)
  }

  lines = student.attempts().lines().map(line => "{line}").sorted()
  expect lines == [
    "rewritten  5 words in deleted sentences",
    "struggle   becos → because",
    "struggle   frend → friend",
  ]
}

fn after_deleting_a_neighbor() -> Typist {
  var student = typing("I woke. The dog came home. We left.")
  student.cut("I woke. ")
  student
}

test "words added after a neighbor was deleted go with their sentence" {
  var student = after_deleting_a_neighbor()
  student.press_after("The ", "frendly<<<<<iendly ")
  student.retype("friendly ", "Rain fell. ")
  for piece in ["The ", "dog came home. "] { student.cut(piece) }
  expect student.attempts() == "rewritten  7 words in deleted sentences\n"
}

test "words added after a neighbor was deleted keep their sentence" {
  var student = after_deleting_a_neighbor()
  student.press_after("came", " running")
  student.retype("home.", "fast.")
  student.retype("The dog came", "Rats were")
  rewritten = student.findings().filter(finding => finding.verdict == :rewritten)
  expect rewritten.map(finding => finding.last().spelling) == ["I", "woke"]
}

test "a stray key between two goes doesn't make the new words part of the old sentence" {
  var student = typing("I woke. The dog ran off. We left.")
  student.retype("The dog ", "My frend<<<iend camex< home early. ")
  student.cut("ran off. ")
  student.cut("My friend came ")
  expect student.practice() == friend_to_practice
}

test "a sentence that was typed between two goes can be deleted in its turn" {
  var student = typing("I woke. The dog ran off. We left.")
  student.retype("ran off.", "My frend<<<iend came home.")
  student.retype("My friend came home.", "Rain fell.")
  student.cut("The dog ")
  expect student.attempts() == "rewritten  8 words in deleted sentences\n"
}

test "what's added to a sentence after a stray key is part of it" {
  var student = typing("My frend<<<iend came.")
  student.press_after("came", each(" homex< with gifts>!", " x<home with gifts>!"))
  student.cut("My friend came home ")
  expect student.practice() == friend_to_practice
}

test "the words that a sentence lost before it got a new ending aren't a sentence" {
  rest = each(" with my friend.", " with my friend")
  var student = typing("I went out{rest.replace("friend", "frend<<<iend")}")
  student.retype(rest, ".  <")
  expect student.practice() == friend_to_practice
}

test "a sentence's fights go with it and only with it, whatever is edited around it" (
  in_front: List<Action>,
  behind: List<Action>,
  is_deleted: Bool,
) {
  var student = typing("! Gran recieved<<<<<eived enormus<<<<<<<big parcels! ")
  student.cut("received ")
  student.act_at(student.text.size, behind)
  student.act_at(0, in_front)
  student.cut(if is_deleted { "Gran big parcels!" } else { " big parcels" })
  fights = student.fights()
  own = fights.count(fight => fight.attempts[0].spelling is "recieved" | "enormus")
  expect own == if is_deleted { 0 } else { 2 }
  expect student.practice().starts_with(title)
}

test "a word stays set aside when its replacement is deleted" {
  var student = typing("I saw an enormus<<<<<<<big dog.")
  student.cut("big ")
  expect student.practice().contains("enormous (a guess): you left it out")
}

test "each of the five endings ends a sentence, and no other mark does" {
  (mark, is_ending) = each(
    (".", true),
    ("!", true),
    ("?", true),
    ("…", true),
    ("\n", true),
    (",", false),
    (";", false),
    (":", false),
  )
  var student = typing("I woke{mark} My frend<<<iend came{mark} We left.")
  student.cut("My friend came{mark}")
  expect student.practice() == if is_ending { nothing_to_practice } else { friend_to_practice }
}

test "a line that ends in a carriage return is a sentence" {
  var student = typing("I woke\rMy frend<<<iend came\rWe left")
  student.cut("My friend came\r")
  expect student.practice() == nothing_to_practice
}

// The same editing, in an editor that breaks its lines with this character.
fn Typist.with_line_break(self, mark: Char) -> Typist {
  edits = @edits.map(change => Edit {
    ..change,
    removed: change.removed.map(char => if char == '\n' { mark } else { char }),
    inserted: change.inserted.map(char => if char == '\n' { mark } else { char }),
  })

  Typist { edits }
}

test "it doesn't matter which of Unicode's line breaks an editor uses" (actions: List<Action>) {
  var student = typing("I woke\nMy frend<<<iend came\n\nWe left\n")
  student.press_after("came\n", "It rained becos<<ause of me")
  student.cut("My friend came\n")
  student.cut("It rained because of me")
  student.act(actions)
  for mark in "\r\u{b}\u{c}\u{85}\u{2028}\u{2029}".chars {
    expect student.with_line_break(mark).attempts() == student.attempts()
  }
}

test "a word that's backspaced into and mended keeps its episode, though the rest is reworded" {
  student = typing("So my frend came home today{"<".repeat(19)}iend left.")
  expect student.practice() == friend_to_practice
}

type WordCount = Int where 0 <= it <= 5

test "a word that never left the page is one episode, however much is reworded after it" (
  deleted: WordCount,
  added: WordCount,
  spared: u8,
) {
  (first, word) = each(("frend", "friend"), ("crocadile", "crocodile"), ("becos", "because"))
  is_mended_early = each(false, true)
  var student = typing("So my {first}")
  if is_mended_early { student.retype(first, word) }
  student.press([" came", " home", " with", " ripe", " plums"][..deleted].join(""))
  left = 1 + Int(spared) % 2
  student.press("<".repeat(student.text.size - "So my ".size - left) + word[left..])
  student.press([" sang", " ten", " jolly", " old", " tunes"][..added].join("") + ".")
  own = student.judged_words().filter(judged => judged.contains(first) or judged.contains(word))
  expect own == ["{[first, word]} struggle"]
}

test "a word that was mended at its front, or by deleting, is still a fight once it's deleted" {
  (landmark, keys, word) = each(("A ", "k", "knife"), ("until", ">", "until"))
  var student = typing("A nife lay there untill dark.")
  student.press_after(landmark, keys)
  student.press_after("dark.", " We left.")
  student.cut("{word} ")
  expect student.practice().contains("  {word} ")
}

test "a word that was mended by deleting and then moved had no help" {
  var student = typing("We sat untill dark. We left. ")
  student.press_after("until", ">")
  student.move("We sat until dark. ")
  expect student.attempts() == "struggle  untill → until\n"
}

test "a suggestion that adds a comma to a sentence doesn't delete it" {
  var student = typing("I woke. Today my frend<<<iend came.")
  student.accept("Today my friend came.", "Today, my friend came.")
  expect student.practice() == friend_to_practice
}

test "a suggestion is judged the same, however many unchanged words it's logged with" {
  keys = "Hi. It rained becos<<ause of me. My frend. We saw an enormus<<<<<<<big cat."
  var narrow = typing(keys), wide = typing(keys)
  narrow.accept("frend", "friend")

  before = ["Hi. ", "It ", "rained because of ", "me. ", "My "].last_items(each(0..=5)).join("")
  after = [".", " We", " saw an big", " cat", "."].first_items(each(0..=5)).join("")
  wide.accept("{before}frend{after}", "{before}friend{after}")
  expect wide.attempts() == narrow.attempts()
}

test "a suggested sentence that shares only short words with the old one deletes it" {
  var student = liked_the_beach()
  student.accept("We liked the beutiful beach.", each("Then the rain came.", "We ran to the bus."))
  expect student.attempts() == "rewritten  5 words in deleted sentences\n"
}

test "a suggestion that drops a sentence deletes it, though another has the same words" {
  var student = typing("My frend<<<iend came. My old friend came home.")
  student.accept("My friend came. My old friend came home.", "My old friend came home.")
  expect student.practice() == nothing_to_practice
}

test "pasting a word that was once retyped in a deleted sentence doesn't bring that back" {
  var student = typing("I woke. My frend<<<iend saw Paris today.")
  student.retype("Paris", "Paris")
  student.retype("My friend saw Paris today.", "We left for ")
  student.paste("Paris")
  expect student.practice() == nothing_to_practice
}

test "nothing that a sentence lost and got back can be pasted to undo its deletion" (
  place: Place,
  start: u8,
  length: u8,
  is_pasted_back: Bool,
  goes: List<Go>,
) {
  var student = typing("{place.before}My frend<<<iend saw Moscow.{place.after}")
  piece = "Mosco"[Int(start) % 4..].first_bytes(2 + Int(length) % 4)
  student.cut(piece)
  if is_pasted_back { student.paste(piece) } else { student.press(piece) }
  student.cut("saw Moscow.")
  student.delete_in_goes(student.find("My"), "My friend ".size, goes)
  student.caret = student.text.size
  student.press("\nLook up ")
  student.paste(piece)
  expect not student.attempts().contains("friend")
}

test "Undo brings back several sentences in turn, though a key was typed after they went" {
  var student = typing("I woke. Dogs bark. Cats purr. My frend<<<iend came. ")
  passages = ["Dogs bark. ", "Cats purr. ", "My friend came. "]
  for passage in reverse passages { student.cut(passage) }
  student.press("x<")
  for passage in passages { student.paste(passage) }
  expect student.practice() == friend_to_practice
}

test "deleting and typing that are all undone leave each word's episode as it was" (
  place: Place,
  sizes: List<u8>,
  is_backward: Bool,
) {
  var student = typing(
    "{place.before}The dog saw the frend. It ran untill<< dark.{place.after}".replace("<< ", "< ")
  )
  start = student.find("The dog")
  var left = "The dog saw the frend. It ran until dark.".size
  done = student.edits.size
  while left > 0 {
    size = min(1 + Int(sizes.get(student.edits.size - done) else 0) % 12, left)
    left -= size
    student.change(:typed, if is_backward { start + left } else { start }, size, "")
  }

  deletions = copy student.edits[done..]
  keys = each("", "x", "Then rain fell.")
  student.press(keys + "<".repeat(keys.size))
  for deletion in reverse deletions {
    student.change(:pasted, deletion.position, 0, Text.from_chars(deletion.removed))
  }

  student.press_after("the fr", "i")
  fights = student.fights()
  trails = fights.map(fight => fight.attempts.map(attempt => attempt.word()).join(">"))
  expect trails.filter(trail => trail != "becos>because") == ["frend>friend", "untill>until"]
}

test "Undo can bring back some of a run of deleting, after a deletion elsewhere" {
  var student = typing("I woke up. Dogs bark. My frend<<<iend came. ")
  for passage in ["Dogs bark. ", "My friend came. ", " up"] { student.cut(passage) }
  student.paste(" up")
  student.caret = student.text.size
  student.paste("My friend came. ")
  expect student.practice() == friend_to_practice
}

test "a sentence that's moved back to its old place comes from its latest cut" {
  var student = typing("My frend<<<iend came. I woke. Dogs bark. ")
  student.move("My friend came. ")
  for passage in ["Dogs bark. ", "My friend came. "] { student.cut(passage) }
  student.caret = 0
  student.paste("My friend came. ")
  expect student.attempts()
    == "struggle   frend → friend\nrewritten  2 words in deleted sentences\n"
}

test "a paste isn't Undo just because it's as far into the essay as an old cut" {
  var student = typing("I woke. My frend<<<iend saw Paris<<<<<Paris.")
  student.retype("My friend saw Paris.", "Our dad likes ")
  student.paste("Paris")
  expect student.practice() == nothing_to_practice
}

test "a deletion that's been undone isn't undone again by a later paste" {
  var student = typing("My frend<<<iend came. We left.")
  student.cut("My friend came. ")
  student.paste("My friend came. ")
  student.press("x<" + "<".repeat("My friend came. ".size))
  student.paste("My friend came. ")
  expect student.practice() == friend_to_practice
}

test "a sentence stays deleted when the one that was typed between its two goes is deleted too" {
  var student = typing("Dogs bark very loudly. Becos<<ause rain kept falling. ")
  student.press_after("loudly. ", "x<")
  student.retype("bark very loudly. ", "Cats purr softly. ")
  student.cut("Dogs ")
  student.retype("Because rain ", "Snow melts quickly. ")
  student.cut("kept falling. ")
  student.caret = 0
  student.press("Owls hoot. ")
  student.cut("Cats purr softly. ")
  student.retype("Snow melts quickly. ", "We left.")
  expect student.practice() == nothing_to_practice
}

test "two words aren't a sentence because one was mended at its front" {
  var student = typing("I woke. We left.")
  student.press_after("woke. ", "A nife ")
  student.press_after("A ", "k")
  student.cut("A knife ")
  expect student.practice().contains("[kn]ife")
}

test "the stop in Mr. or in a price doesn't end a sentence" {
  var student = typing("We saw Mr. Lee's enormus dog. ")
  student.flag("enormus")
  student.retype("Lee's enormus dog", "Lee's big dog")
  student.press_after("dog. ", "It cost 3.50 for my frend<<<iend to go.")
  student.retype("50 for my friend to go.", "75.")
  expect student.practice() == friend_to_practice + """

    Words you set aside
    -------------------
    You reached for these, and they're still yours to use.
      enormous (a guess): you wrote "big" instead

    """
}

// Text with full stops, and the same with a comma for each that doesn't end a sentence, and an
// exclamation mark for each that does.
const stopped: List<(Text, Text)> = [
  ("Mr. ", "Mr, "),
  ("mrs. ", "mrs, "),
  ("MS. ", "MS, "),
  ("(dR.", "(dR,"),
  ("e.g. ", "e,g, "),
  ("I.E., ", "I,E,, "),
  ("3.50 ", "3,50 "),
  ("v1.2.3 ", "v1,2,3 "),
  ("Dr.. ", "Dr,! "),
  ("1.5. ", "1,5! "),
  ("3. 50 ", "3! 50 "),
  ("3.x ", "3!x "),
  ("x.5 ", "x!5 "),
  ("3?5 ", "3!5 "),
  ("Mr? ", "Mr! "),
  ("items. ", "items! "),
  ("5ms. ", "5ms! "),
  ("Prof. ", "Prof! "),
  ("a.m. ", "a!m! "),
  ("e.g ", "e!g "),
  ("die.e. ", "die!e! "),
  ("i.g. ", "i!g! "),
]

// Takes out these pieces of a sentence, a run at a time, with typing between.
fn revised_around(text: Str, place: Place, goes: [Go]) -> Typist {
  var student =
    typing("{place.before}My frend<<<iend saw {text}Lee's enormus<<<<<<<big dog.{place.after}")
  var pieces: List<Text> = ["My ", "friend ", "saw ", text, "Lee's ", "big ", "dog", "."]
  start = student.find("My friend")
  for go in goes {
    from = Int(go.start) % pieces.size
    count = min(1 + Int(go.length) % 4, pieces.size - from)
    position = start + pieces[..from].sum(piece => piece.size)
    student.change(:typed, position, pieces[from..from + count].sum(piece => piece.size), "")
    student.press(go.phrase.keys)
    pieces.replace_range(from, from + count, [Text.from_chars(typing(go.phrase.keys).text)])
  }

  student
}

test "a full stop is like a comma in a number or a common abbreviation, and nowhere else" (
  place: Place,
  goes: List<Go>,
) {
  for (text, plain) in stopped {
    expect (text, revised_around(text, place, goes.first_items(4)).attempts())
      == (text, revised_around(plain, place, goes.first_items(4)).attempts())
  }
}

test "whether a stop ends a sentence goes by what's beside it now" {
  (first, deleted, keys, is_ending) = each(
    ("Dt. ", "t", "r", false),
    ("Mrr. ", "r", "", false),
    ("Dr. ", "Dr", "Mrs", false),
    ("3. 5 ", " ", "", false),
    ("e.f. ", "f", "g", false),
    ("Mr. ", "Mr", "him", true),
    ("Jo Dr. ", " Dr", "", true),
    ("Ms. ", "M", "item", true),
    ("3.5 ", "5", "", true),
    ("e.g. ", "g", "f", true),
  )
  var student = typing("We liked:{first}")
  student.change(:typed, "We liked:".size + typing(first).find(deleted), deleted.size, "")
  student.press(keys)
  student.caret = student.text.size
  student.press("My frend<<<iend came. We left.")
  student.retype(each("My friend came.", "My friend came"), each("", "Rain fell"))
  expect student.practice() == if is_ending { nothing_to_practice } else { friend_to_practice }
}

test "the words that followed a decimal point aren't a sentence once its digits have gone" {
  var student = typing("It cost 3.50 for my frend<<<iend to go. Dogs bark. We left.")
  student.retype("50 for my friend to go.", each("", " "))
  student.cut("Dogs bark. ")
  expect student.practice() == friend_to_practice
}

test "a sentence that's worn down to what looks like an abbreviation is still deleted" {
  var student = typing("I woke. Thier frend<<<iend had items. We left.")
  for piece in each(["Thier friend had ite", ""], ["ite", "Thier friend had "]) {
    student.cut(piece)
    student.press_after("left", "~ <")
  }

  student.retype("ms.", each("", "Their friend had items."))
  expect student.attempts() == "rewritten  4 words in deleted sentences\n"
}

test "a deleted first word goes with a sentence that's typed in its place and deleted too" {
  var student = typing("I woke. Becos<<ause we left.")
  student.retype("Because ", "Rain fell. ")
  student.cut("Rain fell. ")
  expect student.practice() == nothing_to_practice
}

test "pauses alone don't mark a word that's then just deleted" {
  var student = typing("I saw a cro~cod~ile there.")
  expect student.practice().contains("crocodile")
  student.cut("crocodile ")
  expect student.practice() == nothing_to_practice
}

test "typing a sentence's last remaining word again doesn't keep the sentence" {
  var student = typing("I woke. My frend<<<iend came home. We left.")
  student.cut("My friend came ")
  student.press_after("left", " then")
  student.retype("home", "home")
  expect student.practice() == nothing_to_practice
}

test "Undo brings back two runs of deleting that ended in the same place" {
  var student = typing("Go away. Becos<<ause we sat. My frend<<<iend came. ")
  student.cut("Go away. ")
  student.press_after("came", "x<")
  student.cut("Because we sat. ")
  student.press_after("came. ", "<".repeat(student.text.size))
  for char in "My friend came. ".chars { student.paste("{char}") }
  student.caret = 0
  student.paste("Because we sat. ")
  expect student.attempts().count("struggle") == 2
}
