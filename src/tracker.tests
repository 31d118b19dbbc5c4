import unicode
import ./flags
import ./typist { Action, Typist, typing }

// Each episode's attempts, as in "teh>the", with its fate unless it was kept.
fn trails(student: Typist) -> List<Text> {
  student.followed().episodes.map(episode => {
    trail = episode.attempts.map(attempt => attempt.spelling).join(">")
    if episode.fate == :kept { trail } else { "{trail} ({episode.fate.name})" }
  })
}

test "backspacing and retyping make attempts, and the steps between them don't" {
  expect trails(typing("I don't, becos<<uase<<<<ause 'café'"))
    == ["I", "don't", "becos>becuase>because", "café"]
}

test "a word can be mended by deleting alone, or at its front" {
  var student = typing("untill the nife")
  student.press_after("until", ">")
  student.press_after("the ", "k")
  expect trails(student) == ["untill>until", "the", "nife>knife", "k (removed)"]
}

test "a word that's typed in front of another leaves it alone" {
  var student = typing("a dog")
  student.press_after("a ", "hue<ge ")
  expect trails(student) == ["a", "dog", "hue>huge"]
}

test "a change of case isn't another attempt" {
  var student = typing("on monday.")
  student.press_after("on ", ">M")
  expect trails(student) == ["on", "Monday"]
}

test "pauses, flags and suggestions are recorded" {
  var student = typing("my ~no~lij ")
  student.flag("nolij")
  student.accept("nolij", "knowledge")
  (began, ended) = (student.edits[3].at, student.edits[7].at)
  expect student.followed().episodes[1].attempts == [
    Attempt { spelling: "nolij", pauses: 1, is_finished: true, is_flagged: true, began, ended },
    Attempt { spelling: "knowledge", kind: :suggested, began: student.now, ended: student.now },
  ]
}

test "an attempt is flagged just when its log flags that very spelling" (actions: List<Action>) {
  var student = typing("A frend «Frend saw paris. My frend ran.")
  for word in ["frend", "paris"] { student.flag(word) }
  student.retype("paris", "Paris")
  student.act(actions)
  flagged = flags.spellings(student.edits)
  for attempt in student.followed().episodes.flat_map(episode => episode.attempts) {
    expect attempt.is_flagged == flagged.has(attempt.spelling)
  }
}

test "a flag on a word that's still being typed is forgotten" {
  var student = typing("nec")
  student.flag("nec")
  student.now += 1h
  student.press("essary")
  expect student.followed().episodes[0].attempts
    == [Attempt { spelling: "necessary", began: student.edits[0].at, ended: student.now }]
}

test "a word that's wiped out and tried again is one episode" {
  expect trails(typing("a beu<<<buet<<<<nice day")) == ["a", "beu>buet>nice", "day"]
}

test "a replacement is found after other edits, and from either side of a space" {
  var student = typing("It was enormus then.")
  student.cut(each("enormus", " enormus", "enormus "))
  student.press_after("then", " too")
  student.press_after("was", " very big")
  expect trails(student) == ["It", "was", "enormus>big", "then", "too", "very"]
}

test "words that are backspaced on the way to a mistake keep their episodes" {
  student = typing("my frend was at the<<<<<<<<<<<<<<ein<<<iend was at the park")
  expect trails(student) == ["my", "frend>frein>friend", "was", "at", "the", "park"]
}

test "a reworded phrase doesn't pair its old words with its new ones" {
  var student = typing("Their dog ran.")
  student.cut("ir dog ran")
  student.press("re was snow")
  expect trails(student).all(trail => not trail.contains(">"))
}

test "a sentence is rewritten in whatever order its characters are deleted" (picks: List<u8>) {
  var student = typing("Hello. Their dog can't run. Bye.")
  length = "Their dog can't run.".size
  for done in 0..length {
    pick = if done < picks.size { Int(picks[done]) } else { length - done - 1 }
    student.change(:typed, "Hello. ".size + pick % (length - done), 1, "")
    if pick % 3 == 0 { student.press_after("Bye.", "~.") }
  }

  student.press_after("Hello. ", "There dogs cant ran.")
  expect trails(student).join(" ")
    == "Hello Their (rewritten) dog (rewritten) can't (rewritten) "
      + "run (rewritten) Bye There dogs cant ran"
}

test "a sentence is rewritten if it's one word, is unfinished, or leaves its full stop" {
  (text, sentence) =
    each(("Go. Wow!", "Wow!"), ("Go. We all ran", "We all ran"), ("Go. We ran.", "We ran"))
  var student = typing(text)
  student.cut(sentence)
  expect trails(student).filter(trail => not trail.ends_with("(rewritten)")) == ["Go"]
}

test "retrying a sentence's first word isn't rewriting it" {
  expect trails(typing("Go. Becos I<<<<<<<Because I")) == ["Go", "Becos>Because", "I"]
}

test "a sentence that's cut and pasted takes its episodes along, but only once" {
  var student = typing("My frend came. Yes. ")
  student.cut("My frend came.")
  student.press(">")
  student.press_after("Yes. ", "")
  student.paste("My frend came.")
  student.paste("My frend came.")
  student.press_after("fr", "i")
  expect trails(student) == ["My", "frend>friend", "came", "Yes", "My", "frend", "came"]
}

test "each word has its own times, even in one run of typing" {
  times = typing("to be").followed().episodes.map(word => (word.began.ms(), word.last_touched.ms()))
  expect times == [(200, 400), (800, 1000)]
}

test "coming back to a word continues its episode, whatever is edited around it" (
  in_front: List<Action>,
  behind: List<Action>,
) {
  var student = typing(" nesesary ")
  student.act_at(student.text.size, behind)
  student.press_after("neses", "s")
  student.act_at(0, in_front)
  student.now += 48h
  student.press_after("nes", "<c")
  expect trails(student).filter(trail => trail.contains("sary")) == ["nesesary>nesessary>necessary"]
}

test "the episodes that are kept are exactly the final text's words" (actions: List<Action>) {
  var student = typing("A frend's dog. It ran off")
  student.act(actions)
  runs = unicode.split_where(Text.from_chars(student.text), char => " .\n~<>".contains("{char}"))
  words = runs.map(run => "{run.trim_chars("'")}").filter(word => not word.is_empty())
  kept = student.followed().episodes.filter(episode => episode.fate == :kept)
  expect kept.map(episode => episode.latest().spelling).sorted() == words.sorted()
  expect page.words_in(Text.from_chars(student.text)).map(word => "{word}") == words
}

test "when a word is split, its episode goes on in the longer part" {
  var student = typing("afrend frendof")
  student.press_after("a", " ")
  student.press_after(" frend frend", " ")
  expect trails(student) == ["afrend>frend", "frendof>frend", "a", "of"]
}
