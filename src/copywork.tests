fn parted(text: Str) -> Text { sentences_in(text).join("|") }

test "a sentence ends at a stop, a line break or the end of the text" {
  expect parted("We ran. Did you? Yes! So… it goes") == "We ran.|Did you?|Yes!|So…|it goes"
  line_break = each("\n", "\r\n", "\r", "\u{b}", "\u{c}", "\u{85}", "\u{2028}", "\u{2029}")
  expect parted("My Friend{line_break}We ran.") == "My Friend|We ran."
  expect sentences_in(each("", " \n\t\n")).is_empty()
}

test "a stop in a number or a known abbreviation doesn't end a sentence" {
  expect parted("Mr. Hill had 3.50, i.e. a lot. Prof. Lee had 3. 50 ran.")
    == "Mr. Hill had 3.50, i.e. a lot.|Prof.|Lee had 3.|50 ran."
}

test "a sentence keeps the stops and closing marks that come straight after its stop" {
  ending = each("...", "?!", "…\"", ".'", "!”", ".’", ".)", ".]", "?\").", ".’”…")
  expect parted("We ran{ending}{each("", " ")}So on") == "We ran{ending}|So on"
  expect parted("We ran{ending}") == "We ran{ending}"
}

test "a sentence keeps no other mark behind its stop, and nothing from beyond a space or a line break" {
  expect parted("We ran.“Go.”(So.), on") == "We ran.|“Go.”|(So.)|, on"
  expect parted("We ran.{each(" ", "\n")}\"Go.\"") == "We ran.|\"Go.\""
  expect parted("We ran\n'Go'\n...on") == "We ran|'Go'|...|on"
}

test "white space is trimmed, and each run of it becomes one space" {
  expect parted("\u{a0} We\t ran\u{2003}to\u{a0}the  cafe\u{301} . \t So  ")
    == "We ran to the cafe\u{301} .|So"
}

fn chosen_from(final_texts: [Text]) -> Copywork { choose(final_texts, Set(), Leftovers {}) }
fn for_friend(final_texts: [Text]) -> Text { chosen_from(final_texts).get("friend") else "none" }

test "a sentence has to have the whole word, in any case and either style of apostrophe" {
  sentence = each("Friend, come in.", "My ‘FRIEND’ came.", "A friend-like dog.")
  expect for_friend([sentence]) == sentence
  expect for_friend(["My friends came. My friend's dog ran. We befriend it."]) == "none"
  expect chosen_from(["It’s a CAFE\u{301} now."]).keys() == ["it's", "a", "café", "now"]
}

test "a sentence to copy out has 3 to 20 words" {
  count = each(1..=22)
  sentence = "Friend -{" go".repeat(count - 1)}."
  expect for_friend([sentence]) == if 3 <= count <= 20 { sentence } else { "none" }
}

test "the fewest words win, and then the first printed text by code points" {
  (best, other) = each(
    ("Wonderful friend arrived.", "A friend is it."),
    ("Zoe, my friend.", "a good friend."),
    ("My friend ran.", "My  friend sat."),
    ("My friend ran", "My friend ran!"),
    ("Friend of \u{ff21}.", "Friend of \u{10400}."),
  )
  expect for_friend([best, other]) == best and for_friend([other, best]) == best
}

// Sentences are drawn from parts, so the model needn't find their ends or read their words.
table Phrase  | text: Str                 | words: Int | has_friend: Bool | is_misspelled: Bool {
  plain       | "friend"                  | 1          | true             | false
  shouted     | "‘FRIEND’"                | 1          | true             | false
  greeting    | "Hi, my friend"           | 3          | true             | false
  other_forms | "friends, friend's"       | 2          | false            | false
  titled      | "Mr. Hill"                | 2          | false            | false
  number      | "3.50"                    | 2          | false            | false
  dash        | "—"                       | 0          | false            | false
  long        | "we ran up to it é é é é" | 9          | false            | false
  flagged     | "Definately"              | 1          | false            | true
  left_over   | "volcanoe"                | 1          | false            | true
}

table Ending | typed: Str    | printed: Str {
  full_stop  | ". "          | "."
  cramped    | "!"           | "!"
  quoted     | "?!”) "       | "?!”)"
  dots       | "...\n\t"     | "..."
  line_break | " \r\n"       | ""
  stray_mark | "\u{2028}\"!" | ""
}

type Phrases = List<Phrase> where 1 <= it.size <= 6
data Drawn { phrases: Phrases, is_spaced_out: Bool, ending: Ending, is_in_second: Bool }

test "a word gets the sentence that a simple model picks, in any order" (drawn: List<Drawn>) {
  var texts: List<Text> = ["", ""], best: (Int, List<Char>)? = none
  for Drawn { phrases, is_spaced_out, ending, is_in_second } in drawn {
    parts = phrases.map(phrase => phrase.text)
    gap = if is_spaced_out { "\t \u{a0}" } else { " " }
    texts[if is_in_second { 1 } else { 0 }].add(parts.join(gap) + ending.typed)

    count = phrases.sum(phrase => phrase.words)
    if count < 3 or count > 20 or phrases.any(phrase => phrase.is_misspelled) { continue }
    if not phrases.any(phrase => phrase.has_friend) { continue }
    rank = (count, (parts.join(" ") + ending.printed).char_list())
    if not (best is some(so_far) and so_far < rank) { best = rank }
  }

  doubted = Set.of<Text>(["definately"])
  leftover = leftovers.Leftover { word: "volcanoe", guess: none, times: [] }
  left = Leftovers { by_word: Map.of([leftover], found => (found.word, found)) }
  for essays in [texts, texts.reversed()] {
    expect choose(essays, doubted, left).get("friend") == best.map(rank => Text.from_chars(rank.1))
  }
}
