// Words the practice list. It's for a reader with dyslexia, so its lines are short, it blames
// nobody, and it shows a misspelling only if it's a leftover, or nothing else can name the word.
import unicode
import ./copywork { Copywork }
import ./episodes { normalize }
import ./leftovers { Leftover }
import ./lexicon { Lexicon }
import ./patterns { Pattern }
import ./progress { HardWord }

const most_to_practice = 8
const most_in_other_sections = 4

type Section = practicing | set_aside | unconfirmed | fluent

spec fn section_of(word: HardWord) -> Section {
  match word.standing {
    :practicing => :practicing
    :set_aside(_) => :set_aside
    :unconfirmed => :unconfirmed
    :fluent(_) => :fluent
  }
}

spec fn words_in(words: [HardWord], section: Section) -> [HardWord] {
  words.filter(word => section_of(word) == section)
}

// A section's first words: up to 8 to practice, and up to 4 of any other kind.
spec fn top_of(words: [HardWord], section: Section) -> [HardWord] {
  claim every word in result { section_of(word) == section }

  all = words_in(words, section)
  all[..min(all.size, if section == :practicing { 8 } else { 4 })]
}

spec fn left_out(words: [HardWord], left: [Leftover]) -> Int {
  words.size
    - top_of(words, :practicing).size
    - top_of(words, :set_aside).size
    - top_of(words, :unconfirmed).size
    - top_of(words, :fluent).size
    + max(left.size - 4, 0)
}

pub fn write(
  words: [HardWord],
  left: [Leftover],
  shows_all: Bool,
  known: Lexicon,
  sentences: Copywork = Map(),
) -> Text {
  "{paragraphs_for(words, left, shows_all, known, sentences).join("\n\n")}\n"
}

fn paragraphs_for(
  words: [HardWord],
  left: [Leftover],
  shows_all: Bool,
  known: Lexicon,
  sentences: Copywork,
) -> List<Text> {
  // A list that leaves words out ends by saying how many.
  claim if not shows_all and left_out(words, left) > 0 {
    result.last() == more_to_see(left_out(words, left))
  }

  // The leftovers that it doesn't count there are shown.
  claim if not left.is_empty() {
    result.has(
      headed(
        "Worth a second look",
        second_look(left[..if shows_all { left.size } else { min(left.size, 4) }]),
      )
    )
  }

  var paragraphs: List<Text> = ["Words I fought with\n==================="]
  if words.is_empty() {
    paragraphs.push("No word put up a fight this time, so there's nothing to practice.")
  } else {
    paragraphs.push("Finished writing hides the work that went into it. Here's some of yours.")
  }

  shown = if shows_all { copy words } else { shortlist(words) }
  shown_left = if shows_all { left } else { left.first_items(most_in_other_sections) }
  for (heading, body) in [
    ("Worth a little practice", practice(shown, known, sentences)),
    ("Words you set aside", set_aside(shown)),
    ("Worth looking up with someone", unconfirmed(shown)),
    ("Worth a second look", second_look(shown_left)),
    ("Words that come easily now", fluent(shown)),
  ] {
    if not body.is_empty() { paragraphs.push(headed(heading, body)) }
  }

  waiting = words.size - shown.size + left.size - shown_left.size
  if waiting > 0 { paragraphs.push(more_to_see(waiting)) }
  paragraphs
}

fn headed(heading: Str, body: Str) -> Text { "{heading}\n{"-".repeat(heading.size)}\n{body}" }

fn more_to_see(count: Int) -> Text {
  "That's plenty for now. Add --all to see {count.with_noun("more word", "more words")}."
}

fn shortlist(words: [HardWord]) -> List<HardWord> {
  claim result
    == top_of(words, :practicing)
      + top_of(words, :set_aside)
      + top_of(words, :unconfirmed)
      + top_of(words, :fluent)

  // No word is left out while an easier one of its kind is shown.
  claim if progress.is_hardest_first(words) {
    every word in words {
      every shown in result {
        if section_of(word) == section_of(shown)
            and progress.difficulty(word) > progress.difficulty(shown) {
          result.has(word)
        }
      }
    }
  }

  practicing = words.filter(word => word.standing is :practicing)
  var shown = copy practicing.first_items(most_to_practice)
  shown.extend(
    words.filter(word => word.standing is :set_aside(_)).first_items(most_in_other_sections)
  )
  shown.extend(
    words.filter(word => word.standing is :unconfirmed).first_items(most_in_other_sections)
  )
  shown.extend(
    words.filter(word => word.standing is :fluent(_)).first_items(most_in_other_sections)
  )
  shown
}

fn practice(words: [HardWord], known: Lexicon, sentences: Copywork) -> Text {
  var groups = Map<Pattern, List<Text>>()
  for word in words {
    if word.standing is not :practicing { continue }
    spelling = word.spelling else panic("a word to practice has a spelling")
    diagnosis = patterns.diagnose(normalize(spelling), word.attempts, known)
    hard_part = diagnosis.highlight(spelling)
    shown = if hard_part == spelling { "" } else { hard_part }
    line = "  {unicode.pad_end(name(word), 14)}  {unicode.pad_end(shown, 18)}  {effort(word)}"
    edit lines = groups.get_or_insert(diagnosis.pattern, [])
    lines.push(line)
    if sentences.get(normalize(spelling)) is some(sentence) {
      lines.push("    Copy out: {sentence}")
    }
  }

  groups
    .map((pattern, lines) => "{pattern.title}\n{lines.join("\n")}\n  Tip: {pattern.tip}")
    .join("\n\n")
}

fn effort(word: HardWord) -> Text {
  var parts: List<Text> = [word.tries().with_noun("try", "tries")]
  if word.pauses() > 0 { parts.push(word.pauses().with_noun("pause", "pauses")) }
  if word.tries() < word.attempts.size { parts.push("a little help") }
  parts.join(", ")
}

fn set_aside(words: [HardWord]) -> Text {
  lines = words.filter_map(word => {
    :set_aside(replacement) = word.standing else return none
    outcome = if replacement is some(other) {
      "you wrote \"{other}\" instead"
    } else {
      "you left it out"
    }

    some("  {name(word)}: {outcome}")
  })

  if lines.is_empty() { return "" }
  "You reached for these, and they're still yours to use.\n{lines.join("\n")}"
}

fn unconfirmed(words: [HardWord]) -> Text {
  doubtful = words.filter(word => word.standing is :unconfirmed)
  doubtful.map(word => "  {name(word)}: you kept at it, but the checker wasn't sure").join("\n")
}

fn second_look(left: [Leftover]) -> Text {
  lines = left.map(leftover => match leftover.guess {
    some(guess) => "  {guess} (a guess): you wrote \"{leftover.word}\""
    none => "  the word you wrote as \"{leftover.word}\""
  })

  if lines.is_empty() { return "" }
  "These are in your writing, but not in your word list.\n{lines.join("\n")}"
}

fn fluent(words: [HardWord]) -> Text {
  lines = words.filter_map(word => {
    :fluent(uses) = word.standing else return none
    some("  {name(word)}: once a fight, and since then typed straight off {uses} times")
  })

  lines.join("\n")
}

fn name(word: HardWord) -> Text {
  if word.spelling is some(spelling) {
    return if word.is_guess { "{spelling} (a guess)" } else { spelling }
  }

  last = word.attempts.last() else panic("a fight has an attempt")
  "the word you tried as \"{last.spelling}\""
}
