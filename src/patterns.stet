// Finds the letter pattern that made a word hard, from where the attempts at it went astray.
import diff
import ./episodes { Attempt }
import ./lexicon { Lexicon }
import ./likeness { is_vowel }
import ./mistakes

// When two patterns caused as much trouble as each other, the earlier one is chosen.
pub table Pattern | title: Str                       | tip: Str {
  sound_alikes    | "Words that sound alike"         | "Put each one in a little sentence of its own."
  apostrophes     | "Apostrophes"                    | "Say the long form, and see which letters drop out."
  ie_and_ei       | "ie and ei"                      | "It's often ie, and often ei after c."
  gh              | "Words with gh"                  | "Learn these letters together, as one chunk."
  double_letters  | "One letter or two"              | "Tap the word out, with two taps for a double."
  silent_letters  | "Silent letters"                 | "Say it the silly way, sounding every letter."
  endings         | "Word endings"                   | "Write the start of the word, then add the ending in one go."
  vowel_teams     | "Vowel teams"                    | "Give the vowels that work together a color of their own."
  vowels          | "Vowels that are hard to hear"   | "Say it slowly, just the way it's spelled."
  final_e         | "An e at the end, or not"        | "A final e often makes the vowel before it say its name."
  mirrored        | "Letters that mirror each other" | "Trace the letter in the air as you say it."
  consonants      | "One sound, several spellings"   | "Pair it with a word you know that's spelled the same way."
  whole_word      | "Words to learn whole"           | "Look, say, cover, write, and check."
}

// `^` and `$` are the ends of the word.
const letter_groups: List<(Pattern, Text)> = [
  (:ie_and_ei, "ie ei"),
  (:gh, "ough augh eigh igh"),
  (
    :silent_letters,
    "^kn ^wr ^wh ^rh ^ps ^gu ^isl mb$ mn$ gn bt sce sci scl stl sten$ swe ould alk",
  ),
  (:endings, "tion sion cian ture cial tial ious$ ous$ able$ ible$ ence$ ance$ ent$ ant$ ary$"),
  (:endings, "ery$ ally$ ly$ ful$ ies$ ied$ ing$ ed$ le$ al$"),
]

// The letters from `start` up to `end`. It's empty where the trouble was a letter too many.
pub data Spot { pattern: Pattern, start: Int, end: Int }

pub data Diagnosis { pattern: Pattern, spots: List<Spot> = [] }

// Where an attempt has `typed` in place of the word's letters from `start` up to `end`.
data Difference { start: Int, end: Int, typed: List<Char> = [] }

pub fn diagnose(word: Str, attempts: [Attempt], known: Lexicon) -> Diagnosis {
  misses = attempts.filter(
    attempt => mistakes.classify(attempt, word, known) is some(:misspelling | :unclear)
  )
  if misses.any(miss => lexicon.are_sound_alikes(miss.word(), word)) {
    return Diagnosis { pattern: :sound_alikes }
  }

  letters = word.char_list()
  spots = misses.flat_map(miss => differences(miss, word)).map(found => explain(found, letters))
  commonest =
    spots.min_by(spot => (-spots.count(other => other.pattern == spot.pattern), Int(spot.pattern)))
  pattern = commonest?.pattern else :whole_word
  Diagnosis { pattern, spots: spots.filter(spot => spot.pattern == pattern) }
}

fn differences(miss: Attempt, word: Str) -> List<Difference> {
  found = likeness.compare(miss.word(), word, miss.is_finished) else return []
  typed = miss.word().char_list()
  var runs: List<Difference> = [Difference { start: 0, end: 0 }]
  for change in diff.items(typed, found.aimed_at.char_list()) {
    match change {
      :same(_, at) => runs.push(Difference { start: at + 1, end: at + 1 })
      :removed(at) => runs[runs.size - 1].typed.push(typed[at])
      :added(at) => runs[runs.size - 1].end = at + 1
    }
  }

  runs.filter(run => run.start < run.end or not run.typed.is_empty())
}

fn explain(difference: Difference, word: [Char]) -> Spot {
  Difference { start, end, typed } = difference
  involved = typed + word[start..end]
  if involved.has('\'') { return Spot { pattern: :apostrophes, start, end } }
  if involved is [one, other] and mistakes.are_mirrored(one, other) {
    return Spot { pattern: :mirrored, start, end }
  }

  if involved is [letter] and not is_vowel(letter) {
    double = Spot { pattern: :double_letters, start, end }.widen(word, char => char == letter)
    if double.end - double.start > end - start { return double }
  }

  if groups_in(word).first_where(group => group.is_hit_by(difference)) is some(group) {
    return group
  }

  if involved == ['e'] and end == word.size { return Spot { pattern: :final_e, start, end } }
  if involved.all(char => is_vowel(char) or char == 'w') {
    team = Spot { pattern: :vowel_teams, start, end }.widen(word, is_vowel)
    return if team.end - team.start > 1 { team } else { Spot { ..team, pattern: :vowels } }
  }

  if start == end { return Spot { pattern: :whole_word, start, end } }
  Spot { pattern: if typed.is_empty() { :silent_letters } else { :consonants }, start, end }
}

fn groups_in(word: [Char]) -> List<Spot> {
  marked = "^{Text.from_chars(word)}$".char_list()
  var spots = List<Spot>()
  for (pattern, groups) in letter_groups {
    for group in groups.words().map(text => text.char_list()) {
      for at in 0..marked.size {
        if marked[at..].first_items(group.size) != group { continue }
        spots.push(Spot {
          pattern,
          start: max(at - 1, 0),
          end: min(at - 1 + group.size, word.size),
        })
      }
    }
  }

  // The longest group is the most telling: "babies" is about "ies", and not about "ie".
  spots.sorted_by(spot => spot.start - spot.end)
}

fn Spot.is_hit_by(self, difference: Difference) -> Bool {
  if difference.start == difference.end { return @start <= difference.start <= @end }
  difference.start < @end and @start < difference.end
}

fn Spot.widen(self, word: [Char], includes: fn(Char) -> Bool) -> Spot {
  var start = @start, end = @end
  while start > 0 and includes(word[start - 1]) { start -= 1 }
  while end < word.size and includes(word[end]) { end += 1 }
  Spot { ..self, start, end }
}

// Puts brackets around the hard parts, as in "nece[ss]ary".
pub fn Diagnosis.highlight(self, spelling: Str) -> Text {
  var text = ""
  for at, char in spelling.char_list() {
    if @covers(at) and not @covers(at - 1) { text.add("[") }
    text.push_char(char)
    if @covers(at) and not @covers(at + 1) { text.add("]") }
  }

  text
}

fn Diagnosis.covers(self, at: Int) -> Bool { @spots.any(spot => spot.start <= at < spot.end) }
