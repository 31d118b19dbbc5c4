// Finds the leftovers: unknown words that the student typed, and left in a final text.
import unicode
import ./episodes { Episode, normalize }
import ./guesses { Guesser }
import ./lexicon { Lexicon }
import ./page
import ./passes { Followed }
import ./stops

// One spelling, wherever it was left.
pub data Leftover {
  word: Text,  // Normalized.
  guess: Text?,
  times: List<Moment>,  // When each one that was left was typed.
}

pub data Leftovers {
  // Those that were left most often come first, and then it's alphabetical.
  by_word: Map<Text, Leftover> = Map(),
  names: Set<Text> = Set(),
}

// It's a leftover's spelling in any case, unless its capital makes it a name.
pub fn Leftovers.has(self, spelling: Str) -> Bool {
  @by_word.has(normalize(spelling)) and not is_name(spelling, @names)
}

// For each normalized guess, when a leftover with that guess was last typed.
pub type Lapses = Map<Text, Moment>

spec fn covers(lapses: Lapses, leftover: Leftover) -> Bool {
  every time in leftover.times {
    if leftover.guess is some(guess) { lapses.get(normalize(guess)) is some(last) and time <= last }
  }
}

pub fn Leftovers.lapses(self) -> Lapses {
  // No leftover is later than its guess's lapse.
  claim every leftover in @by_word.values() { covers(result, leftover) }

  var latest = Map<Text, Moment>()
  for leftover in @by_word.values() {
    word = normalize(leftover.guess else continue)
    time = leftover.times.max() else continue
    latest[word] = max(latest.get(word) else time, time)
  }

  latest
}

// Tells the spellings that would be leftovers if they were typed and left.
pub type Sieve { known: read Lexicon, names: Set<Text> }

pub fn Sieve.new(known: Lexicon, final_texts: [Text]) -> Sieve {
  Sieve { known, names: Set.of(final_texts.flat_map(text => names_in(text))) }
}

pub fn Sieve.catches(self, spelling: Str) -> Bool {
  word = normalize(spelling)
  not (@known.is_word(word)
    or @known.is_word(word.trim_suffix("'s"))
    or guesses.letter_count(word) < 2
    or word.chars.any(char => char.is_digit())
    or is_name(spelling, @names))
}

fn is_name(spelling: Str, names: Set<Text>) -> Bool {
  is_capitalized(spelling) and names.has(normalize(spelling))
}

fn is_capitalized(spelling: Str) -> Bool {
  spelling.chars.first() is some(first) and unicode.lower_char(first) != first
}

// The words that are capitalized after a sentence's first, normalized.
fn names_in(text: Str) -> List<Text> {
  chars = text.char_list()
  var names = List<Text>(), start = 0
  for end in 0..=chars.size {
    is_end = end == chars.size or stops.is_stop(chars, end)
    if not is_end { continue }
    sentence = Text.from_chars(chars[start..end])
    for number, word in page.words_in(sentence) {
      if number > 0 and is_capitalized(word) { names.push(normalize(word)) }
    }

    start = end + 1
  }

  names
}

pub fn find(essays: [Followed], sieve: Sieve, guesser: Guesser) -> Leftovers {
  by_word = essays.flat_map(essay => left_in(essay.episodes, sieve)).group_by(use => use.word)
  found = by_word.map((word, uses) => Leftover {
    word,
    guess: guesser.guess(word),
    times: uses.map(use => use.typed),
  })

  ordered = found.sorted_by(leftover => (-leftover.times.size, leftover.word[..]))
  Leftovers { by_word: Map.of(ordered, leftover => (leftover.word, leftover)), names: sieve.names }
}

data Use { word: Text, typed: Moment }

fn left_in(essay: [Episode], sieve: Sieve) -> List<Use> {
  var left = List<Use>(), pastes = Map<Text, List<Moment>>()
  for episode in essay {
    last = episode.latest()
    if episode.fate != :kept or not sieve.catches(last.spelling) { continue }
    if typed_at(episode, last.word()) is some(typed) {
      left.push(Use { word: last.word(), typed })
    } else if last.kind != :suggested {
      pastes.get_or_insert(last.word(), []).push(last.ended)
    }
  }

  left + moved_into(pastes, essay)
}

// None unless the spelling is the student's own. One that was pasted doesn't become so when a stray
// key is taken back, and one that was typed stays so when Undo brings it back.
fn typed_at(episode: Episode, word: Str) -> Moment? {
  tries = episode.attempts.filter(attempt => attempt.word() == word)
  if tries.first()?.kind != :typed or tries.last()?.kind == :suggested { return none }
  if was_pasted_onto_a_word(episode, word) { return none }
  tries.last_where(attempt => attempt.kind == :typed)?.ended
}

// The tracker takes a comma that parts them for typing the longer one.
fn was_pasted_onto_a_word(episode: Episode, word: Str) -> Bool {
  first = episode.attempts.find_where(attempt => attempt.word() == word) else return false
  episode.attempts[..first].last_items(2) is [front, joined]
    and joined.kind == :pasted
    and joined.word() == front.word() + word
}

// The tracker doesn't follow every move, such as one that pastes only part of a cut. So each typed
// spelling that has gone is taken to have moved into a later paste of it, if one of these is free.
fn moved_into(take pastes: Map<Text, List<Moment>>, essay: [Episode]) -> List<Use> {
  var moved = List<Use>()
  for _, edit times in pastes { times.sort() }
  for episode in essay {
    for word in Set.of(episode.attempts.map(attempt => attempt.word())) {
      edit times = pastes.get(word) else continue
      if episode.fate == :kept and episode.latest().word() == word { continue }
      typed = typed_at(episode, word) else continue
      times.remove(times.find_where(pasted => pasted >= typed) else continue)
      moved.push(Use { word, typed })
    }
  }

  moved
}
