// A small built-in vocabulary, and the student's word lists. A word that's missing may be good.
import unicode
import ./episodes { normalize }
import ./likeness

const everyday_file: [u8] = embed "words/everyday.txt"
const tricky_file: [u8] = embed "words/tricky.txt"
const sound_alikes_file: [u8] = embed "words/sound_alikes.txt"

const everyday = word_list(everyday_file)

// Words that many people find hard, from their lower case to how they're written.
const tricky = Map.of(word_list(tricky_file), word => (word.lower_ascii(), word))
const tricky_by_first_sound = tricky.keys().group_by(word => likeness.first_sound(word))
const sound_alikes = line_numbers(sound_alikes_file)
const own_words = Set.of(everyday + tricky.keys() + sound_alikes.keys())

const beginnings =
  Set.of(own_words.keys().flat_map(word => List.filled_by(word.size, n => "{word[..n]}")))

// A guess is shown to the student, so it has to be a close one.
const most_difference_for_a_guess = 25
const fewest_letters_for_a_guess = 4
const most_edits_in_a_near_miss = 2

fn word_list(file: [u8]) -> List<Text> { file.words().map(word => word.utf8_lossy()) }

fn line_numbers(file: [u8]) -> Map<Text, Int> {
  var numbers = Map<Text, Int>()
  for number, line in file.split('\n').list() {
    for word in word_list(line) { numbers[word] = number }
  }

  numbers
}

// The words that are known on this run.
pub type Lexicon {
  listed: Map<Text, Text>,  // From each word's lower case to how it's shown.
}

pub fn Lexicon.new(spellings: [Str]) -> Lexicon {
  var listed = Map<Text, Text>()
  for spelling in spellings {
    (word, shown) = (normalize(spelling), unicode.nfc(spelling).replace("’", "'"))
    so_far = listed.get(word) else own_spelling(word) else shown
    listed[word] = plainer(word, so_far, shown)
  }

  Lexicon { listed }
}

// Chooses between two ways to write a word. Small letters sort last, so "Egypt" beats "EGYPT".
fn plainer(word: Text, one: Text, other: Text) -> Text {
  if one == word or other == word { word } else { max(one, other) }
}

fn own_spelling(word: Text) -> Text? {
  if is_built_in(word) { tricky.get(word) else word } else { none }
}

// In lower case, and in no particular order.
pub fn Lexicon.words(self) -> List<Text> {
  @listed.keys() + own_words.keys().filter(word => not @listed.has(word))
}

// In lower case, unless it's only known with a capital.
pub fn Lexicon.spelling_of(self, word: Text) -> Text {
  @listed.get(word) else own_spelling(word) else panic("the word is known")
}

pub fn Lexicon.is_word(self, word: Str) -> Bool { is_built_in(word) or @listed.has(word) }

// These go by the program's own words alone.
pub fn is_built_in(word: Str) -> Bool { own_words.has(word) }
pub fn is_tricky(word: Str) -> Bool { tricky.has(word) }
pub fn begins_a_word(letters: Str) -> Bool { beginnings.has(letters) }

pub fn are_sound_alikes(one: Str, other: Str) -> Bool {
  one != other and sound_alikes.has(one) and sound_alikes.get(one) == sound_alikes.get(other)
}

// Returns the tricky word that these attempts were most likely aiming at.
pub fn guess(attempts: [Text]) -> Text? {
  var best: Text? = none, least = most_difference_for_a_guess + 1
  for attempt in attempts.filter(letters => letters.char_count() >= fewest_letters_for_a_guess) {
    candidates = tricky_by_first_sound.get(likeness.first_sound(attempt)) else continue
    for word in candidates {
      if likeness.compare(attempt, word, false) is some(found) and found.difference < least {
        best = tricky[word]
        least = found.difference
      }
    }
  }

  best
}

// The tricky word that this spelling only just misses, and by how many edits.
pub fn nearest_tricky(spelling: Str) -> (Int, Text)? {
  typed = spelling.char_list()
  candidates = try tricky_by_first_sound.get(likeness.first_sound(spelling))
  near = candidates.filter(word => (word.size - typed.size).abs() <= most_edits_in_a_near_miss)
  best = try near.map(word => (likeness.edits_between(typed, word.char_list()), word)).min()
  if best.0 <= most_edits_in_a_near_miss { best } else { none }
}

expect guess(["beu", "buetif"]) == "beautiful"
expect guess(["enormus"]) == "enormous"
expect guess(["wensday"]) == "Wednesday"
expect guess(["nec", "zzzzz"]) is none
expect are_sound_alikes("there", "they're") and not are_sound_alikes("dog", "cat")
