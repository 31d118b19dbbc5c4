// A small built-in vocabulary, and the student's word lists. A word that's missing may be good.
import ./episodes { normalize }
import ./likeness

const everyday_file: [u8] = embed "words/everyday.txt"
const tricky_file: [u8] = embed "words/tricky.txt"
const sound_alikes_file: [u8] = embed "words/sound_alikes.txt"

const everyday = word_list(everyday_file)

// Words that many people find hard, from their lower case to how they're written.
const tricky = Map.of(word_list(tricky_file), word => (word.lower_ascii(), word))
const tricky_by_first_sound = tricky.keys().group_by(word => likeness.first_sound(word))
const sound_alikes = line_numbers(sound_alikes_file)
const own_words = Set.of(everyday + tricky.keys() + sound_alikes.keys())

const beginnings =
  Set.of(own_words.keys().flat_map(word => List.filled_by(word.size, n => "{word[..n]}")))

// A guess is shown to the student, so it has to be a close one.
const most_difference_for_a_guess = 25
const fewest_letters_for_a_guess = 4

fn word_list(file: [u8]) -> List<Text> { file.words().map(word => word.utf8_lossy()) }

fn line_numbers(file: [u8]) -> Map<Text, Int> {
  var numbers = Map<Text, Int>()
  for number, line in file.split('\n').list() {
    for word in word_list(line) { numbers[word] = number }
  }

  numbers
}

// The words that are known on this run.
pub type Lexicon { listed: Set<Text> }

pub const built_in = Lexicon { listed: Set() }

pub fn Lexicon.new(listed: [Str]) -> Lexicon {
  Lexicon { listed: Set.of(listed.map(word => normalize(word))) }
}

pub fn Lexicon.is_word(self, word: Str) -> Bool { own_words.has(word) or @listed.has(word) }

// These three go by the program's own words alone.
pub fn is_tricky(word: Str) -> Bool { tricky.has(word) }
pub fn begins_a_word(letters: Str) -> Bool { beginnings.has(letters) }

pub fn are_sound_alikes(one: Str, other: Str) -> Bool {
  one != other and sound_alikes.has(one) and sound_alikes.get(one) == sound_alikes.get(other)
}

// Returns the tricky word that these attempts were most likely aiming at.
pub fn guess(attempts: [Text]) -> Text? {
  var best: Text? = none, least = most_difference_for_a_guess + 1
  for attempt in attempts.filter(letters => letters.char_count() >= fewest_letters_for_a_guess) {
    candidates = tricky_by_first_sound.get(likeness.first_sound(attempt)) else continue
    for word in candidates {
      if likeness.compare(attempt, word, false) is some(found) and found.difference < least {
        best = tricky[word]
        least = found.difference
      }
    }
  }

  best
}

expect guess(["beu", "buetif"]) == "beautiful"
expect guess(["enormus"]) == "enormous"
expect guess(["wensday"]) == "Wednesday"
expect guess(["nec", "zzzzz"]) is none
expect are_sound_alikes("there", "they're") and not are_sound_alikes("dog", "cat")
