// How close two spellings are, to the eye and to the ear. All spellings here are in lower case.
import unicode

// Anything longer than the longest word in an English dictionary isn't an attempt at one.
pub const longest_word = 45

// Two spellings that differ by at most this percentage may be attempts at the same word.
const most_difference = 40

// Letters that make the same sound, replaced in this order. `^` and `$` are the word's ends, and
// the capitals stand for the sounds of ch, sh and th.
const sounds: List<(Text, Text)> = [
  ("^kn", "^n"),
  ("^gn", "^n"),
  ("^wr", "^r"),
  ("^rh", "^r"),
  ("^ps", "^s"),
  ("^wh", "^w"),
  ("mb$", "m$"),
  ("mn$", "m$"),
  ("gn$", "n$"),
  ("bt", "t"),
  ("stle", "sle"),
  ("sten$", "sen$"),
  ("ould", "ud"),
  ("alk", "ak"),
  ("ght", "t"),
  ("nough", "nuf"),
  ("^rough", "^ruf"),
  ("tough", "tuf"),
  ("cough", "cof"),
  ("laugh", "laf"),
  ("gh$", "$"),
  ("igh", "i"),
  ("ph", "f"),
  ("ssion", "Sun"),
  ("sion", "Sun"),
  ("tion", "Sun"),
  ("cian", "Sun"),
  ("cial", "Sul"),
  ("tial", "Sul"),
  ("cious", "Sus"),
  ("tious", "Sus"),
  ("ture", "Cur"),
  ("sch", "sk"),
  ("chr", "kr"),
  ("tch", "C"),
  ("ch", "C"),
  ("sh", "S"),
  ("th", "T"),
  ("ce", "se"),
  ("ci", "si"),
  ("cy", "sy"),
  ("c", "k"),
  ("qu", "kw"),
  ("x", "ks"),
  ("z", "s"),
  ("dg", "g"),
  ("j", "g"),
  ("ow", "o"),
  ("aw", "o"),
  ("ew", "u"),
  ("ked$", "kt$"),
  ("ped$", "pt$"),
  ("Sed$", "St$"),
  ("Ced$", "Ct$"),
  ("le$", "ul$"),
  ("ely$", "ly$"),
  ("e$", "$"),
  ("'", ""),
]

pub fn is_vowel(char: Char) -> Bool { char is 'a' | 'e' | 'i' | 'o' | 'u' | 'y' }

// A rough English pronunciation, in which all vowels are the same.
fn sound(spelling: Str) -> List<Char> {
  var text = "^{unicode.nfd(spelling)}$"
  for (letters, replacement) in sounds {
    if text.contains(letters) { text = text.replace(letters, replacement) }
  }

  spoken = text.char_list().filter(char => char is not '^' | '$' | '\u{300}'..='\u{36f}')
  var key = spoken.map(char => if is_vowel(char) { 'a' } else { char })
  key.dedup()
  key
}

pub fn first_sound(spelling: Str) -> Char? { sound(spelling).first() }

// Item n is the number of letters that have to be added, dropped, changed or swapped with a
// neighbor to turn the attempt into the word's first n letters.
fn distances_to_beginnings(attempt: [Char], word: [Char]) -> List<Int> {
  var row = List.filled_by(word.size + 1, n => n), above = List<Int>()
  for i, typed in attempt {
    var next: List<Int> = [i + 1]
    for j, wanted in word {
      var best = min(min(next[j], row[j + 1]) + 1, row[j] + if typed == wanted { 0 } else { 1 })
      if i > 0 and j > 0 and typed == word[j - 1] and attempt[i - 1] == wanted {
        best = min(best, above[j - 1] + 1)
      }

      next.push(best)
    }

    above = replace(edit row, next)
  }

  row
}

pub fn edits_between(one: [Char], other: [Char]) -> Int {
  distances_to_beginnings(one, other)[other.size]
}

pub data Likeness {
  aimed_at: Text,  // The word, or as much of it as the attempt got through.
  distance: Int,   // The letters that are wrong in that part.
  sounds_right: Bool,
  difference: Int,  // A percentage that weighs letters and sounds equally.
}

// Returns none if this doesn't look like an attempt at the word. One that isn't finished may have
// been broken off, so it's compared with the word's beginnings too.
pub fn compare(attempt: Str, word: Str, is_finished: Bool) -> Likeness? {
  typed = attempt.char_list()
  wanted = word.char_list()
  if not (1 <= typed.size <= longest_word and 1 <= wanted.size <= longest_word) { return none }

  (size, distance) = closest_part(typed, wanted, is_finished)
  heard = sound(attempt)
  spoken = sound(word)

  // Too many words begin with the same two sounds for that to mean anything.
  (spoken_size, misheard) = closest_part(heard, spoken, is_finished or heard.size < 3)
  by_eye = 100 * distance / max(typed.size, size)
  by_ear = if misheard == 0 { 0 } else { 100 * misheard / max(heard.size, spoken_size) }

  // One wrong key can wreck a short word's sound, as in "teh".
  difference = (by_eye + if distance == 1 { min(by_eye, by_ear) } else { by_ear }) / 2
  if difference > most_difference { return none }

  starts_right = misheard == 0 and typed.size >= 4 and distance * 3 <= typed.size
  Likeness {
    aimed_at: Text.from_chars(if heard == spoken { wanted } else { wanted[..size] }),
    distance,
    sounds_right: heard == spoken or starts_right,
    difference,
  }
}

// Returns the size of the word's beginning that's closest to the attempt, and their distance.
fn closest_part(attempt: [Char], word: [Char], must_be_whole: Bool) -> (Int, Int) {
  distances = distances_to_beginnings(attempt, word)
  var size: Int = word.size
  if not must_be_whole {
    for shorter in reverse 0..word.size {
      if distances[shorter] < distances[size] { size = shorter }
    }
  }

  (size, distances[size])
}
