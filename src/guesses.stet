// Guesses which known word a spelling was meant to be, by counting edits. An edit adds, drops or
// changes a character, or swaps two neighbors.
import unicode
import ./lexicon { Lexicon }

const fewest_letters_for_two_edits = 5

pub type Guesser {
  known: read Lexicon,
  words: List<List<Char>>,  // Sorted, so those that begin alike can be ruled out together.
}

pub fn Guesser.new(known: Lexicon) -> Guesser {
  var words = known.words().map(word => word.char_list())
  words.sort()
  Guesser { known, words }
}

pub fn letter_count(word: Str) -> Int { word.char_list().count(unicode.is_letter) }

// Takes a normalized spelling, and returns the guess as it's shown.
pub fn Guesser.guess(self, spelling: Str) -> Text? {
  most_edits = if letter_count(spelling) < fewest_letters_for_two_edits { 1 } else { 2 }
  for edits in 1..=most_edits {
    var near = List<Text>()
    gather(@words, 0, spelling.char_list(), edits, edit near)
    if near.min_by(rank) is some(best) { return @known.spelling_of(best) }
  }

  none
}

// Of words that are equally near, the lowest wins.
fn rank(word: Text) -> (Bool, Bool, Text) {
  (not lexicon.is_tricky(word), not lexicon.is_built_in(word), word)
}

// These words share their first `done` characters. Finds those whose rest is within so many edits
// of `typed`. A word needs no edit before the first place where it differs.
fn gather(words: [List<Char>], done: Int, typed: [Char], edits: Int, edit near: List<Text>) {
  var alike = words
  for matched in 0..=typed.size {
    (at, rest) = (done + matched, typed[matched..])
    shortest = alike.first() else return
    if shortest.size == at {
      if rest.size <= edits { near.push(Text.from_chars(shortest)) }
      alike = alike[1..]
    }

    if edits > 0 { gather_differing(alike, at, rest, edits, edit near) }
    next = rest.first() else return
    alike = having(alike, at, next)
  }
}

// The same, for the words whose very next character isn't the one that was typed.
fn gather_differing(
  words: [List<Char>],
  at: Int,
  typed: [Char],
  edits: Int,
  edit near: List<Text>,
) {
  var start = 0
  while start < words.size {
    wanted = words[start][at]
    branch = having(words[start..], at, wanted)
    start += branch.size
    if typed.first() == wanted { continue }

    gather(branch, at + 1, typed, edits - 1, edit near)  // Add it.
    if typed.is_empty() { continue }
    gather(branch, at + 1, typed[1..], edits - 1, edit near)  // Change the typed one to it.
    gather(branch, at, typed[1..], edits - 1, edit near)      // Drop the typed one.

    // Swap the two, after dropping whatever is between them.
    for gap in 1..=edits {
      if typed.get(gap) != wanted { continue }
      gather(branch, at + 1, typed[..1] + typed[gap + 1..], edits - gap, edit near)
    }
  }
}

// Of words that are alike up to this place, the ones with this character there.
fn having(words: [List<Char>], at: Int, char: Char) -> [List<Char>] {
  from = words[words.partition_point(word => word[at] < char)..]
  from[..from.partition_point(word => word[at] == char)]
}
