// When words are deleted and others typed in their place, decides which continues which.
import ./episodes { Episode }
import ./lexicon { Lexicon }
import ./mends
import ./mistakes
import ./page
import ./sweeps { longest_short_word }

// Changing this many words at once is rewording, and no new word stands for any one of them.
const words_in_a_rewording = 3

// How many places a retyped word may have moved.
pub const reach = 3

pub data Pairing {
  predecessors: List<Size?>,  // For each new word, the index of the deleted one that it continues.
  repeats: List<Size?>,       // For each deleted word, the index of the new one that's it again.
  is_rewording: Bool = false,
}

// The place that words were deleted from, and others typed in.
pub data Gap {
  partly_deleted: Int,  // The words at its edges, which the deletion only bit into.
  in_sentence: Int,     // How many of the new words are in the deleted ones' sentence.
}

// `mended` has the indexes of the deleted words whose old spellings are only echoes. `takes_over`
// says whether a new word may have a deleted one's tries, though it isn't the first in its place.
pub fn pair(
  deleted: [Episode],
  words: [Text],
  gap: Gap,
  mended: [Size],
  known: Lexicon,
  takes_over: fn(Size, Int) -> Bool,
) -> Pairing {
  var pairing = Pairing { predecessors: words.map(_ => none), repeats: deleted.map(_ => none) }
  var left = List.filled_by(deleted.size, index => Size(index))
  spellings = deleted.map(episode => episode.latest().word())
  pairing.link(edit left, (was, now) => spellings[was] == words[now] and not mended.has(was))
  unchanged = pairing.predecessors
  for now, predecessor in unchanged {
    if predecessor is some(was) { pairing.repeats[was] = now }
  }

  // An echo may put another deleted word right, but it's chance if it only looks like one.
  echoes = Set.of(mended.map(was => spellings[was]))
  for was in left.take() {
    latest = deleted[was].latest()
    first = pairing.free_place(was, (_, now) => not mends.is_filler(words[now])) else words.size
    retry = pairing.free_place(was, (_, now) => {
      word = words[now]
      is_try = if now <= first and now < gap.in_sentence {
        mends.looks_like_a_try(latest, word, known)
      } else {
        takes_over(was, now)
      }

      is_try
        and (not echoes.has(word) or mistakes.classify(latest, word, known, :ignored) is not none)
    })

    if retry is some(now) { pairing.predecessors[now] = was } else { left.push(was) }
  }

  if left.size + gap.partly_deleted >= words_in_a_rewording and pairing.predecessors.has(none) {
    return Pairing { ..pairing, predecessors: unchanged, is_rewording: true }
  }

  // The word that was fought with is the likeliest to have been replaced, and a filler the least.
  left.sort_by(index => (-deleted[index].attempts.size, mends.is_filler(spellings[index])))
  pairing.link(edit left, (_, now) => now < gap.in_sentence and not mends.is_filler(words[now]))
  left.sort_by(index => (-deleted[index].attempts.size, index))
  pairing.link(edit left, (_, now) => now < gap.in_sentence)
  pairing
}

// Where another try at this deleted word could stand, if it was also typed again. That's behind the
// earlier words that were typed again, so the "where" of "where we were" is no try at "we were".
pub fn Pairing.places_before_repeat(self, was: Size) -> List<Int> {
  var places = List<Int>()
  for now in max(was - reach, 0)..(@repeats[was] else 0) {
    match @predecessors[now] {
      some(other) if @repeats[other] == now => if other < was { places.clear() }
      else => places.push(now)
    }
  }

  places
}

// Whether any deleted word is among the new ones, in about its old place. One that's none only
// takes up a place.
pub fn repeats_a_word(deleted: [Text?], words: [Text]) -> Bool {
  for was, sought in deleted {
    word = sought else continue
    if words.first_items(was + reach + 1).find_last(word) is some(now) and now >= was - reach {
      return true
    }
  }

  false
}

// The words that the new text has at least as often as the old one did.
pub fn repeated_words(was: [Char], now: [Char]) -> Set<Text> {
  var counts = word_counts(was)
  later = word_counts(now)
  counts.retain((word, count) => (later.get(word) else 0) >= count)
  Set.of(counts.keys())
}

fn word_counts(text: [Char]) -> Map<Text, Int> {
  var counts = Map<Text, Int>()
  for run in text.split_where(char => not page.is_word_char(char)) {
    counts.increment(episodes.normalize(Text.from_chars(run)).trim_chars("'"))
  }

  counts
}

// One of the sentence's longer words is repeated, or half of all its words are.
pub fn is_kept_by(sentence: [Text], repeated: Set<Text>) -> Bool {
  kept = sentence.filter(word => repeated.has(word))
  kept.size * 2 >= sentence.size
    or kept.any(word => word.char_list().count(page.is_word_letter) > longest_short_word)
}

// Links each deleted word that's left to the first free new word in reach that suits it.
fn Pairing.link(edit self, edit left: List<Size>, suits: fn(Size, Int) -> Bool) {
  for was in left.take() {
    if @free_place(was, suits) is some(now) { @predecessors[now] = was } else { left.push(was) }
  }
}

fn Pairing.free_place(self, was: Size, suits: fn(Size, Int) -> Bool) -> Int? {
  for now in max(was - reach, 0)..min(was + reach + 1, @predecessors.size) {
    if @predecessors[now] is none and suits(was, now) { return now }
  }

  none
}
