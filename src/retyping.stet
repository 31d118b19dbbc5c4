// When words are deleted and others typed in their place, decides which continues which.
import ./aims
import ./episodes { Attempt, Episode }
import ./lexicon { Lexicon }
import ./likeness
import ./mistakes
import ./page
import ./sweeps { longest_short_word, most_letters_in_a_slip }

// Changing this many words at once is rewording, and no new word stands for any one of them.
const words_in_a_rewording = 3

// How many places a retyped word may have moved.
pub const reach = 3

// A spelling that differs from a word by more than this percentage may well be another word.
const most_difference_for_a_miss = 25

// In "enormus" to "very big", the word that took its place is "big".
const fillers: List<Text> = ["a", "an", "the", "to", "very", "really", "so", "quite", "not"]

pub data Pairing {
  predecessors: List<Size?>,  // For each new word, the index of the deleted one that it continues.
  repeats: List<Size?>,       // For each deleted word, the index of the new one that's it again.
  is_rewording: Bool = false,
}

// The place that words were deleted from, and others typed in.
pub data Gap {
  partly_deleted: Int,  // The words at its edges, which the deletion only bit into.
  in_sentence: Int,     // How many of the new words are in the deleted ones' sentence.
}

// `mended` has the indexes of the deleted words whose old spellings are only echoes. `takes_over`
// says whether a new word may have a deleted one's tries, though it isn't the first in its place.
pub fn pair(
  deleted: [Episode],
  words: [Text],
  gap: Gap,
  mended: [Size],
  known: Lexicon,
  takes_over: fn(Size, Int) -> Bool,
) -> Pairing {
  var pairing = Pairing { predecessors: words.map(_ => none), repeats: deleted.map(_ => none) }
  var left = List.filled_by(deleted.size, index => Size(index))
  spellings = deleted.map(episode => episode.latest().word())
  pairing.link(edit left, (was, now) => spellings[was] == words[now] and not mended.has(was))
  unchanged = pairing.predecessors
  for now, predecessor in unchanged {
    if predecessor is some(was) { pairing.repeats[was] = now }
  }

  // An echo may put another deleted word right, but it's chance if it only looks like one.
  echoes = Set.of(mended.map(was => spellings[was]))
  for was in left.take() {
    latest = deleted[was].latest()
    first = pairing.free_place(was, (_, now) => not fillers.has(words[now])) else words.size
    retry = pairing.free_place(was, (_, now) => {
      word = words[now]
      is_try = if now <= first and now < gap.in_sentence {
        is_retry(latest, word, known)
      } else {
        takes_over(was, now)
      }

      is_try
        and (not echoes.has(word) or mistakes.classify(latest, word, known, :ignored) is not none)
    })

    if retry is some(now) { pairing.predecessors[now] = was } else { left.push(was) }
  }

  if left.size + gap.partly_deleted >= words_in_a_rewording and pairing.predecessors.has(none) {
    return Pairing { ..pairing, predecessors: unchanged, is_rewording: true }
  }

  // The word that was fought with is the likeliest to have been replaced, and a filler the least.
  left.sort_by(index => (-deleted[index].attempts.size, fillers.has(spellings[index])))
  pairing.link(edit left, (_, now) => now < gap.in_sentence and not fillers.has(words[now]))
  left.sort_by(index => (-deleted[index].attempts.size, index))
  pairing.link(edit left, (_, now) => now < gap.in_sentence)
  pairing
}

// Where another try at this deleted word could stand, if it was also typed again. That's behind the
// earlier words that were typed again, so the "where" of "where we were" is no try at "we were".
pub fn Pairing.places_before_repeat(self, was: Size) -> List<Int> {
  var places = List<Int>()
  for now in max(was - reach, 0)..(@repeats[was] else 0) {
    match @predecessors[now] {
      some(other) if @repeats[other] == now => if other < was { places.clear() }
      else => places.push(now)
    }
  }

  places
}

// Whether any deleted word is among the new ones, in about its old place. One that's none only
// takes up a place.
pub fn repeats_a_word(deleted: [Text?], words: [Text]) -> Bool {
  for was, sought in deleted {
    word = sought else continue
    if words.first_items(was + reach + 1).find_last(word) is some(now) and now >= was - reach {
      return true
    }
  }

  false
}

// The words that the new text has at least as often as the old one did.
pub fn repeated_words(was: [Char], now: [Char]) -> Set<Text> {
  var counts = word_counts(was)
  later = word_counts(now)
  counts.retain((word, count) => (later.get(word) else 0) >= count)
  Set.of(counts.keys())
}

fn word_counts(text: [Char]) -> Map<Text, Int> {
  var counts = Map<Text, Int>()
  for run in text.split_where(char => not page.is_word_char(char)) {
    counts.increment(episodes.normalize(Text.from_chars(run)).trim_chars("'"))
  }

  counts
}

// One of the sentence's longer words is repeated, or half of all its words are.
pub fn is_kept_by(sentence: [Text], repeated: Set<Text>) -> Bool {
  kept = sentence.filter(word => repeated.has(word))
  kept.size * 2 >= sentence.size
    or kept.any(word => word.char_list().count(page.is_word_letter) > longest_short_word)
}

// It's the same word, or plainly a mend of it, and not one that shares some letters by chance.
pub fn is_still(was: Attempt, spelling: Str, known: Lexicon) -> Bool {
  now = episodes.normalize(spelling)
  was.word() == now
    or (not known.is_word(was.word())
      and mistakes.classify(was, now, known, :ignored) == :misspelling)
}

// A word that has only lost its end may be going in pieces, unless what's left is a known word.
pub fn puts_right(was: Attempt, spelling: Str, known: Lexicon) -> Bool {
  now = episodes.normalize(spelling)
  mistakes.classify(was, now, known, :ignored) == :misspelling
    and (known.is_word(now) or not was.word().starts_with(now))
}

// Whether this spelling plainly puts a misspelling right, when their places alone don't show that
// it's a retry.
pub fn is_put_right(was: Attempt, next: Attempt, known: Lexicon) -> Bool {
  now = next.as_written()
  if next.is_flagged and not known.is_word(now) { return false }
  match mistakes.classify(was, now, known) {
    some(:misspelling) => true
    some(:unclear) => (was.is_flagged or lexicon.is_tricky(now))
      and likeness.compare(was.word(), now, was.is_finished) is some(found)
      and found.difference <= most_difference_for_a_miss
      and not mistakes.is_replaced_by(was, now, known, :ignored)
    some(:slip) | none => false
  }
}

// Whether the first word that's typed after a wipe puts right the one that the wipe began with.
pub fn is_retry_after_wipe(was: Attempt, tries: [Attempt], known: Lexicon) -> Bool {
  // In a rewording, it's chance that "their dog ran" and "there was snow" begin alike.
  if known.is_word(was.word()) and not was.is_flagged { return false }
  right = tries.find_where(next => is_put_right(was, next, known)) else return false
  tries[..right].all(tried => leads_to(tried, tries[right].word()))
}

// Whether this was a stray key or two, or a try at the word, and not some other word.
pub fn leads_to(tried: Attempt, word: Str) -> Bool {
  (not tried.is_finished and tried.word().char_count() <= most_letters_in_a_slip)
    or mistakes.difference(tried.word(), word, tried.is_finished) is not none
}

// It looks like another try, which is enough for the first word that's typed in the old one's
// place.
fn is_retry(latest: Attempt, now: Text, known: Lexicon) -> Bool {
  was = latest.word()
  may_be_a_beginning = not fillers.has(now) or fillers.has(was)  // The "a" of "amazeing" isn't.
  is_alike = now.starts_with(was)
    or mistakes.difference(was, now, false) is not none
    or (may_be_a_beginning and mistakes.difference(now, was, false) is not none)
  is_alike and not mistakes.is_replaced_by(latest, now, known, :ignored)
}

// Whether a later word, with these tries, ends up as the deleted one: put right, finished, or with
// another ending.
pub fn ends_up_as(deleted: Episode, tries: [Attempt], known: Lexicon) -> Bool {
  earlier = aims.of(deleted.attempts, known, :ignored).last()
    else panic("an episode begins with an attempt")
  for done, next in tries {
    word = next.word()
    is_broken_off = not next.is_finished and not known.is_word(word) and done + 1 < tries.size
    if is_broken_off or (next.is_flagged and not known.is_word(word)) { continue }
    readings = [next] + without_a_stray_key(next, known)
    is_same_word = is_carried_on_by(earlier, word, known)
      or earlier.attempts.any(was => readings.any(now => is_plainly_mended_by(was, now, known)))
    if is_same_word and tries[..done].all(tried => leads_to(tried, word)) { return true }
  }

  false
}

// The known words that it is but for a stray key, whose deletion may never be read as an attempt.
fn without_a_stray_key(tried: Attempt, known: Lexicon) -> List<Attempt> {
  typed = tried.word().char_list()
  if typed.size > likeness.longest_word { return [] }
  shorter = List.filled_by(typed.size, at => Text.from_chars(typed[..at] + typed[at + 1..]))
  words = shorter.filter(
    word => known.is_word(word) and mistakes.classify(tried, word, known, :ignored) == :slip
  )
  words.map(spelling => Attempt { spelling })
}

fn is_carried_on_by(earlier: aims.Aim, word: Str, known: Lexicon) -> Bool {
  was = earlier.last().word()
  is_a_word = known.is_word(was) or earlier.attempts.size > 1
  earlier.attempts.all(tried => not tried.is_finished and word.starts_with(tried.word()))
    or (is_a_word and mistakes.differ_only_in_ending(was, word))
}

// "frend" sounds like "frowned" too, but it's nearer to "friend".
pub fn is_plainly_mended_by(was: Attempt, next: Attempt, known: Lexicon) -> Bool {
  (typed, now) = (was.word(), next.as_written())
  if lexicon.are_sound_alikes(typed, now) { return is_put_right(was, next, known) }
  found = likeness.compare(typed, now, was.is_finished) else return false
  is_close = is_put_right(was, next, known) or match mistakes.classify(was, now, known, :ignored) {
    some(:slip) => found.distance <= 1
    some(:unclear) => (typed[0] == now[0]
        or likeness.first_sound(typed) == likeness.first_sound(now))
      and (lexicon.is_tricky(now) or found.difference <= most_difference_for_a_miss)
    some(:misspelling) | none => false
  }

  is_close
    and mistakes.likelier_aim(typed, found.aimed_at, wins_ties: not known.is_word(now)) is none
}

// Links each deleted word that's left to the first free new word in reach that suits it.
fn Pairing.link(edit self, edit left: List<Size>, suits: fn(Size, Int) -> Bool) {
  for was in left.take() {
    if @free_place(was, suits) is some(now) { @predecessors[now] = was } else { left.push(was) }
  }
}

fn Pairing.free_place(self, was: Size, suits: fn(Size, Int) -> Bool) -> Int? {
  for now in max(was - reach, 0)..min(was + reach + 1, @predecessors.size) {
    if @predecessors[now] is none and suits(was, now) { return now }
  }

  none
}
