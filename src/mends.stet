// Every way to ask whether a new spelling is a mend of an old one. They differ because the less
// that the two words' places show, the more their letters have to. So choose by where the new one
// stands:
//
// - It's the same word, edited where it stands: `corrects_in_place`.
// - It kept some letters at the edge of a rewording: `survives_rewording`.
// - It's the first word in the deleted one's place: `looks_like_a_try`, which asks the least.
// - It was typed beside the old one: `plainly_corrects`.
// - It's the first after a wipe of many words: `is_retry_after_wipe`, which builds on that.
// - It was parted from another word, or joined up: `is_nearest_correction`.
// - It comes after the first in the deleted one's place: `ends_up_as`, which builds on that.
// - It's in front of the old spelling, typed again: `makes_a_slip_or_fight`.
//
// These only decide which attempts belong together. What they amount to is for verdicts.stet.
import ./aims
import ./episodes { Attempt, Episode }
import ./lexicon { Lexicon }
import ./likeness
import ./mistakes
import ./sweeps { most_letters_in_a_slip }

// A spelling that differs from a word by more than this percentage may well be another word.
const most_difference_for_a_miss = 25

// In "enormus" to "very big", the word that took its place is "big".
const fillers: List<Text> = ["a", "an", "the", "to", "very", "really", "so", "quite", "not"]

pub fn is_filler(word: Text) -> Bool { fillers.has(word) }

// The old spelling was a misspelling of the new one. A word that has only lost its end may be going
// in pieces, unless what's left is a known word.
pub fn corrects_in_place(was: Attempt, spelling: Str, known: Lexicon) -> Bool {
  now = episodes.normalize(spelling)
  mistakes.classify(was, now, known, :ignored) == :misspelling
    and (known.is_word(now) or not was.word().starts_with(now))
}

// It's the same word, or an unknown misspelling put right, and not one that shares some letters by
// chance.
pub fn survives_rewording(was: Attempt, spelling: Str, known: Lexicon) -> Bool {
  now = episodes.normalize(spelling)
  was.word() == now
    or (not known.is_word(was.word())
      and mistakes.classify(was, now, known, :ignored) == :misspelling)
}

// Any likeness will do, even a slip or a beginning, unless it's a lookalike that replaces the word.
pub fn looks_like_a_try(latest: Attempt, now: Text, known: Lexicon) -> Bool {
  was = latest.word()
  may_be_a_beginning = not fillers.has(now) or fillers.has(was)  // The "a" of "amazeing" isn't.
  is_alike = now.starts_with(was)
    or mistakes.difference(was, now, false) is not none
    or (may_be_a_beginning and mistakes.difference(now, was, false) is not none)
  is_alike and not mistakes.is_replaced_by(latest, now, known, :ignored)
}

// The old spelling was a misspelling of the new one. A near miss counts too, if it was flagged or
// the word is a well-known hard one, but a slip doesn't. A flagged, unknown spelling corrects
// nothing.
pub fn plainly_corrects(was: Attempt, next: Attempt, known: Lexicon) -> Bool {
  now = next.as_written()
  if next.is_flagged and not known.is_word(now) { return false }
  match mistakes.classify(was, now, known) {
    some(:misspelling) => true
    some(:unclear) => (was.is_flagged or lexicon.is_tricky(now))
      and likeness.compare(was.word(), now, was.is_finished) is some(found)
      and found.difference <= most_difference_for_a_miss
      and not mistakes.is_replaced_by(was, now, known, :ignored)
    some(:slip) | none => false
  }
}

// The first word that's typed after a wipe plainly corrects the one that the wipe began with, if
// not at the first try.
pub fn is_retry_after_wipe(was: Attempt, tries: [Attempt], known: Lexicon) -> Bool {
  // In a rewording, it's chance that "their dog ran" and "there was snow" begin alike.
  if known.is_word(was.word()) and not was.is_flagged { return false }
  right = tries.find_where(next => plainly_corrects(was, next, known)) else return false
  tries[..right].all(tried => leads_to(tried, tries[right].word()))
}

// It plainly corrects the old spelling, or mends one key, or is close and begins alike. But no hard
// word may be likelier: "frend" sounds like "frond" too, and was more likely meant for "friend".
pub fn is_nearest_correction(was: Attempt, next: Attempt, known: Lexicon) -> Bool {
  (typed, now) = (was.word(), next.as_written())
  if lexicon.are_sound_alikes(typed, now) { return plainly_corrects(was, next, known) }
  found = likeness.compare(typed, now, was.is_finished) else return false
  is_close = plainly_corrects(was, next, known)
    or match mistakes.classify(was, now, known, :ignored) {
      some(:slip) => found.distance <= 1
      some(:unclear) => (typed[0] == now[0]
          or likeness.first_sound(typed) == likeness.first_sound(now))
        and (lexicon.is_tricky(now) or found.difference <= most_difference_for_a_miss)
      some(:misspelling) | none => false
    }

  is_close
    and mistakes.likelier_aim(typed, found.aimed_at, wins_ties: not known.is_word(now)) is none
}

// Whether a later word, with these tries, ends up as the deleted one: put right, finished, or with
// another ending.
pub fn ends_up_as(deleted: Episode, tries: [Attempt], known: Lexicon) -> Bool {
  earlier = aims.of(deleted.attempts, known, :ignored).last()
    else panic("an episode begins with an attempt")
  for done, next in tries {
    word = next.word()
    is_broken_off = not next.is_finished and not known.is_word(word) and done + 1 < tries.size
    if is_broken_off or (next.is_flagged and not known.is_word(word)) { continue }
    readings = [next] + without_a_stray_key(next, known)
    is_same_word = is_carried_on_by(earlier, word, known)
      or earlier.attempts.any(was => readings.any(now => is_nearest_correction(was, now, known)))
    if is_same_word and tries[..done].all(tried => leads_to(tried, word)) { return true }
  }

  false
}

// The known words that it is but for a stray key, whose deletion may never be read as an attempt.
fn without_a_stray_key(tried: Attempt, known: Lexicon) -> List<Attempt> {
  typed = tried.word().char_list()
  if typed.size > likeness.longest_word { return [] }
  shorter = List.filled_by(typed.size, at => Text.from_chars(typed[..at] + typed[at + 1..]))
  words = shorter.filter(
    word => known.is_word(word) and mistakes.classify(tried, word, known, :ignored) == :slip
  )
  words.map(spelling => Attempt { spelling })
}

fn is_carried_on_by(earlier: aims.Aim, word: Str, known: Lexicon) -> Bool {
  was = earlier.last().word()
  is_a_word = known.is_word(was) or earlier.attempts.size > 1
  earlier.attempts.all(tried => not tried.is_finished and word.starts_with(tried.word()))
    or (is_a_word and mistakes.differ_only_in_ending(was, word))
}

// Whether these tries, typed in a word's place, make a finger slip or a fight of it.
pub fn makes_a_slip_or_fight(was: Episode, tries: [Attempt], known: Lexicon) -> Bool {
  var after = copy was
  for done, next in tries {
    word = next.word()

    // Only the old word's flags count here, so a try has one just if it repeats that word.
    is_flagged = after.latest().is_flagged and after.latest().as_written() == next.as_written()
    after.record(Attempt { spelling: next.spelling, is_finished: true, is_flagged }, known, :heeded)
    is_mend = word != was.latest().word()
      and tries[..done].all(tried => leads_to(tried, word))
      and mend_of(after, known).any(attempt => was.attempts.has(attempt))
    if not is_mend { continue }

    // In "wich, which, with" the mend came first, and the rest is a change of mind.
    is_changed = mistakes.is_changed_to(was.latest(), word, known)
    if not is_changed or mend_of(was, known).is_empty() { return true }
  }

  false
}

// The attempts at the word that the episode ends on, or none at all if they have no mistake.
fn mend_of(episode: Episode, known: Lexicon) -> List<Attempt> {
  aim = aims.of(episode.attempts, known).last() else panic("an episode begins with an attempt")
  word = aim.last().word()
  if aim.attempts.all(attempt => mistakes.classify(attempt, word, known) is none) { return [] }
  aim.attempts
}

// Whether this was a stray key or two, or a try at the word, and not some other word.
pub fn leads_to(tried: Attempt, word: Str) -> Bool {
  (not tried.is_finished and tried.word().char_count() <= most_letters_in_a_slip)
    or mistakes.difference(tried.word(), word, tried.is_finished) is not none
}
