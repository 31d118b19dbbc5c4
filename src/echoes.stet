// A deleted word's old spelling may come again in what's typed in its place. That's the same word,
// unless it follows a mend. Then it's only an echo, like the "to" of "too hot to play".
import ./aims
import ./episodes { Attempt, Episode }
import ./lexicon { Lexicon }
import ./mistakes
import ./retyping { Gap, Pairing }

// A new word that may be a mend of a deleted one, though it stands in front of that word's old
// spelling, or behind its replacement.
pub data Rival { deleted: Episode, tries: List<Attempt>, is_first_after_wipe: Bool }

// Pairs the words as retyping.pair does, but never a deleted word with its echo. `rival_for` takes
// the indexes of a deleted word and a new one.
pub fn pair(
  deleted: [Episode],
  words: [Text],
  gap: Gap,
  known: Lexicon,
  rival_for: fn(Size, Int) -> Rival,
) -> Pairing {
  var mended = List<Size>()
  var pairing = pair_without(mended, deleted, words, gap, known, rival_for)
  for was in 0..deleted.size {
    for now in pairing.places_before_repeat(was) {
      rival = rival_for(was, now)
      if not is_mended_by(rival.deleted, rival.tries, known) { continue }
      if is_typed_again(words[now], deleted, pairing) { continue }

      // It has to be a mend when the old spelling is taken for an unrelated word.
      mended.push(was)
      other = pair_without(mended, deleted, words, gap, known, rival_for)
      is_mend = if other.predecessors.has(was) {
        other.predecessors[now] == was
      } else {
        rival.is_first_after_wipe
          and retyping.is_retry_after_wipe(rival.deleted.latest(), rival.tries, known)
      }

      if is_mend {
        pairing = other
        break
      }

      mended.pop()
    }
  }

  pairing
}

fn pair_without(
  mended: [Size],
  deleted: [Episode],
  words: [Text],
  gap: Gap,
  known: Lexicon,
  rival_for: fn(Size, Int) -> Rival,
) -> Pairing {
  retyping.pair(deleted, words, gap, mended, known, (was, now) => {
    rival = rival_for(was, now)
    retyping.ends_up_as(rival.deleted, rival.tries, known)
  })
}

// Whether the tries that the rival turned out to have change what it's taken for.
pub fn Rival.is_changed_by(self, tries: [Attempt], known: Lexicon) -> Bool {
  if tries is [only] and only.spelling == @tries[0].spelling { return false }
  (tries.size > 1 and is_mended_by(@deleted, tries, known))
    or retyping.ends_up_as(@deleted, tries, known) != retyping.ends_up_as(@deleted, @tries, known)
}

// It was deleted too, though too far from here to have been paired with itself.
fn is_typed_again(word: Str, deleted: [Episode], pairing: Pairing) -> Bool {
  for was, episode in deleted {
    if pairing.repeats[was] is none and episode.latest().word() == word { return true }
  }

  false
}

// Whether these tries, typed in a word's place, make a finger slip or a fight of it.
pub fn is_mended_by(was: Episode, tries: [Attempt], known: Lexicon) -> Bool {
  var after = copy was
  for done, next in tries {
    word = next.word()

    // Only the old word's flags count here, so a try has one just if it repeats that word.
    is_flagged = after.latest().is_flagged and after.latest().as_written() == next.as_written()
    after.record(Attempt { spelling: next.spelling, is_finished: true, is_flagged }, known, :heeded)
    is_mend = word != was.latest().word()
      and tries[..done].all(tried => retyping.leads_to(tried, word))
      and mend_of(after, known).any(attempt => was.attempts.has(attempt))
    if not is_mend { continue }

    // In "wich, which, with" the mend came first, and the rest is a change of mind.
    is_changed = mistakes.is_changed_to(was.latest(), word, known)
    if not is_changed or mend_of(was, known).is_empty() { return true }
  }

  false
}

// The attempts at the word that the episode ends on, or none at all if they have no mistake.
fn mend_of(episode: Episode, known: Lexicon) -> List<Attempt> {
  aim = aims.of(episode.attempts, known).last() else panic("an episode begins with an attempt")
  word = aim.last().word()
  if aim.attempts.all(attempt => mistakes.classify(attempt, word, known) is none) { return [] }
  aim.attempts
}
