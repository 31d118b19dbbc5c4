// A deleted word's old spelling may come again in what's typed in its place. That's the same word,
// unless it follows a mend. Then it's only an echo, like the "to" of "too hot to play".
import ./episodes { Attempt, Episode }
import ./lexicon { Lexicon }
import ./mends
import ./retyping { Gap, Pairing }

// A new word that may be a mend of a deleted one, though it stands in front of that word's old
// spelling, or behind its replacement.
pub data Rival { deleted: Episode, tries: List<Attempt>, is_first_after_wipe: Bool }

// Pairs the words as retyping.pair does, but never a deleted word with its echo. `rival_for` takes
// the indexes of a deleted word and a new one.
pub fn pair(
  deleted: [Episode],
  words: [Text],
  gap: Gap,
  known: Lexicon,
  rival_for: fn(Size, Int) -> Rival,
) -> Pairing {
  var mended = List<Size>()
  var pairing = pair_without(mended, deleted, words, gap, known, rival_for)
  for was in 0..deleted.size {
    for now in pairing.places_before_repeat(was) {
      rival = rival_for(was, now)
      if not mends.makes_a_slip_or_fight(rival.deleted, rival.tries, known) { continue }
      if is_typed_again(words[now], deleted, pairing) { continue }

      // It has to be a mend when the old spelling is taken for an unrelated word.
      mended.push(was)
      other = pair_without(mended, deleted, words, gap, known, rival_for)
      is_mend = if other.predecessors.has(was) {
        other.predecessors[now] == was
      } else {
        rival.is_first_after_wipe
          and mends.is_retry_after_wipe(rival.deleted.latest(), rival.tries, known)
      }

      if is_mend {
        pairing = other
        break
      }

      mended.pop()
    }
  }

  pairing
}

fn pair_without(
  mended: [Size],
  deleted: [Episode],
  words: [Text],
  gap: Gap,
  known: Lexicon,
  rival_for: fn(Size, Int) -> Rival,
) -> Pairing {
  retyping.pair(deleted, words, gap, mended, known, (was, now) => {
    rival = rival_for(was, now)
    mends.ends_up_as(rival.deleted, rival.tries, known)
  })
}

// Whether the tries that the rival turned out to have change what it's taken for.
pub fn Rival.is_changed_by(self, tries: [Attempt], known: Lexicon) -> Bool {
  if tries is [only] and only.spelling == @tries[0].spelling { return false }
  (tries.size > 1 and mends.makes_a_slip_or_fight(@deleted, tries, known))
    or mends.ends_up_as(@deleted, tries, known) != mends.ends_up_as(@deleted, @tries, known)
}

// It was deleted too, though too far from here to have been paired with itself.
fn is_typed_again(word: Str, deleted: [Episode], pairing: Pairing) -> Bool {
  for was, episode in deleted {
    if pairing.repeats[was] is none and episode.latest().word() == word { return true }
  }

  false
}
