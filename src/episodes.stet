// An episode is everything that was tried in one word's place.
import unicode
import ./edits { Kind }
import ./lexicon { Lexicon }
import ./mistakes { Flags }

pub data Attempt {
  spelling: Text,
  kind: Kind = :typed,
  pauses: Int = 0,  // The pauses in the middle of the word.
  is_finished: Bool = false,  // The student typed on past its end, so it isn't just a beginning.
  is_flagged: Bool = false,  // Its log flags this very spelling, here or anywhere else.
  began: Moment = Moment.epoch(),  // None of its letters is older than this.
  ended: Moment = Moment.epoch(),

  // If it turned out to have a misplaced space, the normalized letters that were for this word.
  meant: Text? = none,
  was_respaced: Bool = false,  // What became of it was a change of spaces, and so no mend.
}

pub type Fate =
  | kept       // It's in the final text.
  | removed    // It was deleted, and nothing took its place.
  | rewritten  // It was deleted along with its whole sentence.

pub data Episode {
  began: Moment,
  last_touched: Moment,
  attempts: List<Attempt> = [],
  fate: Fate = :removed,
  was_parted: Bool = false,  // It once had letters of another word, with no space between.
}

// The form in which words are compared: neither case nor the style of apostrophe is spelling.
pub fn normalize(spelling: Str) -> Text { unicode.nfc(unicode.lower(spelling)).replace("’", "'") }

pub fn differ_only_in_case(one: Str, other: Str) -> Bool {
  normalize(one) == normalize(other)
    and unicode.nfc(one).replace("’", "'") != unicode.nfc(other).replace("’", "'")
}

pub fn Attempt.word(self) -> Text { @meant else @as_written() }
pub fn Attempt.as_written(self) -> Text { normalize(@spelling) }

pub fn Episode.latest(self) -> read Attempt {
  @attempts.last() else panic("an episode begins with an attempt")
}

// When this attempt was replaced, or else deleted.
pub fn Episode.dropped_at(self, attempt: Attempt) -> Moment {
  // If nothing came after it, it was on the page until the episode was last touched.
  claim if @attempts.all(other => other.ended <= attempt.ended) {
    result == @last_touched
  } else {
    result > attempt.ended and any next in @attempts { next.ended == result }
  }

  @attempts.first_where(next => next.ended > attempt.ended)?.ended else @last_touched
}

pub fn Episode.record(edit self, attempt: Attempt, known: Lexicon, flags: Flags) {
  // No earlier attempt is lost, though the latest may be repeated or, if unfinished, carried on.
  spec before = old @attempts
  claim @attempts.last() is some(latest) and latest.spelling == attempt.spelling
  claim @attempts.last()?.is_flagged == attempt.is_flagged
  claim before.size <= @attempts.size <= before.size + 1
  claim @attempts[..@attempts.size - 1] == before[..@attempts.size - 1]
  claim if before.last() is some(was)
      and was.is_finished
      and was.as_written() != attempt.as_written() {
    @attempts == before + [attempt]
  }

  // Writing the same word again with no pause, as a move does, is no new effort.
  claim if before.last() is some(was)
      and was.as_written() == attempt.as_written()
      and attempt.pauses == 0 {
    @attempts.size == before.size and @attempts.last()?.ended == was.ended
  }

  has_retries = @attempts.size > 1
  if edit @attempts.last() is some(latest) {
    if latest.as_written() == attempt.as_written() {
      (latest.spelling, latest.is_flagged) = (attempt.spelling, attempt.is_flagged)
      latest.pauses += attempt.pauses
      if attempt.pauses > 0 { latest.ended = attempt.ended }  // Moving or tidying it is no effort.
      latest.is_finished = latest.is_finished or attempt.is_finished
      return
    }

    // A mended word is kept even if it's added to, since the earlier attempts were aiming at it.
    is_mended = has_retries and mistakes.is_changed_to(latest, attempt.word(), known, flags)
    if attempt.carries_on(latest) and not is_mended {
      latest = Attempt { ..attempt, pauses: latest.pauses + attempt.pauses }
      return
    }
  }

  @attempts.push(attempt)
}

// Adding letters to an unfinished word isn't another try at it.
fn Attempt.carries_on(self, earlier: Attempt) -> Bool {
  @kind == :typed
    and earlier.kind == :typed
    and not earlier.is_finished
    and earlier.meant is none
    and @word().starts_with(earlier.word())
}
