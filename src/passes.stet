// Turns one log's edits into episodes. These are the passes, in the order that they run.
//
// 1. strokes.gather makes the keys into runs of typing and deleting.
// 2. beside.reorder puts a deletion ahead of the retry that was typed beside it.
// 3. tracker.track reads the strokes from first to last, and follows each word.
// 4. sequels.join joins the episodes that the tracker took for two words.
// 5. rewrites.find looks back for the deleted sentences that the tracker couldn't see go.
// 6. moves.find looks back for the sentences that moved into a copy.
// 7. flags.doubted says which spellings the checker's flags put in doubt.
//
// The tracker has to decide at each stroke, though it may take later ones to show what that was.
// When they do, the log is read again from step 3, with what has been learned. There are three
// reasons for that, and each has a function here that calls the next:
//
// - `settle_moves`: a sentence has moved, so its words go on in the copy.
// - `settle_deleted_sentences`: a sentence was deleted, so its words mustn't mix with new ones.
// - `settle_pairings`: a new word was paired wrongly with a deleted one, as its later tries show.
//
// A log with none of those is read just once.
import ./beside
import ./edits { Edit, all_fit, text_after }
import ./episodes { Episode }
import ./flags
import ./hindsight { Hindsight }
import ./ledger { Serial }
import ./lexicon { Lexicon }
import ./moves { Move, Seeming }
import ./rewrites { Scrap }
import ./strokes { Stroke }
import ./successors { Late }
import ./tracker { Tracker }
import ./trails { Trails }

pub data Followed {
  // In the order that they began, and then those of the sentences that were only seen to be deleted
  // afterward.
  episodes: List<Episode>,
  doubted: Set<Text>,  // The spellings that this log's flags put in doubt.
}

// The edits have to be ones that replay.
pub fn follow(history: [Edit], known: Lexicon) -> Followed {
  gathered = strokes.gather(history)
  flagged = flags.spellings(history)
  ordered = beside.reorder(gathered, flagged, known)
  var reading = settle_moves(ordered, flagged, known)
  doubted = flags.doubted(history, gathered, known, letter => {
    origin = reading.first.origins[letter] else return []
    copy reading.first.tries_from(origin)
  })

  var followed = take reading.last.episodes + take reading.scrap.episodes
  followed.retain(episode => not episode.attempts.is_empty())
  Followed { episodes: followed, doubted }
}

// The history as it was first read, the deleted sentences that hindsight found in that, and the
// history without those.
data Reading { first: Trails, scrap: Scrap, last: Trails }

// Following one move can show that another sentence was deleted, which may then have moved too.
fn settle_moves(history: [Stroke], flagged: Set<Text>, known: Lexicon) -> Reading {
  var reading = settle_deleted_sentences(history, flagged, [], known), moved = List<Move>()
  var seeming = List.filled_by(reading.first.origins.size, letter => reading.seeming(letter))
  loop {
    found = moves.find(history, seeming)
    if found == moved { return reading }
    moved = found
    reading = settle_deleted_sentences(history, flagged, moved, known)

    // None is ever unmarked, so this comes to an end.
    for letter in 0..seeming.size {
      if reading.seeming(letter).is_deleted { seeming[letter].is_deleted = true }
    }
  }
}

fn Reading.seeming(self, letter: Serial) -> Seeming {
  Seeming {
    is_deleted: @scrap.letters.has(letter)
      or (@last.origins[letter] is some(last) and @last.episodes[last.episode].fate == :rewritten),
    is_pasted: @first.origins[letter] is some(first)
      and @first.episodes[first.episode].attempts[first.attempt].kind == :pasted,
  }
}

fn settle_deleted_sentences(
  history: [Stroke],
  flagged: Set<Text>,
  moved: [Move],
  known: Lexicon,
) -> Reading {
  var tracked = settle_pairings(history, Scrap {}, moved, flagged, known)
  first = tracked.trails_that_keep_sentences()
  transfers = moved.map(move => move.transfer)
  scrap = rewrites.find(history, Hindsight(history, first, transfers, known))

  // Those sentences' words may have been mixed up with new ones, so read again without them.
  if not scrap.episodes.is_empty() {
    tracked = settle_pairings(history, scrap, moved, flagged, known)
  }

  Reading { first, scrap, last: tracked.joined_trails() }
}

fn settle_pairings(
  history: [Stroke],
  scrap: Scrap,
  moved: [Move],
  flagged: Set<Text>,
  known: Lexicon,
) -> Tracker {
  spec changes = strokes.changes_of(history)
  claim if all_fit(changes) { result.page.text() == text_after(changes) }
  claim result.keeps_what_shows()

  var late = Late {}, tracked = tracker.track(history, scrap, moved, late, flagged, known)

  // In "wheer we were", it takes a later try to show that the first word was a mend of "were".
  late.mends = tracked.late_mends()
  if not late.mends.is_empty() {
    tracked = tracker.track(history, scrap, moved, late, flagged, known)
  }

  // A word that went on in the next sentence would be lost if that sentence is deleted.
  late.dead_ends = tracked.dead_ends()
  if late.dead_ends.is_empty() { return tracked }
  tracker.track(history, scrap, moved, late, flagged, known)
}
