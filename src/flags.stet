// Decides which spellings the checker's flags put in doubt, in this log and in every other.
import ./edits { Edit }
import ./episodes { Attempt, normalize }
import ./ledger { Serial }
import ./lexicon { Lexicon }
import ./mends
import ./strokes { Stroke }

// `letter` is the one in the middle of the word, or none if the log has no edit after the flag.
data Flag { spelling: Text, letter: Serial? }

// Each spelling that was flagged, exactly as it was written. The checker's opinion of a spelling
// holds wherever that was tried, so each attempt is given its flag from these when it's made.
pub fn spellings(history: [Edit]) -> Set<Text> {
  flags = history.filter(change => change.kind == :flagged)
  Set.of(flags.map(flag => Text.from_chars(flag.removed)))
}

// Returns them normalized. `attempts_from` gives the attempt that a letter was written for, and
// those that followed it in its episode.
pub fn doubted(
  history: [Edit],
  gathered: [Stroke],
  known: Lexicon,
  attempts_from: fn(Serial) -> List<Attempt>,
) -> Set<Text> {
  var found = Set<Text>()
  for Flag { spelling, letter } in locate(history, gathered) {
    word = normalize(spelling)
    if known.is_word(word) or found.has(word) { continue }
    is_answered =
      letter is some(serial) and is_answered_by_case(spelling, attempts_from(serial), known)
    if not is_answered { found.add(word) }
  }

  found
}

// The word was left in another case, and its letters weren't put right after that.
fn is_answered_by_case(flagged: Str, attempts: [Attempt], known: Lexicon) -> Bool {
  last = attempts.find_last_where(attempt => attempt.word() == normalize(flagged)) else return false
  episodes.differ_only_in_case(attempts[last].spelling, flagged)
    and not attempts[last + 1..].any(
      later => mends.corrects_in_place(attempts[last], later.spelling, known)
    )
}

fn locate(history: [Edit], gathered: [Stroke]) -> List<Flag> {
  if not history.any(is_flag) { return [] }

  // A flag can come in the middle of a stroke, so each stroke is gone through an edit at a time.
  var found = List<Flag>(), next = 0
  _ = ledger.replay(gathered, (_, stroke, text, now) => {
    start = stroke.change.position
    var left = stroke.edit_count, grown = 0, caret: Int = start
    while left > 0 {
      change = history[next]
      next += 1
      if is_flag(change) {
        at = change.position + change.removed.size / 2
        letter = if start <= at < start + grown {
          Serial(now + at - start)
        } else {
          text[if at < caret { at } else { at - grown }]
        }

        found.push(Flag { spelling: Text.from_chars(change.removed), letter })
      } else if change.removed != change.inserted {
        left -= 1
        grown += change.inserted.size - change.removed.size
        caret = change.caret_after()
      }
    }
  })

  for flag in history[next..].filter(is_flag) {
    found.push(Flag { spelling: Text.from_chars(flag.removed), letter: none })
  }

  found
}

fn is_flag(change: Edit) -> Bool { change.kind == :flagged and not change.removed.is_empty() }
