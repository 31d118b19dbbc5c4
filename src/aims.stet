// Sorts an episode's attempts by the word that each was aiming at. In "beu, buet, nice" there are
// two aims, and the first was given up.
import ./episodes { Attempt }
import ./lexicon { Lexicon }
import ./mistakes { Flags }

// A student may try a few other words and then come back to the first.
const aims_in_play = 4

pub data Aim { attempts: List<Attempt> } where attempts.size > 0

pub fn Aim.last(self) -> read Attempt { @attempts[@attempts.size - 1] }

// The aims are in the order of their last attempts, so the last is the one that the episode ends
// on.
pub fn of(attempts: [Attempt], known: Lexicon, flags: Flags = :heeded) -> List<Aim> {
  claim if attempts is [only] { result is [aim] and aim.attempts == [only] }
  claim result.sum(aim => aim.attempts.size) == attempts.size

  // Working backward meets each word's best spelling first.
  var aims = List<Aim>(), current = 0
  for index, attempt in reverse attempts {
    was_corrected = attempts.get(index + 1) is some(next) and next.kind == :suggested
    so_far = attempts[..=index]
    if not was_corrected {
      current =
        undone_by(aims, so_far, known) else closest(aims, attempt, known, flags) else aims.size
    }

    if current >= aims.size {
      aims.push(Aim { attempts: [attempt] })
    } else if is_mended_on_the_way(attempt, aims[current], known, flags)
        and not goes_back_to(aims[current], so_far, known) {
      mended = aims[current].attempts.remove(0)
      aims.push(Aim { attempts: [attempt, mended] })
      current = aims.size - 1
    } else {
      aims[current].attempts.insert(0, attempt)
    }
  }

  aims.reversed()
}

// It ends on an unknown spelling that's among these earlier attempts.
fn goes_back_to(later: Aim, earlier: [Attempt], known: Lexicon) -> Bool {
  word = later.last().word()
  not known.is_word(word) and earlier.any(attempt => attempt.word() == word)
}

// If the last of these attempts is a suggestion, the aim that went back on it, however little the
// two look alike.
fn undone_by(aims: [Aim], so_far: [Attempt], known: Lexicon) -> Int? {
  claim if aims.is_empty() { result is none }

  [.., corrected, suggestion] = so_far else return none
  if suggestion.kind != :suggested or not known.is_word(suggestion.word()) { return none }
  aims.find_last_where(aim => goes_back_to(aim, [corrected], known))
}

// In "frend, friend, friendly" the first was aiming at the second, which was then changed.
fn is_mended_on_the_way(attempt: Attempt, later: Aim, known: Lexicon, flags: Flags) -> Bool {
  claim if result { later.attempts.size > 1 }

  if later.attempts.size == 1 { return false }
  (next, last) = (later.attempts[0], later.last())
  if not mistakes.is_changed_to(next, last.word(), known, flags) { return false }
  near = difference(attempt, next) else return false
  mistakes.classify(attempt, next.word(), known, flags) is not none
    and mistakes.classify(attempt, last.word(), known, flags) != :misspelling
    and not (difference(attempt, last) is some(far) and far <= near)
}

fn closest(aims: [Aim], attempt: Attempt, known: Lexicon, flags: Flags) -> Int? {
  claim if aims.is_empty() { result is none }

  var candidates = List<(Int, Int)>()
  for index in max(aims.size - aims_in_play, 0)..aims.size {
    aim = aims[index]
    is_replaced = mistakes.is_replaced_by(attempt, aim.last().word(), known, flags)
    if is_replaced and not is_mended_on_the_way(attempt, aim, known, flags) { continue }
    for later in [aim.last(), aim.attempts[0]] {
      if difference(attempt, later) is some(percent) { candidates.push((percent, index)) }

      // A later attempt may have been broken off sooner, unless the episode ends on it.
      if index == 0 and later == aim.last() { continue }
      if difference(later, attempt) is some(percent) { candidates.push((percent, index)) }
    }
  }

  candidates.min().map(best => best.1)
}

fn difference(attempt: Attempt, target: Attempt) -> Int? {
  mistakes.difference(attempt.word(), target.word(), attempt.is_finished)
}
