// With a word list, says which word a fight was really with, if it never reached a right spelling.
import ./episodes { normalize }
import ./guesses { Guesser }
import ./leftovers { Leftover, Leftovers, Sieve }
import ./lexicon
import ./progress
import ./verdicts { Finding }

// A shorter guess is too often wrong to be taught, unless it's a well-known hard word.
const fewest_letters_to_teach = 8

// No fight or try is added or lost.
spec fn differ_only_in_spelling(now: [Finding], before: [Finding]) -> Bool {
  now.size == before.size and every index, finding in now {
    identical(finding, Finding { ..before[index], spelling: finding.spelling })
  }
}

pub fn for_leftovers(take findings: List<Finding>, left: Leftovers, sieve: Sieve) -> List<Finding> {
  claim differ_only_in_spelling(result, old findings)

  var to_look_up = Set<Text>()
  for edit finding in findings {
    leftover = ended_in(finding, left, sieve) else continue
    is_fight = finding.verdict == :struggle
    finding.spelling = if is_fight { guess_to_teach(leftover) } else { none }
    if is_fight and finding.spelling is none { to_look_up.add(finding.last().word()) }
  }

  // Otherwise a name with the same letters would pass for those fights' right spelling.
  for edit finding in findings {
    if finding.spelling is some(spelling) and to_look_up.has(normalize(spelling)) {
      finding.spelling = none
    }
  }

  findings
}

// In "fosel, fossel, fossels" the first two are judged by themselves, but end in the third.
fn ended_in(finding: Finding, left: Leftovers, sieve: Sieve) -> read Leftover? {
  if finding.verdict is not :smooth | :slip | :struggle { return none }
  if finding.went_back { return none }  // It had its right spelling, so there's nothing to guess.
  last = finding.last()
  if left.has(last.spelling) { return left.by_word.get(last.word()) }

  longer = try finding.successor
  if last.kind != :typed or not sieve.catches(last.spelling) or not left.has(longer) { return none }
  left.by_word.get(normalize(longer))
}

fn guess_to_teach(leftover: Leftover) -> Text? {
  guess = try leftover.guess
  word = normalize(guess)
  if lexicon.is_tricky(word) or guesses.letter_count(word) >= fewest_letters_to_teach {
    guess
  } else {
    none
  }
}

pub fn for_set_aside(
  take findings: List<Finding>,
  doubted: Set<Text>,
  left: Leftovers,
  guesser: Guesser,
) -> List<Finding> {
  claim differ_only_in_spelling(result, old findings)

  var trusted = Set<Text>(), guessed = Map<Text, Text?>()
  for finding in findings {
    spelling = finding.spelling else continue
    if progress.is_trusted(spelling, doubted, left) { trusted.add(normalize(spelling)) }
  }

  for edit finding in findings {
    if finding.verdict is not :given_up(_) { continue }

    // It has a spelling already, or another use gives it one, as with a name that's written later.
    if trusted.has(progress.key(finding)) { continue }
    word = finding.last().word()
    finding.spelling = guessed.get_or_insert_by(word, () => guesser.guess(word))
  }

  findings
}
