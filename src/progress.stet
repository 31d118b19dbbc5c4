// Brings together all that happened to each word, and says where the student stands with it now.
import ./episodes { Attempt, normalize }
import ./verdicts { Finding }

const uses_to_be_fluent = 3

pub type Standing =
  | practicing
  | set_aside(replacement: Text?)
  | unconfirmed  // The checker objects to the spelling that the student settled on.
  | fluent(unaided_uses: Int)

// A word that the student has fought with at least once.
pub data HardWord {
  spelling: Text?,  // None if there's no telling how it should be spelled.
  is_guess: Bool,
  standing: Standing,
  attempts: List<Attempt>,  // From its fights, oldest first.
}

pub fn HardWord.pauses(self) -> Int { @attempts.sum(attempt => attempt.pauses) }
pub fn HardWord.tries(self) -> Int { @attempts.count(attempt => attempt.kind == :typed) }

pub spec fn difficulty(word: HardWord) -> Int {
  word.attempts.size + word.attempts.sum(attempt => attempt.pauses)
}

pub spec fn is_hardest_first(words: [HardWord]) -> Bool {
  every later in 0..words.size {
    every earlier in 0..later { difficulty(words[earlier]) >= difficulty(words[later]) }
  }
}

pub fn hard_words(findings: [Finding]) -> List<HardWord> {
  claim is_hardest_first(result)

  // Slips, rewording and deleted sentences alone never put a word on the list.
  claim if findings.all(finding => finding.verdict is :smooth | :slip | :reworded | :rewritten) {
    result.is_empty()
  }

  counted = findings.filter(finding => finding.verdict is not :rewritten | :reworded)
  ordered = counted.sorted_by(finding => finding.ended)
  spec is_calm =
    findings.all(finding => finding.verdict is :smooth | :slip | :reworded | :rewritten)
  prove if is_calm {
    every finding in ordered { not finding.verdict.is_fight() }
  }

  var words = List<HardWord>()
  for _, history in ordered.group_by(key) {
    invariant if is_calm { words.is_empty() }

    prove if is_calm {
      every finding in history { not finding.verdict.is_fight() }
    }

    fights = history.filter(finding => finding.verdict.is_fight())
    if fights.is_empty() { continue }

    // Small letters sort last, so a capital is kept only if the word always had one.
    confirmed = history.filter_map(confirmed_spelling).max()
    words.push(HardWord {
      spelling: confirmed else history[0].spelling,
      is_guess: confirmed is none,
      standing: standing(history),
      attempts: fights.flat_map(fight => fight.attempts),
    })
  }

  words.sorted_by(word => -(word.attempts.size + word.pauses()))
}

fn key(finding: Finding) -> Text { normalize(finding.spelling else finding.last().spelling) }

// The right spelling, if the student got as far as having it on the page.
fn confirmed_spelling(finding: Finding) -> Text? {
  if finding.spelling == finding.last().spelling { finding.spelling } else { none }
}

fn standing(history: [Finding]) -> Standing {
  // A word is fluent just when it's been typed unaided three times after every fight with it.
  claim (result is :fluent(_)) == (history.count(use => is_new_success(history, use)) >= 3)

  successes = history.count(use => is_new_success(history, use))
  if successes >= uses_to_be_fluent { return :fluent(successes) }
  if history.last()?.verdict is some(:given_up(replacement)) { return :set_aside(replacement) }
  if history.any(use => confirmed_spelling(use) is not none) { :practicing } else { :unconfirmed }
}

fn is_new_success(history: [Finding], use: Finding) -> Bool {
  claim if result { use.verdict == :smooth }
  claim if result {
    every attempt in use.attempts { attempt.kind == :typed and attempt.pauses == 0 }
  }

  claim if result {
    every other in history {
      if other.verdict is :struggle | :given_up(_) { other.ended < use.began }
    }
  }

  is_unaided =
    use.verdict == :smooth and use.attempts is [only] and only.kind == :typed and only.pauses == 0
  is_unaided
    and confirmed_spelling(use) is not none
    and history.all(other => not other.verdict.is_fight() or other.ended < use.began)
}
