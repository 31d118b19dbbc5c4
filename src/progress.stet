// Brings together all that happened to each word, and says where the student stands with it now.
import ./episodes { Attempt, normalize }
import ./leftovers { Lapses, Leftovers }
import ./verdicts { Finding }

const uses_to_be_fluent = 3

pub type Standing =
  | practicing
  | set_aside(replacement: Text?)
  | unconfirmed  // The spelling that the student settled on is in doubt, or is a leftover.
  | fluent(unaided_uses: Int)

// A word that the student has fought with at least once.
pub data HardWord {
  spelling: Text?,  // None if there's no telling how it should be spelled.
  is_guess: Bool,
  standing: Standing,
  attempts: List<Attempt>,  // From its fights, oldest first.
}

pub fn HardWord.pauses(self) -> Int { @attempts.sum(attempt => attempt.pauses) }
pub fn HardWord.tries(self) -> Int { @attempts.count(attempt => attempt.kind == :typed) }

pub spec fn difficulty(word: HardWord) -> Int {
  word.attempts.size + word.attempts.sum(attempt => attempt.pauses)
}

pub spec fn is_hardest_first(words: [HardWord]) -> Bool {
  every later in 0..words.size {
    every earlier in 0..later { difficulty(words[earlier]) >= difficulty(words[later]) }
  }
}

spec fn was_fought(finding: Finding) -> Bool { finding.verdict is :struggle | :given_up(_) }

// It was typed in one go, with no pause or help, and its spelling stands.
spec fn was_unaided(use: Finding) -> Bool {
  use.verdict == :smooth
    and use.attempts is [only]
    and only.kind == :typed
    and only.pauses == 0
    and use.spelling == only.spelling
}

spec fn uses_of(findings: [Finding], name: Text) -> [Finding] {
  counted = findings.filter(finding => finding.verdict is not :rewritten | :reworded)
  counted.filter(finding => key(finding) == name)
}

spec fn unaided_since_last_fight(uses: [Finding], lapses: Lapses) -> Int {
  uses.count(
    use => was_unaided(use) and follows_every_fight(uses, use) and follows_lapse(use, lapses)
  )
}

spec fn follows_every_fight(uses: [Finding], use: Finding) -> Bool {
  every other in uses {
    if was_fought(other) { other.ended < use.began }
  }
}

spec fn follows_lapse(use: Finding, lapses: Lapses) -> Bool {
  if lapses.get(key(use)) is some(typed) { typed < use.began } else { true }
}

// Whether this entry on the list is true to all that happened to one word.
spec fn sums_up(word: HardWord, uses: [Finding], lapses: Lapses) -> Bool {
  opaque
  successes = unaided_since_last_fight(uses, lapses)
  (any use in uses { use.spelling == word.spelling })
    and (word.spelling is not none or word.standing is :set_aside(_) | :unconfirmed)
    and word.attempts.size == uses.filter(was_fought).sum(fight => fight.attempts.size)
    and if word.standing is :fluent(count) { count == successes >= 3 } else { successes < 3 }
}

// A spelling that's in doubt or left over is never taken for the right one, whichever log it's in.
pub fn words_to_list(findings: [Finding], doubted: Set<Text>, left: Leftovers) -> List<HardWord> {
  claim is_hardest_first(result)
  claim every word in result {
    if word.spelling is some(spelling) {
      not doubted.has(normalize(spelling)) and not left.has(spelling)
    } else {
      word.standing is :set_aside(_) | :unconfirmed
    }
  }

  trusted = findings.map(finding => without_doubted(finding, doubted, left))
  lapses = left.lapses()
  words = hard_words(trusted, lapses)
  prove every word in words {
    any use in trusted { use.spelling == word.spelling }
  } by {
    spelling_is_from_a_use(word, trusted, lapses)
  }

  words
}

proof fn spelling_is_from_a_use(word: HardWord, findings: [Finding], lapses: Lapses) {
  require any fight in findings { sums_up(word, uses_of(findings, key(fight)), lapses) }
  claim any use in findings { use.spelling == word.spelling }
}

fn without_doubted(finding: Finding, doubted: Set<Text>, left: Leftovers) -> Finding {
  claim if result.spelling is some(spelling) {
    not doubted.has(normalize(spelling)) and not left.has(spelling)
  }

  // Nothing else changes.
  claim identical(result, Finding { ..finding, spelling: result.spelling })
  claim result.spelling == finding.spelling
    or (finding.spelling is some(spelling)
      and (doubted.has(normalize(spelling)) or left.has(spelling)))

  is_doubted = finding.spelling is some(spelling) and not is_trusted(spelling, doubted, left)
  Finding { ..finding, spelling: if is_doubted { none } else { finding.spelling } }
}

pub fn is_trusted(spelling: Str, doubted: Set<Text>, left: Leftovers) -> Bool {
  not doubted.has(normalize(spelling)) and not left.has(spelling)
}

pub fn hard_words(findings: [Finding], lapses: Lapses) -> List<HardWord> {
  claim is_hardest_first(result)

  // A word is listed only for a fight with that very word, so never for slips, rewording or deleted
  // sentences alone. None of its uses is overlooked.
  claim every word in result {
    any fight in findings {
      was_fought(fight) and sums_up(word, uses_of(findings, key(fight)), lapses)
    }
  }

  // No fight is left off.
  claim every fight in findings {
    if was_fought(fight) {
      any word in result { sums_up(word, uses_of(findings, key(fight)), lapses) }
    }
  }

  counted = findings.filter(finding => finding.verdict is not :rewritten | :reworded)
  spec unordered = counted
  ordered = counted.sorted_by(finding => finding.ended)
  groups = ordered.group_by(key).entry_list()
  prove is_permutation(ordered, unordered)
  prove every group in groups {
    identical(group.value, ordered.filter(finding => key(finding) == group.key))
  }

  prove every group in groups { is_permutation(group.value, uses_of(findings, group.key)) } by {
    permutation_filter(ordered, unordered, finding => key(finding) == group.key)
  }

  var words = List<HardWord>()
  for done, group in groups {
    invariant every word in words {
      any fight in findings {
        was_fought(fight) and sums_up(word, uses_of(findings, key(fight)), lapses)
      }
    }

    invariant every earlier in groups[..done] {
      if any use in earlier.value { was_fought(use) } {
        any word in words { sums_up(word, uses_of(findings, earlier.key), lapses) }
      }
    }

    word = hard_word(group.value, lapses) else continue
    proof order_is_ignored(word, group.value, uses_of(findings, group.key), lapses)
    prove every use in group.value {
      key(use) == group.key and any finding in findings { identical(finding, use) }
    }

    prove any fight in findings { was_fought(fight) and key(fight) == group.key }
    words.push(word)
  }

  prove every fight in findings {
    if was_fought(fight) {
      any use in ordered { identical(use, fight) }
    }
  }

  prove every fight in ordered {
    any group in groups {
      group.key == key(fight) and any use in group.value { identical(use, fight) }
    }
  }

  prove every fight in findings {
    if was_fought(fight) {
      any word in words { sums_up(word, uses_of(findings, key(fight)), lapses) }
    }
  }

  words.sorted_by(word => -(word.attempts.size + word.pauses()))
}

proof fn order_is_ignored(word: HardWord, one: [Finding], other: [Finding], lapses: Lapses) {
  require is_permutation(one, other)
  claim sums_up(word, one, lapses) == sums_up(word, other, lapses)

  prove every use in one {
    follows_every_fight(one, use) == follows_every_fight(other, use)
  }

  prove unaided_since_last_fight(one, lapses) == one.count(
    use => was_unaided(use) and follows_every_fight(other, use) and follows_lapse(use, lapses)
  )
}

proof fn attempts_add_up(fights: [Finding]) {
  claim fights.flat_map(fight => fight.attempts).size == fights.sum(fight => fight.attempts.size)
}

// Takes one word's uses, oldest first.
fn hard_word(history: [Finding], lapses: Lapses) -> HardWord? {
  claim (result is not none) == any use in history { was_fought(use) }
  claim if result is some(word) { sums_up(word, history, lapses) }

  fights = history.filter(finding => finding.verdict.is_fight())
  prove identical(fights, history.filter(was_fought))
  proof attempts_add_up(fights)
  if fights.is_empty() { return none }

  // Small letters sort last, so a capital is kept only if the word always had one.
  confirmed = history.filter_map(confirmed_spelling).max()
  HardWord {
    spelling: confirmed else history.filter_map(use => use.spelling).max(),
    is_guess: confirmed is none,
    standing: standing(history, lapses),
    attempts: fights.flat_map(fight => fight.attempts),
  }
}

pub fn key(finding: Finding) -> Text {
  // Uses are gathered by the word's right spelling, however they were judged or first typed.
  claim if finding.spelling is some(spelling) { result == normalize(spelling) }

  normalize(finding.spelling else finding.last().spelling)
}

// The right spelling, if the student got as far as having it on the page.
fn confirmed_spelling(finding: Finding) -> Text? {
  if finding.went_back or finding.spelling == finding.last().spelling {
    finding.spelling
  } else {
    none
  }
}

fn standing(history: [Finding], lapses: Lapses) -> Standing {
  // A word is fluent just when it's been typed unaided three times after every fight with it, and
  // after every leftover that it's the guess for.
  claim (result is :fluent(_)) == (unaided_since_last_fight(history, lapses) >= 3)
  claim if result is :fluent(count) { count == unaided_since_last_fight(history, lapses) }

  successes = history.count(use => is_new_success(history, use, lapses))
  if successes >= uses_to_be_fluent { return :fluent(successes) }
  if history.last()?.verdict is some(:given_up(replacement)) { return :set_aside(replacement) }
  if history.any(can_be_taught) { :practicing } else { :unconfirmed }
}

// A struggle's spelling is a guess if it ended in a leftover.
fn can_be_taught(use: Finding) -> Bool {
  confirmed_spelling(use) is not none or (use.verdict == :struggle and use.spelling is not none)
}

fn is_new_success(history: [Finding], use: Finding, lapses: Lapses) -> Bool {
  claim result
    == (was_unaided(use) and follows_every_fight(history, use) and follows_lapse(use, lapses))

  is_unaided =
    use.verdict == :smooth and use.attempts is [only] and only.kind == :typed and only.pauses == 0
  is_unaided
    and use.spelling == use.last().spelling
    and not (lapses.get(key(use)) is some(typed) and use.began <= typed)
    and history.all(other => not other.verdict.is_fight() or other.ended < use.began)
}
