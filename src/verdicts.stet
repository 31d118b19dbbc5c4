// Judges an episode: was it a fight with a word's spelling, or only ordinary editing?
import ./aims { Aim }
import ./episodes { Attempt, Episode }
import ./lexicon { Lexicon }
import ./likeness
import ./mistakes { Mistake }

// Only a plain misspelling makes a fight of a word that's shorter than this.
const shortest_hard_word = 5

// A shorter word that sounds like a tricky one is too often just another word.
const shortest_recognized_by_ear = 7

pub type Verdict =
  | smooth
  | slip
  | struggle
  | given_up(replacement: Text?)
  | reworded   // It was replaced or removed with no sign of trouble.
  | rewritten  // It went with its sentence.

pub fn Verdict.is_fight(self) -> Bool { self is :struggle | :given_up(_) }

// What happened to one word in one episode.
pub data Finding {
  verdict: Verdict,
  attempts: List<Attempt>,
  spelling: Text?,  // The right one, or a guess at it if it was never reached.
  began: Moment,
  ended: Moment,
  successor: Text?,  // The other word, or other form of it, that stands in its place in the end.
  went_back: Bool = false,  // It was put right, but ends on the misspelling that it had before.
} where attempts.size > 0

pub fn Finding.last(self) -> read Attempt { @attempts[@attempts.size - 1] }

// A fight that wouldn't show if the last try were simply taken to be the right one.
type EarlierFight =
  | undone(right: Text)  // As in "beleive, believe, beleive".
  | with_other_ending    // As in "stopt, stopped, stops".

// The tries at one word, ready to be judged.
type Case { aim: Aim, earlier: EarlierFight? }
  claim if @earlier is not none { @aim.attempts.size > 1 }
  claim if @earlier is some(:undone(_)) { ends_on_an_earlier_try(@aim) }

spec fn ends_on_an_earlier_try(aim: Aim) -> Bool {
  any attempt in aim.attempts[..aim.attempts.size - 1] { attempt.word() == aim.last().word() }
}

fn Case.new(take aim: Aim, known: Lexicon) -> Case {
  claim identical(result.aim, old aim) and result.earlier is not some(:with_other_ending)

  earlier = undone_mend(aim, known).map(right => EarlierFight.undone(right))
  Case { aim, earlier }
}

data Evidence {
  slips: Int,
  unclear: Int,
  misspellings: Int,
  pauses: Int,
  discarded: Int,  // The attempts that weren't words and didn't last, including false starts.
  is_short: Bool,
  is_suspect: Bool,  // Something besides the attempts themselves says that the word is hard.
}

fn Evidence.shows_a_fight(self) -> Bool {
  claim if @misspellings > 0 { result }

  // A slip or two, mended without a pause, is never a fight, even if the checker did the mending.
  claim if @misspellings == 0 and @unclear == 0 and @pauses == 0 and @discarded <= 2 { not result }

  if @misspellings > 0 { return true }
  if @is_short { return false }
  @discarded >= 3
    or @unclear >= 2
    or @pauses >= 2
    or (@slips + @unclear > 0 and @pauses > 0)
    or (@unclear > 0 and @is_suspect)
}

fn weigh(aim: Aim, word: Str, known: Lexicon, was_replaced: Bool) -> Evidence {
  claim (result.misspellings > 0)
    == any attempt in aim.attempts { mistakes.classify(attempt, word, known) == :misspelling }
  claim (result.unclear > 0)
    == any attempt in aim.attempts { mistakes.classify(attempt, word, known) == :unclear }
  claim (result.slips > 0)
    == any attempt in aim.attempts { mistakes.classify(attempt, word, known) == :slip }
  claim if every attempt in aim.attempts { attempt.pauses == 0 } { result.pauses == 0 }
  claim result.discarded <= aim.attempts.size
  claim if not was_replaced and aim.last().word() == word { result.discarded < aim.attempts.size }

  found: List<Mistake> = aim.attempts.filter_map(attempt => mistakes.classify(attempt, word, known))
  discarded = aim.attempts.filter(
    attempt => not attempt.was_respaced and (was_replaced or attempt.word() != word)
  )
  had_help = aim.attempts.any(attempt => attempt.is_flagged or attempt.kind != :typed)
  Evidence {
    slips: found.count(mistake => mistake == :slip),
    unclear: found.count(mistake => mistake == :unclear),
    misspellings: found.count(mistake => mistake == :misspelling),
    pauses: aim.attempts.sum(attempt => attempt.pauses),
    discarded: discarded.count(attempt => not mistakes.is_another_word(attempt, word, known)),
    is_short: word.char_count() < shortest_hard_word,
    is_suspect: had_help or was_replaced or lexicon.is_tricky(word),
  }
}

// Returns a finding for each word that was aimed at.
pub fn judge(episode: Episode, known: Lexicon) -> List<Finding> {
  // Nothing in a deleted sentence is marked, even as a slip.
  claim if episode.fate == :rewritten {
    every finding in result { finding.verdict == :rewritten }
  }

  // Nor does deleting a word that was typed once mark it, in any other way of deleting.
  claim if episode.fate == :removed and episode.attempts.size == 1 {
    every finding in result { finding.verdict == :reworded }
  }

  // Nothing else is written off, and every attempt is judged.
  claim if episode.fate != :rewritten {
    every finding in result { finding.verdict != :rewritten }
  }

  claim result.sum(finding => finding.attempts.size) == episode.attempts.size

  // A known word that was typed straight off is never a fight, whatever became of it.
  claim every finding in result {
    if finding.attempts is [only] and only.pauses == 0 and known.is_word(only.word()) {
      finding.verdict is not :struggle | :given_up(_)
    }
  }

  // A misspelling that was tried again is a fight, unless its sentence was deleted.
  claim every finding in result {
    every attempt in finding.attempts {
      if episode.fate != :rewritten
          and mistakes.classify(attempt, finding.last().word(), known) == :misspelling
          and not has_digit(finding.last().word()) {
        finding.verdict is :struggle | :given_up(_)
      }
    }
  }

  // The word that was handed in gets the verdict of all the attempts at it, unless it was a fight
  // already, when it had another ending.
  claim if episode.fate == :kept and result.last() is some(finding) {
    finding.verdict == judge_kept(Case(Aim { attempts: finding.attempts }, known), known)
      or (finding.verdict == :struggle and had_other_ending(episode))
  }

  cases = cases_in(episode, known)
  var findings = List<Finding>()
  for index, case in cases {
    invariant if episode.fate == :kept and index == cases.size and findings.last() is some(last) {
      identical(last.attempts, cases[index - 1].aim.attempts)
        and last.verdict == judge_kept(cases[index - 1], known)
    }

    (aim, is_last) = (case.aim, index == cases.size - 1)
    (verdict, spelling): (Verdict, Text?) = match episode.fate {
      :rewritten => (:rewritten, none)
      :kept if is_last or lives_on_in(aim, episode.latest(), known) =>
        (judge_kept(case, known), trusted_spelling(case, known))
      :kept => judge_dropped(case, episode.latest().spelling, known, had_successor: true)
      :removed => judge_dropped(case, none, known, had_successor: not is_last)
    }

    findings.push(Finding {
      verdict,
      attempts: aim.attempts,
      spelling,
      began: aim.attempts[0].began,
      ended: if verdict is :given_up(_) {
        episode.dropped_at(aim.last())
      } else {
        aim.last().ended
      },
      successor: if episode.fate == :kept and not is_last {
        episode.latest().spelling
      } else {
        none
      },
      went_back: verdict.is_fight() and case.earlier is some(:undone(_)),
    })
  }

  findings
}

// Its own tries are all that it's judged by, unless it was a fight when it had another ending.
spec fn Case.is_fair_to(self, episode: Episode, known: Lexicon) -> Bool {
  identical(self, Case(@aim, known)) or (@earlier is not none and had_other_ending(episode))
}

// The last is the one that the episode ends on.
fn cases_in(episode: Episode, known: Lexicon) -> List<Case> {
  claim if episode.attempts is [only] { result is [case] and case.aim.attempts == [only] }
  claim result.sum(case => case.aim.attempts.size) == episode.attempts.size
  claim if result.last() is some(last) { last.is_fair_to(episode, known) }

  cases = aims.of(episode.attempts, known).map(aim => Case(aim, known))
  if episode.fate != :kept or episode.attempts.size < 3 or not had_other_ending(episode) {
    return cases
  }

  with_endings_joined(cases, episode, known)
}

// A word that was retried isn't given up by changing its ending, so where it would be, its attempts
// join those at the word that was handed in. If it was a fight before that change, it stays one.
fn with_endings_joined(cases: [Case], episode: Episode, known: Lexicon) -> List<Case> {
  claim result.sum(case => case.aim.attempts.size) == cases.sum(case => case.aim.attempts.size)
  claim result.last() is some(last)
    and (identical(last, Case(last.aim, known)) or last.earlier is not none)

  (others, final) = (cases[..cases.size - 1], episode.latest())
  forms = cases.filter(case => case.aim.last() == final or has_other_ending(case.aim.last(), final))
  retried_at = forms.filter_map(case => case.aim.attempts.get(1)?.ended).min()

  var apart = List<Case>(), joined = List<Attempt>(), was_fought = false
  for done, case in others {
    invariant apart.sum(kept => kept.aim.attempts.size) + joined.size
      == others[..done].sum(seen => seen.aim.attempts.size)

    last = case.aim.last()
    is_retried = retried_at is some(time) and time <= last.ended
    if is_retried and has_other_ending(last, final) and would_be_lost(episode, case, known) {
      joined.extend(case.aim.attempts)
      was_fought = was_fought or judge_kept(case, known) == :struggle
    } else {
      apart.push(case)
    }
  }

  var aim = copy cases[cases.size - 1].aim
  if not joined.is_empty() {
    last = copy aim.last()
    joined.extend(aim.attempts[..aim.attempts.size - 1])
    aim = Aim { attempts: joined.sorted_by(attempt => attempt.ended) + [last] }
  }

  was_fought = was_fought or was_mended_with_other_ending(episode, aim, known)
  var handed_in = Case(aim, known)
  if was_fought and handed_in.aim.attempts.size > 1 and handed_in.earlier is none {
    handed_in.earlier = :with_other_ending
  }

  apart + [handed_in]
}

fn had_other_ending(episode: Episode) -> Bool {
  episode.attempts.any(attempt => has_other_ending(attempt, episode.latest()))
}

fn has_other_ending(attempt: Attempt, final: Attempt) -> Bool {
  mistakes.differ_only_in_ending(attempt.word(), final.word())
}

// In "stopt, stopped, stops" the first is taken for a try at the last, but misspells the second.
fn was_mended_with_other_ending(episode: Episode, aim: Aim, known: Lexicon) -> Bool {
  for index in 1..episode.attempts.size {
    (first, mended) = (episode.attempts[index - 1], episode.attempts[index])
    if has_other_ending(mended, episode.latest())
        and mistakes.classify(first, mended.word(), known) == :misspelling
        and not has_digit(mended.word())
        and aim.attempts.has(first) {
      return true
    }
  }

  false
}

// By itself it would be set aside, or its fight would pass for a change of mind.
fn would_be_lost(episode: Episode, case: Case, known: Lexicon) -> Bool {
  final = episode.latest()
  not lives_on_in(case.aim, final, known)
    and (judge_dropped(case, final.spelling, known, had_successor: true).0 is :given_up(_)
      or was_mended_with_other_ending(episode, case.aim, known))
}

// Whether a word that was worked at is still judged as itself, after a change of ending. One that
// the program doesn't know can only be trusted if all of it was handed in.
fn lives_on_in(aim: Aim, final: Attempt, known: Lexicon) -> Bool {
  if aim.attempts.size == 1 { return false }
  word = aim.last().word()
  is_added_to = final.word().starts_with(word)
  if known.is_word(word) {
    is_added_to or mistakes.are_forms_of_one_word(word, final.word())
  } else {
    is_added_to and not final.is_flagged and mistakes.is_changed_to(aim.last(), final.word(), known)
  }
}

// What was handed in is taken to be right, unless it was put right or the checker objected to it.
fn trusted_spelling(case: Case, known: Lexicon) -> Text? {
  if case.earlier is some(:undone(right)) { return right }
  final = case.aim.last()
  if final.is_flagged and not known.is_word(final.word()) { none } else { final.spelling }
}

// In "beleive, believe, beleive", the known word that a fight had reached before it went back.
fn undone_mend(aim: Aim, known: Lexicon) -> Text? {
  claim if result is not none { ends_on_an_earlier_try(aim) }

  wrong = aim.last().word()
  if aim.attempts.size < 3 or known.is_word(wrong) { return none }
  first = try aim.attempts[..aim.attempts.size - 1].find_where(attempt => attempt.word() == wrong)
  var seen = Set<Text>()
  for end in reverse first + 1..aim.attempts.size {
    right = aim.attempts[end]
    if not known.is_word(right.word()) or seen.has(right.word()) { continue }
    seen.add(right.word())

    // It has to have been a fight with this word if the student had stopped there.
    mend = aims.of(aim.attempts[..=end], known).last() else panic("it has attempts")
    if mend.attempts.any(attempt => attempt.word() == wrong)
        and judge_tries(mend, known) == :struggle {
      return right.spelling
    }
  }

  none
}

pub fn has_digit(word: Str) -> Bool { word.chars.any(char => char.is_digit()) }

fn judge_kept(case: Case, known: Lexicon) -> Verdict {
  spec aim = case.aim

  // Neither a word that's typed straight off nor one or two quickly mended slips make a fight.
  claim if aim.attempts is [only] and only.pauses == 0 { result == :smooth }
  claim if aim.attempts.size <= 3
      and case.earlier is not some(:with_other_ending)
      and (every attempt in aim.attempts { attempt.pauses == 0 })
      and (every attempt in aim.attempts[..aim.attempts.size - 1] {
        mistakes.classify(attempt, aim.last().word(), known) == :slip
      }) {
    result is :smooth | :slip
  }

  // A misspelling always does, except in a number.
  claim every attempt in aim.attempts {
    if mistakes.classify(attempt, aim.last().word(), known) == :misspelling
        and not has_digit(aim.last().word()) {
      result == :struggle
    }
  }

  claim if case.earlier is not none { result == :struggle }

  if case.earlier is not none { :struggle } else { judge_tries(case.aim, known) }
}

// Takes the last try to be the right one.
fn judge_tries(aim: Aim, known: Lexicon) -> Verdict {
  word = aim.last().word()
  evidence = weigh(aim, word, known, was_replaced: false)
  if evidence.shows_a_fight() and not has_digit(word) { return :struggle }
  had_a_space_wrong = aim.attempts[..aim.attempts.size - 1].any(tried => tried.meant is not none)
  if evidence.slips + evidence.unclear > 0 or had_a_space_wrong { :slip } else { :smooth }
}

// Judges a word that isn't in the final text, and returns its spelling if that can be told.
// A successor that was removed in its turn is no replacement, but still shows that it was given up.
fn judge_dropped(
  case: Case,
  replacement: Text?,
  known: Lexicon,
  had_successor: Bool,
) -> (Verdict, Text?) {
  claim result.0 != :rewritten
  claim if case.aim.attempts is [only] and only.pauses == 0 and known.is_word(only.word()) {
    result.0 == :reworded
  }

  // A word that was misspelled and tried again is still a fight once it's removed or replaced.
  claim every attempt in case.aim.attempts {
    if mistakes.classify(attempt, case.aim.last().word(), known) == :misspelling
        and not has_digit(case.aim.last().word()) {
      result.0 is :struggle | :given_up(_)
    }
  }

  aim = case.aim
  last = aim.last()
  was_replaced = replacement is not none

  // Deleting a word says nothing about it, unless it was retried first or something took its place.
  if has_digit(last.word()) or (aim.attempts.size == 1 and not had_successor) {
    return (:reworded, none)
  }

  if case.earlier is some(:undone(right)) {
    return (if was_replaced { :given_up(replacement) } else { :struggle }, right)
  }

  if last.kind != :typed or known.is_word(last.word()) {
    if not weigh(aim, last.word(), known, was_replaced).shows_a_fight() { return (:reworded, none) }
    return (if was_replaced { :given_up(replacement) } else { :struggle }, last.spelling)
  }

  spelling = lexicon.guess(aim.attempts.map(attempt => attempt.word()))
  guess = spelling.map(word => episodes.normalize(word))
  evidence = Evidence {
    ..weigh(aim, last.word(), known, was_replaced),
    is_short: false,  // The last attempt may be only the word's beginning.
    is_suspect: aim.attempts.any(
      attempt => attempt.is_flagged or is_close_miss(attempt, guess, known)
    ),
  }

  if evidence.shows_a_fight() or (had_successor and looks_misspelled(last, guess, known)) {
    (:given_up(replacement), spelling)
  } else {
    (:reworded, none)
  }
}

// There's no later attempt to compare the last one with, so this goes by the checker and the guess.
fn looks_misspelled(last: Attempt, guess: Text?, known: Lexicon) -> Bool {
  mistake: Mistake? = if guess is some(word) { mistakes.classify(last, word, known) } else { none }
  length = last.word().char_count()
  if last.is_flagged { return length >= shortest_hard_word and mistake != :slip }
  length >= shortest_recognized_by_ear and is_close_miss(last, guess, known)
}

// With no dictionary, it takes more than the sound to tell "enormus" from a word like "selling",
// which sounds like "ceiling".
fn is_close_miss(attempt: Attempt, guess: Text?, known: Lexicon) -> Bool {
  word = guess else return false
  found = likeness.compare(attempt.word(), word, attempt.is_finished) else return false
  found.distance <= 2
    and attempt.word()[0] == word[0]
    and mistakes.classify(attempt, word, known) == :misspelling
}
