// Says what kind of mistake one attempt at a word was.
import ./episodes { Attempt }
import ./lexicon { Lexicon }
import ./likeness

pub type Mistake =
  | slip         // The fingers went wrong.
  | unclear      // It could be either.
  | misspelling  // The student chose those letters.

// Whether the checker's flag on an attempt counts against it. If it does, a flagged "phon" is no
// mere slip for "phone", and a flagged "fone" isn't just another form of "fones". Verdicts always
// heed flags, but most of what's asked while words are being followed goes by the letters alone.
pub type Flags = heeded | ignored

fn Flags.count_against(self, attempt: Attempt) -> Bool { self == :heeded and attempt.is_flagged }

const keyboard: List<Text> = ["1234567890", "qwertyuiop", "asdfghjkl", "zxcvbnm"]
const endings: List<Text> = ["ing", "est", "ed", "er", "ly", "s"]
const additions: List<Text> = ["'s", "ful", "less", "ment", "ness", "ship"]
const shortest_attempt = 3

// A shorter spelling is close to too many words to tell which one it was meant for.
const shortest_to_be_replaced = 7

// How far an attempt is from a word, as a percentage, or none if it wasn't aimed at it. Two words
// that are known to sound alike are as close as can be, however little their letters agree.
pub fn difference(attempt: Str, word: Str, is_finished: Bool) -> Int? {
  if lexicon.are_sound_alikes(attempt, word) { return 0 }
  likeness.compare(attempt, word, is_finished)?.difference
}

// Returns none if the attempt wasn't a mistake in spelling this word at all.
pub fn classify(attempt: Attempt, word: Str, known: Lexicon, flags: Flags = :heeded) -> Mistake? {
  claim if attempt.word() == word or attempt.kind != :typed { result is none }

  typed = attempt.word()
  if attempt.kind != :typed or typed == word or attempt.was_respaced { return none }
  if not attempt.is_finished and word.starts_with(typed) { return none }
  if lexicon.are_sound_alikes(typed, word) { return :misspelling }
  if is_another_word(attempt, word, known, flags) or is_false_start(attempt) { return none }

  found = likeness.compare(typed, word, attempt.is_finished) else return :unclear
  if is_misplaced_space(attempt, word, flags) { return :slip }
  if by_one_key(typed.char_list(), word.char_list(), attempt.is_finished) is some(mistake) {
    return mistake
  }

  if found.sounds_right { :misspelling } else { :unclear }
}

pub fn is_another_word(
  attempt: Attempt,
  word: Str,
  known: Lexicon,
  flags: Flags = :heeded,
) -> Bool {
  typed = attempt.word()
  known.is_word(typed)
    or (not flags.count_against(attempt) and typed != word and are_forms_of_one_word(typed, word))
}

// The attempt was a word in its own right, and going from it to this one isn't spelling.
pub fn is_changed_to(attempt: Attempt, word: Str, known: Lexicon, flags: Flags = :heeded) -> Bool {
  typed = attempt.word()
  is_built_on =
    not flags.count_against(attempt) and additions.any(addition => typed + addition == word)
  typed != word
    and (is_built_on
      or (is_another_word(attempt, word, known, flags)
        and classify(attempt, word, known, flags) is none))
}

// The word only looks like a mend of the attempt, as "horrible" does of "terible". An unknown word
// may be another try at the hard one, unless it begins differently.
pub fn is_replaced_by(attempt: Attempt, word: Str, known: Lexicon, flags: Flags = :heeded) -> Bool {
  typed = attempt.word()
  if typed.char_count() < shortest_to_be_replaced { return false }
  if classify(attempt, word, known, flags) != :unclear { return false }
  meant = likelier_aim(typed, word, wins_ties: false) else return false
  known.is_word(word) or (word[0] != typed[0] and word[0] != meant[0])
}

// A well-known hard word that the spelling is nearer to than it is to this one, which isn't just
// another form of that, or a variant such as "favourite".
pub fn likelier_aim(typed: Str, word: Str, wins_ties: Bool) -> Text? {
  (edits, tricky) = try lexicon.nearest_tricky(typed)
  to_word = likeness.edits_between(typed.char_list(), word.char_list())
  is_nearer = edits < to_word or (wins_ties and edits == to_word)
  is_variant =
    lexicon.is_tricky(word) and likeness.edits_between(tricky.char_list(), word.char_list()) == 1
  if is_nearer and not is_variant and not differ_only_in_ending(tricky, word) {
    tricky
  } else {
    none
  }
}

fn is_false_start(attempt: Attempt) -> Bool {
  typed = attempt.word()
  not attempt.is_finished
    and (typed.char_count() < shortest_attempt or lexicon.begins_a_word(typed))
}

// Such as "walks" and "walking", or "tried" and "try".
pub fn are_forms_of_one_word(one: Str, other: Str) -> Bool { share_a_stem(one, other, endings) }

// Those, and words that are built on the same one, such as "happy" and "happiness".
pub fn differ_only_in_ending(one: Str, other: Str) -> Bool {
  share_a_stem(one, other, endings + additions)
}

fn share_a_stem(one: Str, other: Str, suffixes: [Text]) -> Bool {
  forms = stems(other, suffixes)
  stems(one, suffixes)
    .any(((stem, ending)) => forms.any(form => form.0 == stem and form.1 != ending))
}

// Each way to read the word as a stem and an ending, without the changes that an ending brings.
fn stems(word: Str, suffixes: [Text]) -> List<(Text, Text)> {
  (suffixes + [""]).filter_map(ending => {
    var stem = (try word.strip_suffix(ending)).trim_suffix("e").char_list()
    if stem.last() == 'y' { stem[stem.size - 1] = 'i' }
    if stem.last_items(2) is [one, other] and one == other { stem.pop() }
    some((Text.from_chars(stem), "{ending}"))
  })
}

// The space bar came too early, or the next word began without it. A spare "e" or a doubled last
// letter is spelling, as in "withe" and "untill".
fn is_misplaced_space(attempt: Attempt, word: Str, flags: Flags) -> Bool {
  typed = attempt.word()
  if word.starts_with(typed) { return not flags.count_against(attempt) }
  extra = typed.strip_prefix(word) else return false
  extra != "e" and not word.ends_with(extra)
}

// Judges a difference of one key, or of two that are swapped, if the keyboard can explain it.
fn by_one_key(typed: [Char], wanted: [Char], is_finished: Bool) -> Mistake? {
  var at = 0
  while at < typed.size and at < wanted.size and typed[at] == wanted[at] { at += 1 }
  key = try typed.get(at)
  rest = typed[at + 1..]
  if agrees(rest, wanted[at..], is_finished) and is_stray(typed, at) { return :slip }

  right = try wanted.get(at)
  if agrees(rest, wanted[at + 1..], is_finished) {
    if are_mirrored(key, right) { return :misspelling }
    if are_neighbors(key, right) { return :slip }
  }

  may_be_silent = right is 'g' | 'h' | 'k' | 'p' | 'w'
  if at == 0 and not may_be_silent and agrees(typed, wanted[1..], is_finished) { return :slip }

  if wanted.get(at + 1) != key { return none }
  if not agrees(rest, [right] + wanted[at + 2..], is_finished) { return none }
  if rest.is_empty() { return :slip }  // The fingers ran one key ahead, and were stopped at once.
  is_hard_order = "{key}{right}" is "ie" | "ei" or (key == 'e' and wanted[at..] == ['l', 'e'])
  if is_hard_order { :misspelling } else { :slip }
}

fn agrees(typed: [Char], wanted: [Char], is_finished: Bool) -> Bool {
  typed == if is_finished { wanted } else { wanted.first_items(typed.size) }
}

// A key that was brushed on the way, or that bounced where English wouldn't double a letter.
fn is_stray(typed: [Char], at: Int) -> Bool {
  key = typed[at]
  if typed.get(at - 1) == key {
    if at == 1 or typed[at - 2] == key or "ahijkquvwxy".contains("{key}") { return true }
    return not likeness.is_vowel(key) and not likeness.is_vowel(typed[at - 2])
  }

  // An "e" at the end, or before an ending, is spelling, as in "useing".
  if key == 'e' and typed.get(at + 1) is none | some('i' | 'a' | 'o' | 'l' | 'y') { return false }
  [at - 1, at + 1].any(index => typed.get(index) is some(other) and are_neighbors(key, other))
}

pub fn are_mirrored(one: Char, other: Char) -> Bool { "{one}{other}" is "bd" | "db" | "pq" | "qp" }

// Each row sits half a key to the right of the one above, so columns are counted in half keys.
fn key_place(key: Char) -> (Int, Int)? {
  for row, keys in keyboard {
    if keys.char_list().find(key) is some(column) { return (row, 2 * column + row) }
  }

  none
}

fn are_neighbors(one: Char, other: Char) -> Bool {
  (row, column) = key_place(one) else return false
  (other_row, other_column) = key_place(other) else return false
  (row - other_row).abs() <= 1 and (column - other_column).abs() <= 2
}
