// Reads the words of an earlier draft, and says what became of each: whether it was mended, typed
// again or has gone.
import ./drafts { Draft }
import ./edits { TextSpan }
import ./episodes { Attempt, Episode }
import ./ledger { Ledger, Serial, Transfer }
import ./lexicon { Lexicon }
import ./mends
import ./mistakes
import ./page { EpisodeId }
import ./retyping
import ./strokes { Stroke }
import ./sweeps
import ./trails { Origin, Trails }

// A run of letters in a draft that were written for one episode.
pub data Word {
  span: TextSpan,
  letters: [Serial],
  newest: Serial,
  episode: EpisodeId,
  attempt: Size,  // The one that its newest letter was written for.
}

pub type Hindsight {
  pub readonly ledger: Ledger,
  pub readonly episodes: [Episode],
  origins: [Origin?],                    // By serial.
  letters: List<List<Serial>>,           // By episode, oldest first.
  swept: Set<Serial>,                    // The letters of the short words that were swept away.
  pub readonly moved_into: Set<Serial>,  // The characters of the copies that sentences moved into.
  known: read Lexicon,
}
  claim lists_each_letter(@letters, @origins)

spec fn lists_each_letter(letters: [List<Serial>], origins: [Origin?]) -> Bool {
  every serial, origin in origins {
    if origin is some(found) {
      found.episode < letters.size and any letter in letters[found.episode] { letter == serial }
    }
  }
}

pub spec fn Hindsight.is_written_for(self, word: Word, letter: Serial) -> Bool {
  letter <= word.newest
    and @origins.get(letter) is some(some(origin))
    and origin.episode == word.episode
}

// It's a word's letter, and it or a pasted copy of it is in the final text.
pub spec fn Hindsight.lasts(self, serial: Serial) -> Bool {
  @origins.get(serial) is some(some(_)) and not @ledger.has_gone(serial)
}

pub spec fn Hindsight.ends_a_sentence(self, text: [Serial], index: Int) -> Bool {
  0 <= index < text.size
    and @ledger.chars.get(text[index])
      is some('.' | '!' | '?' | '…' | '\n'..='\r' | '\u{85}' | '\u{2028}' | '\u{2029}')
    and not @is_inner_stop(text, index)
}

pub fn Hindsight.new(
  history: [Stroke],
  followed: Trails,
  transfers: [Transfer],
  known: Lexicon,
) -> Hindsight {
  origins = followed.origins[..]
  var letters = List.filled(followed.episodes.size, List<Serial>())
  for serial, origin in origins {
    if origin is some(Origin { episode, .. }) { letters[episode].push(serial) }
  }

  book = Ledger(history, transfers)
  swept = sweeps.find(history, book, known, letter => {
    origin = origins[letter] else panic("every letter is written for an attempt")
    followed.episodes[origin.episode].attempts[origin.attempt]
  })

  moved_into = Set.of(transfers.flat_map(transfer => transfer.pairs.map(pair => pair.1)))
  Hindsight {
    ledger: book,
    episodes: followed.episodes,
    origins,
    letters,
    swept,
    moved_into,
    known,
  }
}

spec fn Hindsight.has_letter_at(self, text: [Serial], index: Int) -> Bool {
  0 <= index < text.size and @origins.get(text[index]) is some(some(_))
}

pub spec fn Hindsight.has_a_letter(self, text: [Serial], span: TextSpan) -> Bool {
  any index in span.start..span.end { @has_letter_at(text, index) }
}

pub spec fn Hindsight.are_all_words_of(
  self,
  words: [Word],
  text: [Serial],
  span: TextSpan,
) -> Bool {
  every index in span.start..span.end {
    if @has_letter_at(text, index) {
      any word in words { word.letters.has(text[index]) }
    }
  }
}

// Every letter in front of this place has a stop after it.
pub spec fn Hindsight.opens_a_sentence(self, text: [Serial], place: Int) -> Bool {
  place <= text.size and every index in 0..place {
    if @has_letter_at(text, index) {
      any stop in index..place { @ends_a_sentence(text, stop) }
    }
  }
}

pub fn Hindsight.words(self, text: [Serial], span: TextSpan) -> List<Word> {
  require span.start <= span.end <= text.size
  claim every word in result {
    every letter in word.letters {
      text[span.start..span.end].has(letter) and @is_written_for(word, letter)
    }
  }

  claim @are_all_words_of(result, text, span)
  claim if result.first() is some(first) {
    span.start <= first.span.start <= span.end
      and every index in span.start..first.span.start { not @has_letter_at(text, index) }
  }

  var words = List<Word>(), start = span.start
  while start < span.end {
    invariant span.start <= start <= span.end
    invariant every word in words {
      every letter in word.letters {
        text[span.start..span.end].has(letter) and @is_written_for(word, letter)
      }
    }

    invariant @are_all_words_of(words, text, TextSpan { start: span.start, end: start })
    invariant every index in span.start..(words.first()?.span.start else start) {
      not @has_letter_at(text, index)
    }

    invariant if words.first() is some(first) { span.start <= first.span.start <= span.end }

    end = @end_of_run(text, start, span.end)
    letters = text[start..end]
    if letters.max() is some(newest) and @origins[newest] is some(Origin { episode, attempt }) {
      words.push(Word { span: TextSpan { start, end }, letters, newest, episode, attempt })
    }

    start = end
  }

  words
}

spec fn Hindsight.episode_of(self, serial: Serial) -> EpisodeId? {
  if @origins.get(serial) is some(some(origin)) { origin.episode } else { none }
}

// Where the characters from `start` stop being for one episode, or for none.
fn Hindsight.end_of_run(self, text: [Serial], start: Size, limit: Size) -> Size {
  require start < limit <= text.size
  claim start < result <= limit
  claim every serial in text[start..result] { @episode_of(serial) == @episode_of(text[start]) }

  episode = @origins[text[start]]?.episode
  start
    + (text[start..limit].find_where(serial => @origins[serial]?.episode != episode)
      else limit - start)
}

// How many words a reader would see, since some of these may run together.
pub fn Hindsight.count_apart(self, text: [Serial], words: [Word]) -> Int {
  claim result <= words.size

  var count: Int = words.size
  for index in 1..words.size {
    between = text[words[index - 1].span.end..words[index].span.start]
    if between.all(serial => page.is_apostrophe(@ledger.chars[serial])) { count -= 1 }
  }

  count
}

pub fn Hindsight.attempt_at(self, word: Word) -> read Attempt {
  @episodes[word.episode].attempts[word.attempt]
}

pub fn Hindsight.is_stop(self, text: [Serial], index: Size) -> Bool {
  claim result == @ends_a_sentence(text, index)

  page.is_ending(@ledger.chars[text[index]]) and not @is_inner_stop(text, index)
}

fn Hindsight.is_inner_stop(self, text: [Serial], index: Size) -> Bool {
  Draft { written: @ledger.chars, text }.is_inner_stop(index)
}

// The first place from `start` that holds a stop or a wanted character, or else the text's end.
pub fn Hindsight.next_stop_or(
  self,
  text: [Serial],
  start: Size,
  is_wanted: fn(Serial) -> Bool,
) -> Size {
  require start <= text.size
  claim start <= result <= text.size
  claim result == text.size or @ends_a_sentence(text, result) or is_wanted(text[result])
  claim every index in start..result {
    not @ends_a_sentence(text, index) and not is_wanted(text[index])
  }

  for index in start..text.size {
    if @is_stop(text, index) or is_wanted(text[index]) { return index }
  }

  text.size
}

// The last such place in front of `end`.
pub fn Hindsight.last_stop_or(
  self,
  text: [Serial],
  end: Size,
  is_wanted: fn(Serial) -> Bool,
) -> Size? {
  require end <= text.size
  claim if result is some(found) {
    found < end and (@ends_a_sentence(text, found) or is_wanted(text[found]))
  }

  claim every index in (result else -1) + 1..end {
    not @ends_a_sentence(text, index) and not is_wanted(text[index])
  }

  for index in reverse 0..end {
    if @is_stop(text, index) or is_wanted(text[index]) { return index }
  }

  none
}

pub fn Hindsight.is_letter(self, serial: Serial) -> Bool { @origins[serial] is not none }

pub fn Hindsight.is_lasting_letter(self, serial: Serial) -> Bool {
  @is_letter(serial) and @ledger.gone_at(serial) is none
}

// When the last letter of these words was deleted.
pub fn Hindsight.gone_by(self, words: [Word]) -> Serial {
  times = words.flat_map(word => word.letters.filter_map(letter => @ledger.gone_at(letter)))
  times.max() else panic("these words were deleted")
}

// When something was first written in the place of this letter's word.
pub fn Hindsight.place_began(self, letter: Serial) -> Serial? {
  @origins[letter].map(origin => @letters[origin.episode][0])
}

pub fn Hindsight.had_place_by(self, letter: Serial, time: Serial) -> Bool {
  @place_began(letter) is some(began) and began <= time
}

// A word that replaced another was first tried later than its place began.
pub fn Hindsight.was_tried_before(self, word: Word, time: Serial) -> Bool {
  word.newest < time
    or @letters[word.episode].any(letter => letter < time and @is_for(word, letter))
}

fn Hindsight.is_for(self, word: Word, letter: Serial) -> Bool {
  @origins[letter] is some(origin) and @is_attempt_at(word, origin.attempt)
}

fn Hindsight.is_attempt_at(self, word: Word, attempt: Size) -> Bool {
  attempts = @episodes[word.episode].attempts
  is_one_word(attempts[min(word.attempt, attempt)..=max(word.attempt, attempt)], @known)
}

// Whether the last of these attempts is still the word that the first was.
fn is_one_word(attempts: [Attempt], known: Lexicon) -> Bool {
  first = attempts[0]
  chosen = attempts[1..].last_where(attempt => attempt.kind != :suggested) else return true
  (was, now) = (first.word(), chosen.word())
  if was == now or lexicon.are_sound_alikes(was, now) { return true }

  // "Then" may look like another try at "The", but there was nothing to mend.
  if known.is_word(was) { return mistakes.are_forms_of_one_word(was, now) }
  mistakes.difference(was, now, first.is_finished) is not none
}

// The letters that were written in this word's place up to this draft, and that didn't last.
pub fn Hindsight.tries(self, word: Word) -> List<Serial> {
  claim every letter in result { not @lasts(letter) }
  claim every letter: Serial {
    if @is_written_for(word, letter) and not @lasts(letter) { result.has(letter) }
  }

  @letters[word.episode].filter(letter => letter <= word.newest and not @is_lasting_letter(letter))
}

// The letters that were written later, to mend this word or type it again, and that didn't last.
pub fn Hindsight.mending_letters(self, word: Word) -> List<Serial> {
  claim every letter in result { not @lasts(letter) }

  var found = List<Serial>()
  for letter in @letters[word.episode].filter(serial => serial > word.newest) {
    gone_at = @ledger.gone_at(letter) else break  // What lasts belongs to a new word.
    if @is_try_at_new_word(word, letter, gone_at) { break }
    went_with_it = word.letters.any(own => @ledger.gone_at(own) == gone_at)
    if went_with_it or @is_for(word, letter) { found.push(letter) }
  }

  found
}

// A new word may run into what's left of an old one, and so be taken for a mend of it. It shows
// itself when it's retried, for good, while the old one is still there.
fn Hindsight.is_try_at_new_word(self, word: Word, letter: Serial, gone_at: Serial) -> Bool {
  @origins[letter]?.attempt != word.attempt
    and gone_at < @gone_by([word])
    and @is_lasting_letter(gone_at)
    and @ledger.final_text_from(letter).first() == gone_at
}

// The part of a word's episode that these letters were written for.
pub fn Hindsight.part_of_episode(self, word: Word, letters: [Serial]) -> Episode {
  whole = @episodes[word.episode]
  numbers = Set.of(letters.filter_map(letter => @origins[letter]?.attempt)).keys()
  Episode { ..whole, attempts: numbers.map(number => whole.attempts[number]) }
}

// When this short word was swept away, as it is here or after a mend. What's written in its place
// from then on is a new word.
pub fn Hindsight.swept_at(self, word: Word) -> Serial? {
  own = word.letters.filter(letter => page.is_word_letter(@ledger.chars[letter]))
  if own.all(letter => @swept.has(letter)) { return @ledger.gone_at(word.newest) }

  // A longer word that's typed again was short only on the way.
  latest = @episodes[word.episode].latest().word()
  if min(own.size, latest.char_count()) > sweeps.longest_short_word { return none }
  mend = try @letters[word.episode].first_where(
    letter => letter > word.newest and @swept.has(letter) and @is_for(word, letter)
  )
  @ledger.gone_at(mend)
}

// The letters that were written in this word's place after it was swept away.
pub fn Hindsight.successors(self, word: Word) -> List<Serial> {
  time = @swept_at(word) else return []
  @letters[word.episode].filter(letter => letter >= time)
}

pub fn Hindsight.has_like_successor(self, word: Word) -> Bool {
  was = @attempt_at(word)
  @part_of_episode(word, @successors(word)).attempts
    .any(attempt => mistakes.difference(was.word(), attempt.word(), was.is_finished) is not none)
}

// Whether any of these words, whose letters were all deleted, is in the final text all the same.
pub fn Hindsight.is_any_typed_again(self, words: [Word]) -> Bool {
  is_continued = words.any(word => {
    episode = @episodes[word.episode]
    episode.fate == :kept
      and @is_attempt_at(word, episode.attempts.size - 1)
      and @swept_at(word) is none
  })

  // A deleted sentence that's typed again starts afresh.
  others = words.filter(word => @episodes[word.episode].fate != :rewritten)
  pieces = others.chunks_by(word => @ledger.gone_at(word.letters[0]))
  is_continued or pieces.any(piece => @is_retyped_in_place(piece))
}

// A deleted word's episode goes on only in the first run of typing in its place. This finds the
// words that came back after that run was broken off, say by a slip.
fn Hindsight.is_retyped_in_place(self, piece: [Word]) -> Bool {
  gone_at = @gone_by(piece)
  text = @ledger.final
  start = text.size - @ledger.final_text_from(piece[0].letters[0]).size
  end = @next_stop_or(text, start, serial => serial < gone_at and @is_lasting_letter(serial))
  typed = @words(text, TextSpan { start, end })
  var sought = List<Text?>()
  for index, word in piece {
    cannot_come_back = @swept_at(word) is not none
      or @was_mended(word)
      or (index == 0 and typed.first() is some(first) and @is_retried_by(word, first))
    sought.push(if cannot_come_back { none } else { @attempt_at(word).word() })
  }

  retyping.repeats_a_word(sought, typed.map(word => @episodes[word.episode].latest().word()))
}

// After either of these, the old spelling is only an echo. A try that was broken off doesn't count.
fn Hindsight.was_mended(self, word: Word) -> Bool {
  episode = @episodes[word.episode]
  tries = episode.attempts[word.attempt + 1..].filter(tried => tried.is_finished)
  so_far = Episode { ..episode, attempts: episode.attempts[..=word.attempt] }
  mends.makes_a_slip_or_fight(so_far, tries, @known)
}

fn Hindsight.is_retried_by(self, word: Word, first: Word) -> Bool {
  tries = @episodes[first.episode].attempts[..=first.attempt]
  mends.is_retry_after_wipe(@attempt_at(word), tries, @known)
}
