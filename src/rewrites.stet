// Finds the deleted sentences that never showed on the page as one hole, because other words were
// in the way. It goes back over each deletion, knowing what became of the words around it.
import ./edits { TextSpan }
import ./episodes { Episode }
import ./hindsight { Hindsight, Word }
import ./ledger { Serial }
import ./page
import ./sentences
import ./strokes { Stroke }
import ./sweeps { most_letters_in_a_slip }

pub data Scrap {
  // The letters of those sentences, each with the time at which its sentence began to go.
  letters: Map<Serial, Serial> = Map(),
  episodes: List<Episode> = [],
}

type Ending =
  | stop(Serial)
  | older_sentence(began: Serial)  // It has none, and was typed in front of this one.
  | unfinished

// Words that made a whole sentence in this text, and whose letters have all been deleted since.
data Sentence { text: [Serial], words: List<Word>, ending: Ending }

// A deletion that's about to take this span out of the text.
data Cut { text: [Serial], span: TextSpan, now: Serial }

fn Cut.letters_from(self, word: Word) -> Int {
  max(min(@span.end, word.span.end) - max(@span.start, word.span.start), 0)
}

spec fn Scrap.spares_what_lasts(self, past: Hindsight) -> Bool {
  (every letter, _ in @letters { not past.lasts(letter) })
    and every episode in @episodes { episode.fate == :rewritten }
}

// None of its words' letters lasts, and its stop has gone too, or else it had three words.
spec fn Sentence.has_gone(self, past: Hindsight) -> Bool {
  (every word in @words {
    every letter in word.letters { not past.lasts(letter) }
  }) and if @ending is :stop(serial) { is_lost_stop(past, @text, serial) } else { @words.size >= 3 }
}

spec fn is_lost_stop(past: Hindsight, text: [Serial], serial: Serial) -> Bool {
  past.ledger.has_gone(serial)
    and any index in 0..text.size { text[index] == serial and past.ends_a_sentence(text, index) }
}

spec fn is_doomed(past: Hindsight, text: [Serial], span: TextSpan) -> Bool {
  span.start <= span.end <= text.size and every index in span.start..span.end {
    not past.ends_a_sentence(text, index) and not past.lasts(text[index])
  }
}

// The span is a sentence up to its stop, the cut takes some of that, and none of it will last.
spec fn is_doomed_sentence(past: Hindsight, cut: Cut, span: TextSpan) -> Bool {
  is_doomed(past, cut.text, span)
    and is_finished(past, cut.text, span)
    and span.start < cut.span.end
    and cut.span.start <= span.end
}

spec fn is_finished(past: Hindsight, text: [Serial], span: TextSpan) -> Bool {
  span.start <= span.end < text.size
    and (span.start == 0 or past.ends_a_sentence(text, span.start - 1))
    and past.ends_a_sentence(text, span.end)
    and past.ledger.has_gone(text[span.end])
}

// The sentence has this span's stop, and a word for each of its letters.
spec fn Sentence.is_all_of(self, past: Hindsight, text: [Serial], span: TextSpan) -> Bool {
  @ending is :stop(serial)
    and text.get(span.end) == serial
    and past.are_all_words_of(@words, text, span)
}

pub fn find(history: [Stroke], past: Hindsight) -> Scrap {
  // No letter of the final text is scrapped, and nor is a sentence with one in its own words.
  claim result.spares_what_lasts(past)
  claim before Scrap.add(_, _, sentence, _) { sentence.has_gone(past) }

  var scrap = Scrap {}
  _ = ledger.replay(history, (_, stroke, text, now) => {
    if stroke.change.removed.is_empty() { return }
    scrap.add_deleted(past, Cut { text, span: stroke.change.cut(), now })
  })

  scrap
}

fn Scrap.add_deleted(edit self, past: Hindsight, cut: Cut) {
  claim if (old self).spares_what_lasts(past) { @spares_what_lasts(past) }

  // Each sentence that's found is weighed, and each that counts as deleted is scrapped.
  claim any sentences_at(_, _) returned found { Scrap.is_deleted_from.calls.size == found.size }
  claim after Scrap.is_deleted_from(_, _, sentence, _) returned true {
    any Scrap.add(_, _, added, _) returned _ { identical(added, sentence) }
  }

  for sentence in sentences_at(past, cut) {
    if @is_deleted_from(past, sentence, cut) { @add(past, sentence, cut.now) }
  }
}

fn sentences_at(past: Hindsight, cut: Cut) -> List<Sentence> {
  claim every sentence in result { sentence.has_gone(past) }

  // A finished sentence that won't last is found at each of its cuts, wherever it stands.
  claim every span: TextSpan {
    if is_doomed_sentence(past, cut, span) and past.has_a_letter(cut.text, span) {
      any sentence in result { sentence.is_all_of(past, cut.text, span) }
    }
  }

  var found = List<Sentence>()
  stretches = doomed_stretches(past, cut)
  for done, stretch in stretches {
    invariant every span in stretches[..done] {
      if is_finished(past, cut.text, span) and past.has_a_letter(cut.text, span) {
        any sentence in found { sentence.is_all_of(past, cut.text, span) }
      }
    }

    found.append(sentences_in(past, cut.text, stretch))
  }

  found
}

// The stretches of text at a cut that hold no stop, and no letter that's in the final text.
fn doomed_stretches(past: Hindsight, cut: Cut) -> List<TextSpan> {
  claim every span in result { is_doomed(past, cut.text, span) }
  claim every span: TextSpan {
    if is_doomed_sentence(past, cut, span) { result.has(span) }
  }

  before = past.last_stop_or(cut.text, cut.span.start, serial => past.is_lasting_letter(serial))
  var stretches = List<TextSpan>(), start = if before is some(index) { index + 1 } else { 0 }
  while start < cut.span.end {
    invariant every span: TextSpan {
      if is_doomed_sentence(past, cut, span) { stretches.has(span) or start <= span.start }
    }

    end = past.next_stop_or(cut.text, start, serial => past.is_lasting_letter(serial))
    stretches.push(TextSpan { start, end })
    start = end + 1
  }

  stretches
}

// Each way to read a whole sentence in the stretch.
fn sentences_in(past: Hindsight, text: [Serial], stretch: TextSpan) -> List<Sentence> {
  proved require is_doomed(past, text, stretch)
  claim every sentence in result { sentence.has_gone(past) }
  claim if is_finished(past, text, stretch) and past.has_a_letter(text, stretch) {
    any sentence in result { sentence.is_all_of(past, text, stretch) }
  }

  words = past.words(text, stretch)
  var found = List<Sentence>()
  ends = endings(past, text, stretch, words)
  for done, (count, ending) in ends {
    invariant if is_finished(past, text, stretch) and done == ends.size and not words.is_empty() {
      any sentence in found { sentence.is_all_of(past, text, stretch) }
    }

    ended = if ending is :stop(serial) { serial } else { words[count - 1].newest }
    starts = beginnings(past, text, words[..count], ended)
    spec is_whole = is_finished(past, text, stretch) and done + 1 == ends.size
    prove if is_whole { past.opens_a_sentence(text, words[0].span.start) }
    prove if is_whole { starts.has(0) and identical(words[0..count], words) }
    for tried, start in starts {
      invariant every sentence in found { sentence.has_gone(past) }
      invariant if is_whole and starts[..tried].has(0) {
        any sentence in found { sentence.is_all_of(past, text, stretch) }
      }

      if ending is :stop(_)
          or past.count_apart(text, words[start..count])
            >= sentences.words_in_an_unfinished_sentence {
        sentence = Sentence { text, words: words[start..count], ending }
        prove sentence.has_gone(past)
        prove if is_whole and start == 0 { sentence.is_all_of(past, text, stretch) }
        found.push(sentence)
      }
    }
  }

  found
}

// The indexes of the words that a sentence could begin with. What's been typed in front of it since
// it ended may be a new opening for it, or the start of another sentence.
fn beginnings(past: Hindsight, text: [Serial], words: [Word], ended: Serial) -> List<Int> {
  claim if words.first() is some(first) and past.opens_a_sentence(text, first.span.start) {
    result.has(0)
  }

  // These words aren't a whole sentence if one that's as old as their ending stands in front.
  claim if words.first() is some(first) and not result.is_empty() {
    every index, serial in text[..first.span.start] {
      if past.had_place_by(serial, ended) {
        any stop in index..first.span.start { past.ends_a_sentence(text, stop) }
      }
    }
  }

  var found = List<Int>()
  start = words[0].span.start
  if not has_since_last_stop(past, text, start, serial => past.is_letter(serial)) { found.push(0) }
  if not has_since_last_stop(past, text, start, serial => past.had_place_by(serial, ended)) {
    own = words.find_where(word => past.had_place_by(word.newest, ended))
    if own is some(first) { found.push_unique(first) }
  }

  found
}

fn has_since_last_stop(
  past: Hindsight,
  text: [Serial],
  end: Size,
  is_wanted: fn(Serial) -> Bool,
) -> Bool {
  last = past.last_stop_or(text, end, is_wanted) else return false
  not past.is_stop(text, last)
}

// Each place where a sentence could end, as the number of the stretch's words up to there.
fn endings(
  past: Hindsight,
  text: [Serial],
  stretch: TextSpan,
  words: [Word],
) -> List<(Size, Ending)> {
  claim every end in result {
    if end.1 is :stop(serial) { is_lost_stop(past, text, serial) }
  }

  claim if is_finished(past, text, stretch) and not words.is_empty() {
    result.last() is some((count, :stop(serial)))
      and count == words.size
      and serial == text[stretch.end]
  }

  var found = List<(Size, Ending)>()
  for count in 1..=words.size {
    next = words.get(count)?.span.start else stretch.end
    if ending_of(past, words[..count], text, next) is some(ending) { found.push((count, ending)) }
  }

  found
}

fn ending_of(past: Hindsight, words: [Word], text: [Serial], following: Size) -> Ending? {
  next = text.get(following) else return :unfinished
  if past.is_stop(text, following) and past.ledger.gone_at(next) is not none { return :stop(next) }

  // Typing in front of a line break is like typing at the essay's end.
  is_line_break = page.is_line_break(past.ledger.chars[next])
  began = if is_line_break { next } else { try past.place_began(next) }
  if words.any(word => past.was_tried_before(word, began)) { return none }
  if is_line_break { :unfinished } else { :older_sentence(began) }
}

// It reaches into the sentence, and takes something that's no newer than the sentence's stop.
spec fn Cut.takes_own_part_of(self, sentence: Sentence) -> Bool {
  sentence.ending is :stop(stop)
    and sentence.words.first() is some(first)
    and first.span.start < @span.end
    and any index in 0..@text.size { @span.has(index) and @text[index] <= stop }
}

// Whether the sentence's deletion begins, or goes on, with this cut.
fn Scrap.is_deleted_from(self, past: Hindsight, sentence: Sentence, cut: Cut) -> Bool {
  // A word that's typed again keeps its sentence, unless that was new and went all at once.
  claim if result and sentence.ending is not :older_sentence(_) {
    not past.is_any_typed_again(sentence.words)
  }

  // Otherwise it's enough for the cut to take a finished sentence's stop, or one of its own words.
  claim if cut.takes_own_part_of(sentence)
      and not is_dealt_with(past, sentence.words, cut.now)
      and not past.is_any_typed_again(sentence.words) {
    result == is_piece_of(past, sentence, cut)
  }

  words = sentence.words
  if cut.span.end <= words[0].span.start { return false }  // Only what's in front of it is going.
  if is_dealt_with(past, words, cut.now) { return false }
  if is_wiped_out(past, sentence, cut.now) { return true }
  is_piece_of(past, sentence, cut)
    and not @takes_back_new_words(past, sentence, cut)
    and not past.is_any_typed_again(words)
}

// The tracker saw these words go, and can't have mixed them up with any that were typed meanwhile,
// or with a new word that's like one that was swept away.
fn is_dealt_with(past: Hindsight, words: [Word], now: Serial) -> Bool {
  claim if result {
    every word in words { past.episodes.get(word.episode)?.fate == :rewritten }
  }

  if words.any(word => past.episodes[word.episode].fate != :rewritten) { return false }
  if words.any(word => past.has_like_successor(word)) { return false }
  for serial in now..past.gone_by(words) {
    if past.is_letter(serial) { return false }
  }

  true
}

// Going back over just what was typed since a sentence began to go doesn't make that part of it.
// But new words that had an ending of their own, and lost it, were another deleted sentence.
fn Scrap.takes_back_new_words(self, past: Hindsight, sentence: Sentence, cut: Cut) -> Bool {
  words = sentence.words
  times = words.flat_map(word => word.letters.filter_map(letter => @letters.get(letter)))
  since = times.min() else return false
  if sentence.ending is :stop(serial) and serial >= since { return false }

  // A moved sentence didn't begin to go when its original did.
  if sentence.ending is :stop(serial) and past.moved_into.has(serial) { return false }

  taken = cut.text[cut.span.start..cut.span.end]
  if taken.any(serial => serial < since) { return false }
  taken.size <= most_letters_in_a_slip
    or words.all(word => @letters.has(word.newest) or cut.letters_from(word) > 0)
}

// A new sentence that goes with no typing in between is deleted there and then, as it is at the
// essay's end. Whatever is typed next starts afresh, even if it's the same words.
fn is_wiped_out(past: Hindsight, sentence: Sentence, now: Serial) -> Bool {
  sentence.ending is :older_sentence(_)
    and sentence.words.all(word => word.letters.all(letter => past.ledger.gone_at(letter) == now))
}

// Mending isn't deleting, so what's added to a sentence after a mend is still part of it.
fn is_piece_of(past: Hindsight, sentence: Sentence, cut: Cut) -> Bool {
  claim if sentence.ending is :stop(serial) and past.ledger.gone_at(serial) == cut.now { result }
  claim every word in sentence.words {
    if sentence.ending is :stop(_)
        and cut.letters_from(word) >= 3
        and past.mending_letters(word).is_empty() {
      result
    }
  }

  bitten = sentence.words.filter(word => cut.letters_from(word) > 0)
  unmended = bitten.filter(
    word => not cut.takes_stray_keys_from(past, word)
      and not is_mended(past, sentence, word, cut.now)
      and not is_front_of_a_mended_word(past, sentence, word, cut.now)
  )
  taken = unmended.count(word => cut.takes(past, word))
  is_mend = not bitten.is_empty() and unmended.is_empty()
  match sentence.ending {
    :stop(serial) => not is_mend or past.ledger.gone_at(serial) == cut.now
    :older_sentence(_) => taken >= 1
    :unfinished => taken >= 2  // Swapping one word for another is part of writing the sentence.
  }
}

fn Cut.takes(self, past: Hindsight, word: Word) -> Bool {
  count = @letters_from(word)
  count > most_letters_in_a_slip
    or (count == word.letters.size and past.attempt_at(word).is_finished)
}

fn Cut.takes_stray_keys_from(self, past: Hindsight, word: Word) -> Bool {
  is_being_typed = word.newest + 1 == @now
  is_being_typed and not @takes(past, word)
}

// A short word that was swept away and typed again is taken for a mend only if it didn't outlast
// the rest of the sentence.
fn is_mended(past: Hindsight, sentence: Sentence, word: Word, now: Serial) -> Bool {
  mend = past.mending_letters(word).filter(letter => letter >= now).min() else return false
  successors = past.successors(word)
  if not successors.has(mend) { return true }
  end = past.gone_by(sentence.words)
  successors.all(
    letter => letter >= end or (past.ledger.gone_at(letter) is some(time) and time <= end)
  )
}

// The "k" that was added to "nuckle" was written for an episode of its own.
fn is_front_of_a_mended_word(past: Hindsight, sentence: Sentence, word: Word, now: Serial) -> Bool {
  word.span.end - word.span.start <= most_letters_in_a_slip
    and sentence.words.any(
      rest => rest.span.start == word.span.end and is_mended(past, sentence, rest, now)
    )
}

fn Scrap.add(edit self, past: Hindsight, sentence: Sentence, now: Serial) {
  claim if (old self).spares_what_lasts(past) { @spares_what_lasts(past) }
  claim every letter, _ in old @letters { @letters.has(letter) }

  // Every try at a finished sentence's words goes with it, up to when a short one was swept away.
  claim if sentence.ending is :stop(_) {
    every word in sentence.words {
      @has_tries(
        past,
        word,
        min(past.ledger.chars.size, past.swept_at(word) else past.ledger.chars.size),
      )
    }
  }

  // A new sentence doesn't take along the words that the older one used to begin with.
  from = if sentence.ending is :older_sentence(began) { began } else { 0 }
  until = if is_wiped_out(past, sentence, now) { now } else { past.ledger.chars.size }
  for done, word in sentence.words {
    invariant if sentence.ending is :stop(_) {
      every earlier in sentence.words[..done] {
        @has_tries(past, earlier, min(until, past.swept_at(earlier) else until))
      }
    }

    @add_word(past, word, from, min(until, past.swept_at(word) else until), now)
  }
}

spec fn Scrap.has_tries(self, past: Hindsight, word: Word, until: Int) -> Bool {
  every letter: Serial {
    if letter < until and past.is_written_for(word, letter) and not past.lasts(letter) {
      @letters.has(letter)
    }
  }
}

fn Scrap.add_word(
  edit self,
  past: Hindsight,
  word: Word,
  from: Serial,
  until: Serial,
  now: Serial,
) {
  claim if (old self).spares_what_lasts(past) { @spares_what_lasts(past) }
  claim every letter, _ in old @letters { @letters.has(letter) }
  claim if from == 0 { @has_tries(past, word, until) }

  var letters = past.tries(word) + past.mending_letters(word)
  letters.retain(letter => from <= letter < until and not @letters.has(letter))
  if not word.letters.any(letter => @letters.has(letter)) {
    @episodes.push(Episode { ..past.part_of_episode(word, letters), fate: :rewritten })
  }

  for letter in letters { @letters[letter] = now }
}
