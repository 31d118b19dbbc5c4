// Finds the deleted sentences that never showed on the page as one hole, because other words were
// in the way. It goes back over each deletion, knowing what became of the words around it.
import ./episodes { Episode }
import ./hindsight { Hindsight, Word }
import ./ledger { Serial }
import ./page { Span }
import ./strokes { Stroke }

pub data Scrap {
  // The letters of those sentences, each with the time at which its sentence began to go.
  letters: Map<Serial, Serial> = Map(),
  episodes: List<Episode> = [],
}

// Words that made a whole sentence at one time, and whose letters have all been deleted since.
data Sentence { words: List<Word>, stop: Serial }

// A deletion that's about to take this span out of the text.
data Cut { text: [Serial], span: Span, now: Serial }

fn Cut.letters_from(self, word: Word) -> Int {
  max(min(@span.end, word.span.end) - max(@span.start, word.span.start), 0)
}

pub fn find(history: [Stroke], past: Hindsight) -> Scrap {
  var scrap = Scrap {}
  _ = ledger.replay(history, (change, text, now) => {
    if change.removed.is_empty() { return }
    span = Span { start: change.position, end: change.position + change.removed.size }
    cut = Cut { text, span, now }
    for stretch in doomed_stretches(past, cut) {
      for sentence in sentences_in(past, text, stretch) {
        if scrap.is_deleted_from(past, sentence, cut) { scrap.add(past, sentence, now) }
      }
    }
  })

  scrap
}

// The stretches of text at a cut that hold no stop, and no letter that's in the final text.
fn doomed_stretches(past: Hindsight, cut: Cut) -> List<Span> {
  before = cut.text[..cut.span.start].find_last_where(serial => is_boundary(past, serial))
  var stretches = List<Span>(), start = if before is some(index) { index + 1 } else { 0 }
  while start < cut.span.end {
    rest = cut.text[start..]
    end = start + (rest.find_where(serial => is_boundary(past, serial)) else rest.size)
    stretches.push(Span { start, end })
    start = end + 1
  }

  stretches
}

fn is_boundary(past: Hindsight, serial: Serial) -> Bool {
  past.is_stop(serial) or past.is_lasting_letter(serial)
}

// Each way to read a whole sentence in the stretch.
fn sentences_in(past: Hindsight, text: [Serial], stretch: Span) -> List<Sentence> {
  stop = text.get(stretch.end) else return []
  words = past.words(text, stretch)
  if words.is_empty() or past.ledger.gone_at(stop) is none { return [] }
  beginnings(past, text, words, stop).map(start => Sentence { words: words[start..], stop })
}

// The indexes of the words that a sentence could begin with. What's been typed in front of it since
// it ended may be a new opening for it, or the start of another sentence.
fn beginnings(past: Hindsight, text: [Serial], words: [Word], ended: Serial) -> List<Int> {
  var found = List<Int>()
  before = text[..words[0].span.start]
  if not has_since_last_stop(past, before, serial => past.is_letter(serial)) { found.push(0) }
  if not has_since_last_stop(past, before, serial => past.had_place_by(serial, ended)) {
    own = words.find_where(word => past.had_place_by(word.newest, ended))
    if own is some(first) { found.push_unique(first) }
  }

  found
}

fn has_since_last_stop(past: Hindsight, text: [Serial], is_wanted: fn(Serial) -> Bool) -> Bool {
  last = text.last_where(serial => past.is_stop(serial) or is_wanted(serial)) else return false
  not past.is_stop(last)
}

// Whether the sentence's deletion begins, or goes on, with this cut.
fn Scrap.is_deleted_from(self, past: Hindsight, sentence: Sentence, cut: Cut) -> Bool {
  words = sentence.words
  if is_dealt_with(past, words, cut.now) { return false }
  is_piece_of(past, sentence, cut)
    and not @takes_back_new_words(words, cut)
    and not past.is_any_typed_again(words)
}

// The tracker saw these words go, and can't have mixed them up with any that last.
fn is_dealt_with(past: Hindsight, words: [Word], now: Serial) -> Bool {
  if words.any(word => past.episodes[word.episode].fate != :rewritten) { return false }
  for serial in now..past.gone_by(words) {
    if past.is_lasting_letter(serial) { return false }
  }

  true
}

// Going back over just what was typed since a sentence began to go doesn't make that part of it.
fn Scrap.takes_back_new_words(self, words: [Word], cut: Cut) -> Bool {
  times = words.flat_map(word => word.letters.filter_map(letter => @letters.get(letter)))
  since = times.min() else return false
  cut.text[cut.span.start..cut.span.end].all(serial => serial >= since)
    and words.all(word => @letters.has(word.newest) or cut.letters_from(word) > 0)
}

// Mending isn't deleting, so what's added to a sentence after a mend is still part of it.
fn is_piece_of(past: Hindsight, sentence: Sentence, cut: Cut) -> Bool {
  bitten = sentence.words.filter(word => cut.letters_from(word) > 0)
  unmended = bitten.filter(word => not past.mends(word).any(letter => letter >= cut.now))
  is_mend = not bitten.is_empty() and unmended.is_empty()
  not is_mend or past.ledger.gone_at(sentence.stop) == cut.now
}

fn Scrap.add(edit self, past: Hindsight, sentence: Sentence, now: Serial) {
  for word in sentence.words {
    var letters = past.tries(word) + past.mends(word)
    letters.retain(letter => not @letters.has(letter))
    if not word.letters.any(letter => @letters.has(letter)) {
      @episodes.push(Episode { ..past.part_of_episode(word, letters), fate: :rewritten })
    }

    for letter in letters { @letters[letter] = now }
  }
}
