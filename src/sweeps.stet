// Finds the short words that were swept away: deleted along with another whole word, with no typing
// between. Such a word has gone even if it's typed again, since that happens too often by chance.
import ./edits { TextSpan }
import ./episodes { Attempt }
import ./ledger { Ledger, Serial }
import ./lexicon { Lexicon }
import ./page
import ./strokes { Stroke }

pub const longest_short_word = 3

// Taking this few letters back, while a sentence is still being written, isn't deleting a word.
pub const most_letters_in_a_slip = 2

// A word whose letters all went at one time, or a slip's few keys that did.
data Loss { letters: List<Serial>, is_short: Bool, is_word: Bool }

data Passage { text: Text, serials: List<Serial> }

// Returns those words' letters. `written_for` gives the attempt that a letter was written for.
pub fn find(
  history: [Stroke],
  book: Ledger,
  known: Lexicon,
  written_for: fn(Serial) -> Attempt,
) -> Set<Serial> {
  var losses = List<Loss>(), seen = Set<Serial>(), spared = Set<Serial>()
  var passages = List<Passage>()
  _ = ledger.replay(history, (_, stroke, text, now) => {
    change = stroke.change
    if change.kind == :pasted { spared.extend(brought_back(passages, change.inserted)) }
    if change.removed.is_empty() { return }
    TextSpan { start, end } = change.cut()
    passages.push(Passage { text: Text.from_chars(change.removed), serials: text[start..end] })
    if change.kind == :suggested { spared.extend(text[start..end]) }  // It's mended, not deleted.
    for word in words_around(book, text, start, end) {
      gone = word.filter(letter => book.gone_at(letter) == now and not seen.has(letter))
      seen.extend(gone)
      newest = gone.max() else continue
      if loss_of(book, word, gone, written_for(newest), known) is some(loss) { losses.push(loss) }
    }
  })

  losses.retain(loss => not loss.letters.any(letter => spared.has(letter)))
  var swept = Set<Serial>()
  for together in losses.chunks_by(loss => book.gone_at(loss.letters[0])) {
    words = together.count(loss => loss.is_word)
    for loss in together {
      others = if loss.is_word { words - 1 } else { words }
      if loss.is_short and others > 0 { swept.extend(loss.letters) }
    }
  }

  swept
}

// The ledger follows a whole passage that's pasted back, but Undo may bring back only part of one.
fn brought_back(deleted: [Passage], pasted: [Char]) -> List<Serial> {
  text = Text.from_chars(pasted)
  part = text.trim()
  for passage in reverse deleted {
    (before, some(_)) = passage.text.cut_text(part) else continue
    return passage.serials[before.char_count()..][..part.char_count()]
  }

  []
}

// The letters of each word that's in this part of the text, or touches it.
fn words_around(book: Ledger, text: [Serial], start: Int, end: Int) -> List<List<Serial>> {
  from = (text[..start].find_last_where(serial => is_between_words(book, serial)) else -1) + 1
  to = end + (text[end..].find_where(serial => is_between_words(book, serial)) else text.size - end)
  runs = text[from..to].split_where(serial => is_between_words(book, serial))
  runs.map(run => run.filter(serial => page.is_word_letter(book.chars[serial])))
}

fn is_between_words(book: Ledger, serial: Serial) -> Bool {
  not page.is_word_char(book.chars[serial])
}

// Returns none if the letters that have gone are only part of a word.
fn loss_of(
  book: Ledger,
  word: [Serial],
  gone: [Serial],
  attempt: Attempt,
  known: Lexicon,
) -> Loss? {
  spelling = episodes.normalize(Text.from_chars(book.chars_of(gone)))
  written = attempt.word().replace("'", "")
  size = spelling.char_count()
  is_short = size <= longest_short_word

  // A word is still whole if another has run into it, or if it was mended by deleting alone.
  missing = written.char_count() - size
  is_mended = missing <= (if is_short { 0 } else { 1 }) or known.is_word(spelling)
  if spelling != written and not (gone.size == word.size and is_mended) { return none }
  Loss {
    letters: gone,
    is_short,
    is_word: size > most_letters_in_a_slip or attempt.is_finished or known.is_word(spelling),
  }
}
