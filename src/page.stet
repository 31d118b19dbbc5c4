// The text as it's being edited. Each letter carries its word's episode with it, so there are no
// positions to keep up to date. Deleted text is only struck out, as on paper, which lets the
// tracker see what a new word took the place of.
import unicode
import ./edits { Kind, TextSpan }
import ./stops

// An index into the tracker's list of episodes.
pub type EpisodeId = Size

pub data Cell {
  char: Char,
  kind: Kind = :typed,
  episode: EpisodeId? = none,
  is_struck: Bool = false,
  follows_pause: Bool = false,
  is_scrap: Bool = false,  // It will go with its sentence, so it isn't read as part of a word.
  is_inner: Bool = false,  // It's a full stop that doesn't end a sentence.
}

// A range of cells, which includes those that are struck out. For the text alone, see TextSpan.
pub data Span { start: Size, end: Size }

pub fn Span.has(self, index: Int) -> Bool { @start <= index < @end }

// A word that can be read on the page, and the indexes of its characters.
pub data Word { spelling: Text, indexes: List<Size> }

pub type Page { pub readonly cells: List<Cell> }

pub fn Page.new() -> Page { Page { cells: [] } }

pub spec fn visible(cells: [Cell]) -> [Cell] { cells.filter(cell => not cell.is_struck) }

pub spec fn Page.text(self) -> [Char] { chars_of(visible(@cells)) }
pub spec fn chars_of(cells: [Cell]) -> [Char] { cells.map(cell => cell.char) }

pub fn is_apostrophe(char: Char) -> Bool { char is '\'' | '’' }

// Digits count, so that a slip onto the number row doesn't split a word.
pub fn is_word_letter(char: Char) -> Bool {
  unicode.is_letter(char) or char.is_digit() or char is '\u{300}'..='\u{36f}'
}

pub fn is_word_char(char: Char) -> Bool { is_word_letter(char) or is_apostrophe(char) }

// The words of a plain text, as a page would read them.
pub fn words_in(text: Str) -> List<Str> {
  runs = unicode.split_where(text, char => not is_word_char(char))
  runs.map(run => unicode.trim_where(run, is_apostrophe)).filter(word => not word.is_empty())
}

pub fn is_line_break(char: Char) -> Bool {
  char is '\n'..='\r' | '\u{85}' | '\u{2028}' | '\u{2029}'
}

pub fn is_ending(char: Char) -> Bool { char is '.' | '!' | '?' | '…' or is_line_break(char) }
pub fn Cell.is_stop(self) -> Bool { is_ending(@char) and not @is_inner }

fn Cell.is_in_word(self) -> Bool { not @is_scrap and is_word_char(@char) }

// Returns the index that's just past `count` visible cells from `start`.
fn skip_visible(cells: [Cell], start: Size, count: Size) -> Size {
  require start <= cells.size
  claim start <= result <= cells.size and visible(cells[start..result]).size == count

  var index = start, passed = 0
  while passed < count {
    if not cells[index].is_struck { passed += 1 }
    index += 1
  }

  index
}

// Returns where the cells are, which may be among some that were struck before, and what they were.
pub fn Page.strike(edit self, position: Size, count: Size) -> (Span, List<Cell>) {
  // Every other letter keeps its episode, however far it shifts.
  spec before = visible(old @cells)
  claim visible(@cells) == before[..position] + before[position + count..]
  claim @text() == (old self).text()[..position] + (old self).text()[position + count..]
  claim result.1 == before[position..position + count]
  claim result.0.start <= result.0.end <= @cells.size
    and every index in result.0.start..result.0.end { @cells[index].is_struck }

  start = skip_visible(@cells, 0, position)
  end = skip_visible(@cells, start, count)
  taken = @cells[start..end].filter(cell => not cell.is_struck)
  struck = @cells[start..end].map(cell => Cell { ..cell, is_struck: true })
  @cells.replace_range(start, end, struck)
  (Span { start, end }, taken)
}

pub fn Page.insert(edit self, position: Size, added: [Cell]) -> Span {
  // Every other letter keeps its episode, however far it shifts.
  spec before = visible(old @cells)
  claim visible(@cells) == before[..position] + visible(added) + before[position..]
  claim @text()
    == (old self).text()[..position] + chars_of(visible(added)) + (old self).text()[position..]

  caret = skip_visible(@cells, 0, position)
  start = if added.any(cell => cell.is_stop()) { place_for_a_stop(@cells, caret) } else { caret }
  @cells.replace_range(start, start, added)
  Span { start, end: start + added.size }
}

// A new stop goes behind the last words that its sentence lost, or they'd look like a sentence.
fn place_for_a_stop(cells: [Cell], caret: Size) -> Size {
  require caret <= cells.size
  claim caret <= result <= cells.size and visible(cells[caret..result]).is_empty()

  passed =
    cells[caret..].find_where(cell => not cell.is_struck or cell.is_stop()) else return cells.size
  if cells[caret + passed].is_stop() { caret + passed } else { caret }
}

// Decides again which full stops end a sentence, around a span that has just been edited.
pub fn Page.judge_stops(edit self, edited: Span, was_deleted: Bool) {
  claim is_same_writing(@cells, old @cells)

  gap = @widen(edited, cell => cell.is_struck or cell.char == ' ')
  span = @widen(gap, cell => cell.is_struck or not cell.char.is_space())
  shown = List
    .filled_by(span.end - span.start, offset => span.start + offset)
    .filter(index => not @cells[index].is_struck)
  text = shown.map(index => @cells[index].char)
  for at, index in shown {
    if text[at] != '.' { continue }
    if was_deleted and @cells[index].is_stop() and @is_worn_down(index) { continue }

    // The words that "3." has lost along with its "50" mustn't look like a sentence.
    is_holding = @cells[index].is_inner
      and @cells[index..].first_where(cell => is_word_letter(cell.char))?.is_struck == true
    @cells[index].is_inner = is_holding or stops.is_inner(text, at)
  }
}

// The word in front of this place has lost more than a stray key, like "items" on its way to "ms".
fn Page.is_worn_down(self, end: Size) -> Bool {
  word = @widen(Span { start: end, end }, cell => cell.is_struck or is_word_letter(cell.char))
  @cells[word.start..end].count(cell => cell.is_struck and is_word_letter(cell.char)) > 1
}

// Each word is made of the span's visible cells, and comes after the one before it.
pub spec fn are_words_in(words: [Word], cells: [Cell], span: Span) -> Bool {
  (every word in words {
    every index in word.indexes {
      span.start <= index < span.end and index < cells.size and not cells[index].is_struck
    }
  })
    and every later in 0..words.size {
      every earlier in 0..later { precedes(words[earlier].indexes, words[later].indexes) }
    }
}

spec fn precedes(earlier: [Size], later: [Size]) -> Bool {
  every one in earlier {
    every other in later { one < other }
  }
}

// Gives these words to these episodes, and the span's other visible cells to none.
pub fn Page.assign(edit self, span: Span, words: [Word], episodes: [EpisodeId]) {
  proved require are_words_in(words, @cells, span)
  spec before = old @cells
  claim is_same_writing(@cells, before)
  claim every number, word in words {
    every index in word.indexes { @cells[index].episode == episodes.get(number) }
  }

  // Nothing else is given an episode, and nothing outside the span or struck out loses one.
  claim every index, cell in before {
    if cell.is_struck or not span.has(index) {
      @cells[index] == cell
    } else {
      @cells[index].episode is none or any word in words { word.indexes.has(index) }
    }
  }

  for edit cell in @cells[span.start..span.end] {
    if not cell.is_struck { cell.episode = none }
  }

  for number, word in words { give(edit @cells, word, episodes[number]) }
}

pub spec fn is_same_writing(cells: [Cell], before: [Cell]) -> Bool {
  cells.size == before.size and every index in 0..cells.size {
    cells[index].char == before[index].char and cells[index].is_struck == before[index].is_struck
  }
}

pub proof fn same_writing_reads_the_same(cells: [Cell], before: [Cell]) {
  require is_same_writing(cells, before)
  claim chars_of(visible(cells)) == chars_of(visible(before))

  if not cells.is_empty() {
    same_writing_reads_the_same(cells[..cells.size - 1], before[..cells.size - 1])
  }
}

fn give(edit cells: [Cell], word: Word, episode: EpisodeId) {
  claim every index, cell in old cells {
    cells[index]
      == if word.indexes.has(index) { Cell { ..cell, episode, follows_pause: false } } else { cell }
  }

  for index in word.indexes {
    cells[index].episode = episode
    cells[index].follows_pause = false  // The episode has counted it.
  }
}

// Rubs out the span's struck cells that are no longer needed.
pub fn Page.erase(edit self, span: Span, is_spent: fn(Int, Cell) -> Bool) {
  claim visible(@cells) == visible(old @cells)

  var kept = List<Cell>()
  for offset, cell in @in_span(span) {
    if not (cell.is_struck and is_spent(span.start + offset, cell)) { kept.push(cell) }
  }

  @cells.replace_range(span.start, span.end, kept)
}

// The episodes of the words that sentences begin with.
pub fn Page.opening_words(self) -> Set<EpisodeId> {
  var found = Set<EpisodeId>(), is_opening = true
  for cell in @cells {
    if cell.is_struck { continue }
    if is_opening and cell.episode is some(id) { found.add(id) }
    is_opening = cell.is_stop() or (is_opening and cell.episode is none)
  }

  found
}

pub spec fn has_lost_letters(cells: [Cell], gap: Span, id: EpisodeId) -> Bool {
  any index in 0..cells.size {
    gap.has(index) and cells[index].is_struck and cells[index].episode == id
  }
}

pub fn Page.struck_episodes(self, span: Span) -> Set<EpisodeId> {
  claim every id: EpisodeId {
    if result.has(id) { has_lost_letters(@cells, span, id) }
  }

  Set.of(@in_span(span).filter(cell => cell.is_struck).filter_map(cell => cell.episode))
}

pub fn Page.whole(self) -> Span { Span { start: 0, end: @cells.size } }

pub fn Page.in_span(self, span: Span) -> [Cell] { @cells[span.start..span.end] }

pub fn Page.widen(self, span: Span, includes: fn(Cell) -> Bool) -> Span {
  var start = span.start, end = span.end
  while start > 0 and includes(@cells[start - 1]) { start -= 1 }
  while end < @cells.size and includes(@cells[end]) { end += 1 }
  Span { start, end }
}

// The cells of this part of the text, with what's struck out among them and just in front.
pub fn Page.locate(self, part: TextSpan) -> Span {
  start = skip_visible(@cells, 0, part.start)
  Span { start, end: skip_visible(@cells, start, part.end - part.start) }
}

// From now on a sentence's words aren't read, and nor are those that it has lost.
pub fn Page.scrap(edit self, sentence: Span) {
  claim is_same_writing(@cells, old @cells)

  // What's struck out in front of it is its own as far back as a stop.
  shown = sentence.start + (@in_span(sentence).find_where(cell => not cell.is_struck) else 0)
  front = @widen(
    Span { start: shown, end: shown },
    cell => not cell.is_stop() and (cell.is_struck or cell.episode is none),
  )
  for edit cell in @cells[front.start..sentence.end] {
    if cell.episode is none { continue }
    cell.episode = none
    cell.is_scrap = true
  }
}

// The letters on both sides of a position in the text, with what's struck out among them.
pub fn Page.run_at(self, position: Size) -> Span {
  caret = skip_visible(@cells, 0, position)
  @widen(Span { start: caret, end: caret }, cell => cell.is_struck or cell.is_in_word())
}

// Widens a span until it cuts no word in two. It doesn't take in a separate word that it merely
// runs into: someone who adds "big " in front of "dog" isn't attempting "bigdog" on the way.
pub fn Page.widen_to_words(self, span: Span) -> Span {
  var start = span.start, end = span.end
  while start > 0 and (@cells[start - 1].is_struck or @cells[start - 1].is_in_word()) { start -= 1 }

  var touched = Set.of(@cells[start..end].filter_map(cell => cell.episode))
  for cell in @cells[span.end..] {
    if not (cell.is_struck or (cell.episode is some(id) and touched.has(id))) { break }
    if cell.episode is some(id) { touched.add(id) }
    end += 1
  }

  Span { start, end }
}

spec fn is_to_be_read(cell: Cell) -> Bool {
  is_word_letter(cell.char) and not cell.is_struck and not cell.is_scrap
}

// An apostrophe is part of a word only between letters.
pub fn Page.words(self, span: Span) -> List<Word> {
  claim are_words_in(result, @cells, span)

  // No letter is left out, and so none is left without an episode.
  claim every index, cell in @cells {
    if span.has(index) and is_to_be_read(cell) {
      any word in result { word.indexes.has(index) }
    }
  }

  var shown = List<Size>()
  for index in span.start..span.end {
    if not @cells[index].is_struck { shown.push(index) }
  }

  var words = List<Word>()
  prove every later in 0..shown.size {
    every earlier in 0..later { shown[earlier] < shown[later] }
  }

  prove every index in shown {
    span.start <= index < span.end and index < @cells.size and not @cells[index].is_struck
  }

  runs = shown.split_where(index => not @cells[index].is_in_word())
  prove every later in 0..runs.size {
    every earlier in 0..later { precedes(runs[earlier], runs[later]) }
  }

  prove every index, cell in @cells {
    if span.has(index) and not cell.is_struck { shown.has(index) }
  }

  prove every index in shown {
    if is_to_be_read(@cells[index]) {
      any run in runs { run.has(index) }
    }
  }

  for number, run in runs {
    invariant every earlier in runs[..number] {
      every index in earlier {
        if is_to_be_read(@cells[index]) {
          any word in words { word.indexes.has(index) }
        }
      }
    }

    invariant are_words_in(words, @cells, span)
    invariant every word in words {
      every later in number..runs.size { precedes(word.indexes, runs[later]) }
    }

    first = run.find_where(index => is_word_letter(@cells[index].char)) else continue
    last = run.find_last_where(index => is_word_letter(@cells[index].char)) else continue
    indexes = run[first..=last]
    words.push(Word {
      spelling: Text.from_chars(indexes.map(index => @cells[index].char)),
      indexes,
    })
  }

  words
}
