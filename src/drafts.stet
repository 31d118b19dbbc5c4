// Reads the text as it stood at one time.
import ./edits { TextSpan }
import ./ledger { Serial }
import ./page
import ./stops

// `written` has every character by its serial.
pub data Draft { written: [Char], text: [Serial] }

pub fn Draft.char_at(self, index: Size) -> Char { @written[@text[index]] }

pub fn Draft.chars_in(self, span: TextSpan) -> List<Char> {
  @text[span.start..span.end].map(serial => @written[serial])
}

pub fn Draft.is_letter(self, index: Size) -> Bool { page.is_word_letter(@char_at(index)) }

// These two return where a run of such characters ends, or begins.
pub fn Draft.skip(self, start: Size, includes: fn(Char) -> Bool) -> Size {
  start
    + (@text[start..].find_where(serial => not includes(@written[serial])) else @text.size - start)
}

pub fn Draft.skip_back(self, end: Size, includes: fn(Char) -> Bool) -> Size {
  (@text[..end].find_last_where(serial => not includes(@written[serial])) else -1) + 1
}

pub fn Draft.is_inner_stop(self, index: Size) -> Bool {
  near = TextSpan { start: max(index - stops.reach, 0), end: min(index + stops.reach, @text.size) }
  stops.is_inner(@chars_in(near), index - near.start)
}

pub fn Draft.is_stop(self, index: Size) -> Bool {
  page.is_ending(@char_at(index)) and not @is_inner_stop(index)
}

// From just past the stop in front of this place, up to the next stop or the text's end.
pub fn Draft.sentence_at(self, place: Size) -> TextSpan {
  var start = place, end = place
  while start > 0 and not @is_stop(start - 1) { start -= 1 }
  while end < @text.size and not @is_stop(end) { end += 1 }
  TextSpan { start, end }
}

// The finished sentences that this span reaches into, or touches. Each runs from its first letter
// through its stop.
pub fn Draft.finished_sentences_at(self, span: TextSpan) -> List<TextSpan> {
  var found = List<TextSpan>(), place = span.start
  while place <= span.end {
    TextSpan { start, end } = @sentence_at(place)
    if end == @text.size { break }
    first = @skip(start, char => not page.is_word_letter(char) and not page.is_ending(char))
    if first < end { found.push(TextSpan { start: first, end: end + 1 }) }
    place = end + 1
  }

  found
}

pub fn Draft.letters_among(self, serials: [Serial]) -> List<Serial> {
  serials.filter(serial => page.is_word_letter(@written[serial]))
}
