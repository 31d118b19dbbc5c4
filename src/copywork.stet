// Finds sentences of the student's own, for them to copy out by hand.
import unicode
import ./page
import ./stops

// Each is as it's printed, on one line.
fn sentences_in(text: Str) -> List<Text> {
  chars = text.char_list()
  var sentences = List<Text>(), start = 0
  while start < chars.size {
    end = end_of_sentence(chars, start)
    sentences.push(on_one_line(chars[start..end]))
    start = end
  }

  sentences.filter(sentence => not sentence.is_empty())
}

fn end_of_sentence(text: [Char], start: Size) -> Size {
  for at in start..text.size {
    if not stops.is_stop(text, at) { continue }

    // A quotation mark at the start of a line opens the next sentence.
    if page.is_line_break(text[at]) { return at + 1 }
    rest = text[at + 1..]
    return at + 1 + (rest.find_where(char => not is_closing(char)) else rest.size)
  }

  text.size
}

fn is_closing(char: Char) -> Bool {
  char is '"' | '\'' | '”' | '’' | ')' | ']'
    or (page.is_ending(char) and not page.is_line_break(char))
}

fn on_one_line(passage: [Char]) -> Text { unicode.words(Text.from_chars(passage)).join(" ") }
