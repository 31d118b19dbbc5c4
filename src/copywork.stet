// Finds sentences of the student's own, for them to copy out by hand.
import unicode
import ./episodes { normalize }
import ./leftovers { Leftovers }
import ./page
import ./progress
import ./stops

const fewest_words = 3
const most_words = 20

// For each normalized word, the sentence to copy out.
pub type Copywork = Map<Text, Text>

pub fn choose(final_texts: [Text], doubted: Set<Text>, left: Leftovers) -> Copywork {
  sentences = final_texts.flat_map(text => sentences_in(text))
  usable = sentences.filter(sentence => will_do(sentence, doubted, left))
  var chosen = Map<Text, Text>()
  for sentence in usable.sorted_by(sentence => (page.words_in(sentence).size, sentence[..])) {
    for word in page.words_in(sentence).map(word => normalize(word)) {
      if not chosen.has(word) { chosen[word] = sentence }
    }
  }

  chosen
}

// Copying a sentence out teaches every spelling in it, so none may be in doubt or a leftover.
fn will_do(sentence: Str, doubted: Set<Text>, left: Leftovers) -> Bool {
  words = page.words_in(sentence)
  fewest_words <= words.size <= most_words
    and words.all(word => progress.is_trusted(word, doubted, left))
}

// Each is as it's printed, on one line.
fn sentences_in(text: Str) -> List<Text> {
  chars = text.char_list()
  var sentences = List<Text>(), start = 0
  while start < chars.size {
    end = end_of_sentence(chars, start)
    sentences.push(on_one_line(chars[start..end]))
    start = end
  }

  sentences.filter(sentence => not sentence.is_empty())
}

fn end_of_sentence(text: [Char], start: Size) -> Size {
  for at in start..text.size {
    if not stops.is_stop(text, at) { continue }

    // A quotation mark at the start of a line opens the next sentence.
    if page.is_line_break(text[at]) { return at + 1 }
    rest = text[at + 1..]
    return at + 1 + (rest.find_where(char => not is_closing(char)) else rest.size)
  }

  text.size
}

fn is_closing(char: Char) -> Bool {
  char is '"' | '\'' | '”' | '’' | ')' | ']'
    or (page.is_ending(char) and not page.is_line_break(char))
}

fn on_one_line(passage: [Char]) -> Text { unicode.words(Text.from_chars(passage)).join(" ") }
