// Tells the full stops that end a sentence from those inside a number or an abbreviation.
import ./page

const abbreviations: List<Text> = ["mr.", "mrs.", "ms.", "dr.", "e.g.", "i.e."]

// It depends on no character that's further from the stop than this.
pub const reach = 4

// Whether a sentence ends with this character.
pub fn is_stop(text: [Char], at: Size) -> Bool {
  page.is_ending(text[at]) and not is_inner(text, at)
}

// Whether this is a full stop that doesn't end its sentence.
pub fn is_inner(text: [Char], at: Size) -> Bool {
  claim if result { text.get(at) == '.' }

  if text.get(at) != '.' { return false }
  if text.get(at - 1)?.is_digit() == true and text.get(at + 1)?.is_digit() == true { return true }
  for start in max(at + 1 - reach, 0)..at {
    if text.get(start - 1) is some(before) and page.is_word_letter(before) { continue }
    rest = Text.from_chars(text[start..].first_items(reach)).lower_ascii()
    if abbreviations.any(short => rest.starts_with(short) and at < start + short.size) {
      return true
    }
  }

  false
}
