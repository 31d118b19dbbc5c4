// Finds sentences of the student's own, for them to copy out by hand.
import unicode
import ./episodes { Attempt, normalize }
import ./leftovers { Leftovers }
import ./lexicon { Lexicon }
import ./mistakes
import ./page
import ./progress
import ./stops
import ./verdicts { Finding }

const fewest_words = 3
const most_words = 20

// For each normalized word, the sentence to copy out.
pub type Copywork = Map<Text, Text>

// It has 3 to 20 words, and none of them is ruled out or a leftover.
spec fn is_fit_to_copy(words: [Str], ruled_out: Set<Text>, left: Leftovers) -> Bool {
  3 <= words.size <= 20
    and every word in words { not ruled_out.has(normalize(word)) and not left.has(word) }
}

spec fn has_word(sentence: Text, word: Text) -> Bool {
  any spelling in page.words_in(sentence) { normalize(spelling) == word }
}

// It has fewer words, or as many and isn't later by code points.
spec fn is_as_good(one: Text, other: Text) -> Bool {
  (count, other_count) = (page.words_in(one).size, page.words_in(other).size)
  count < other_count or (count == other_count and one <= other)
}

// Each of its words has been given a sentence that's at least as good.
spec fn is_matched(rival: Text, chosen: Copywork) -> Bool {
  every spelling in page.words_in(rival) {
    chosen.get(normalize(spelling)) is some(best) and is_as_good(best, rival)
  }
}

// The unknown spellings that the student put right or set aside, normalized.
pub fn misspellings(findings: [Finding], known: Lexicon) -> Set<Text> {
  // Every try at a word that was set aside is among them, and so is every mistake that was mended.
  claim every finding in findings {
    every index, tried in finding.attempts {
      if finding.verdict != :rewritten
          and not known.is_word(tried.word())
          and (finding.verdict is :given_up(_)
            or is_corrected_later(finding, index, tried.word(), known)) {
        result.has(tried.word())
      }
    }
  }

  // Neither a known word nor a deleted sentence rules anything out.
  claim every word in result {
    not known.is_word(word) and any finding in findings {
      finding.verdict != :rewritten
        and any tried in finding.attempts { word == tried.word() or word == tried.as_written() }
    }
  }

  counted = findings.filter(finding => finding.verdict != :rewritten)
  Set.of(counted.flat_map(finding => misspellings_in(finding, known)))
}

fn misspellings_in(finding: Finding, known: Lexicon) -> List<Text> {
  claim every index, tried in finding.attempts {
    if is_wrong(finding, index, tried.word(), known) { result.has(tried.word()) }
  }

  claim every word in result {
    not known.is_word(word)
      and any tried in finding.attempts { word == tried.word() or word == tried.as_written() }
  }

  var found = List<Text>()
  for index, tried in finding.attempts {
    // The two differ if it had a misplaced space.
    (own, written) = (tried.word(), tried.as_written())
    if is_wrong(finding, index, own, known) { found.push(own) }
    if written != own and is_wrong(finding, index, written, known) { found.push(written) }
  }

  found
}

fn is_wrong(finding: Finding, index: Size, word: Text, known: Lexicon) -> Bool {
  not known.is_word(word)
    and (finding.verdict is :given_up(_) or is_corrected_later(finding, index, word, known))
}

// Unlike the questions in mends.stet, this one is asked of tries that are known to be at one word,
// so any kind of mistake counts. It may have been pasted, and its word may have been changed or
// dropped since. The spelling that a word ends on is only wrong if it had been a known one.
fn is_corrected_later(finding: Finding, index: Size, word: Text, known: Lexicon) -> Bool {
  Attempt { kind, is_finished, is_flagged, .. } = finding.attempts[index]
  tried = Attempt { spelling: word, is_finished, is_flagged }
  is_last = word == finding.last().word()
  kind != :suggested and finding.attempts[index + 1..].any(later => {
    (not is_last or known.is_word(later.word()))
      and not verdicts.has_digit(later.word())
      and mistakes.classify(tried, later.word(), known) is not none
  })
}

// `ruled_out` has normalized spellings.
pub fn choose(final_texts: [Text], ruled_out: Set<Text>, left: Leftovers) -> Copywork {
  // A word's sentence is from a final text, has that word, and is fit to copy.
  claim every word, sentence in result {
    (any text in final_texts { sentences_in(text).has(sentence) })
      and has_word(sentence, word)
      and is_fit_to_copy(page.words_in(sentence), ruled_out, left)
  }

  // No better sentence is passed over, and no word goes without if one will do.
  claim every text in final_texts {
    every rival in sentences_in(text) {
      if is_fit_to_copy(page.words_in(rival), ruled_out, left) { is_matched(rival, result) }
    }
  }

  sentences = final_texts.flat_map(text => sentences_in(text))
  best_by_word(sentences.filter(sentence => will_do(sentence, ruled_out, left)))
}

fn best_by_word(sentences: [Text]) -> Copywork {
  claim every word, sentence in result { sentences.has(sentence) and has_word(sentence, word) }
  claim every rival in sentences { is_matched(rival, result) }

  // Each sentence is counted just once, since a long one may be compared with many others.
  ranked = sentences.map(sentence => (page.words_in(sentence).size, sentence)).sorted()

  prove every later in 0..ranked.size {
    every earlier in 0..=later { is_as_good(ranked[earlier].1, ranked[later].1) }
  }

  var chosen = Map<Text, Text>()
  for done, (_, sentence) in ranked {
    invariant every word, best in chosen { sentences.has(best) and has_word(best, word) }
    invariant every _, best in chosen {
      every later in done..ranked.size { is_as_good(best, ranked[later].1) }
    }

    invariant every entry in ranked[..done] { is_matched(entry.1, chosen) }

    offer(edit chosen, sentence)
  }

  chosen
}

// Gives the sentence to each of its words that has none yet.
fn offer(edit chosen: Copywork, sentence: Text) {
  spec before = old chosen
  claim every word, best in chosen {
    before.get(word) == best or (best == sentence and has_word(best, word))
  }

  claim every word, was in before { chosen.get(word) == was }
  claim every spelling in page.words_in(sentence) { chosen.has(normalize(spelling)) }

  for spelling in page.words_in(sentence) {
    word = normalize(spelling)
    if not chosen.has(word) { chosen[word] = sentence }
  }
}

// Copying a sentence out teaches every spelling in it, so none may be ruled out or a leftover.
fn will_do(sentence: Str, ruled_out: Set<Text>, left: Leftovers) -> Bool {
  words = page.words_in(sentence)
  fewest_words <= words.size <= most_words
    and words.all(word => progress.is_trusted(word, ruled_out, left))
}

// Each is as it's printed, on one line.
fn sentences_in(text: Str) -> List<Text> {
  // None is made up, or pieced together from different places.
  claim every sentence in result {
    any end in 0..=text.char_list().size {
      any start in 0..end { sentence == on_one_line(text.char_list()[start..end]) }
    }
  }

  chars = text.char_list()
  var sentences = List<Text>(), start = 0
  while start < chars.size {
    end = end_of_sentence(chars, start)
    sentences.push(on_one_line(chars[start..end]))
    start = end
  }

  sentences.filter(sentence => not sentence.is_empty())
}

fn end_of_sentence(text: [Char], start: Size) -> Size {
  for at in start..text.size {
    if not stops.is_stop(text, at) { continue }

    // A quotation mark at the start of a line opens the next sentence.
    if page.is_line_break(text[at]) { return at + 1 }
    rest = text[at + 1..]
    return at + 1 + (rest.find_where(char => not is_closing(char)) else rest.size)
  }

  text.size
}

fn is_closing(char: Char) -> Bool {
  char is '"' | '\'' | '”' | '’' | ')' | ']'
    or (page.is_ending(char) and not page.is_line_break(char))
}

fn on_one_line(passage: [Char]) -> Text { unicode.words(Text.from_chars(passage)).join(" ") }
