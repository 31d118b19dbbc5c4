// A student may type the right spelling beside the wrong one, and only then delete that. This moves
// such a deletion ahead of the typing, so that later passes see a retry like any other.
import ./drafts { Draft }
import ./edits { Edit, TextSpan, add_up_to, all_fit, text_after }
import ./episodes { Attempt, normalize }
import ./ledger
import ./lexicon { Lexicon }
import ./mends
import ./page { is_word_char }
import ./strokes { Stroke, changes_of }

// Where the two words are in the text.
data Pair { wrong: TextSpan, right: TextSpan }

// `flagged` has the spellings that this log flags.
pub fn reorder(history: [Stroke], flagged: Set<Text>, known: Lexicon) -> List<Stroke> {
  claim if all_fit(changes_of(history)) {
    add_up_to(changes_of(result), text_after(changes_of(history)))
  }

  proposed = with_deletions_first(history, flagged, known) else return copy history
  if text_of(proposed) != text_of(history) { panic("reordering leaves the text as it was") }
  proposed
}

fn text_of(history: [Stroke]) -> List<Char> {
  claim add_up_to(changes_of(history), result)

  edits.replay(history.map(stroke => stroke.change)) catch _ { panic("the strokes fit") }
}

// Returns none if there's no deletion to move.
fn with_deletions_first(history: [Stroke], flagged: Set<Text>, known: Lexicon) -> List<Stroke>? {
  written = history.flat_map(stroke => stroke.change.inserted)
  var ordered = List<Stroke>(), is_changed = false
  _ = ledger.replay(history, (done, stroke, text, _) => {
    change = stroke.change
    draft = Draft { written, text }
    for pair in pairs_at(draft, change) {
      if was_typed_to_replace(draft, pair, change, flagged, known)
          and not (history.get(done + 1) is some(next) and only_moves_a_space(change, next.change))
          and delete_first(edit ordered, draft, pair, change) {
        is_changed = true
        return
      }
    }

    ordered.push(stroke)
  })

  if is_changed { ordered } else { none }
}

fn is_space(char: Char) -> Bool { char == ' ' }

// The deletion's first word with the one in front of it, and its last with the one behind it.
fn pairs_at(draft: Draft, change: Edit) -> List<Pair> {
  if change.kind != :typed or change.removed.is_empty() { return [] }
  TextSpan { start, end } = change.cut()
  first = draft.skip(start, is_space)
  last = draft.skip_back(end, is_space)
  before = draft.skip_back(start, is_space)
  after = draft.skip(end, is_space)
  pairs = [
    Pair {
      wrong: TextSpan { start: first, end: draft.skip(first, is_word_char) },
      right: TextSpan { start: draft.skip_back(before, is_word_char), end: before },
    },
    Pair {
      wrong: TextSpan { start: draft.skip_back(last, is_word_char), end: last },
      right: TextSpan { start: after, end: draft.skip(after, is_word_char) },
    },
  ]
  pairs.filter(pair => start <= pair.wrong.start < pair.wrong.end <= end)
}

// The one word is newer than the other and corrects it, and the deletion spares their sentence.
fn was_typed_to_replace(
  draft: Draft,
  pair: Pair,
  deletion: Edit,
  flagged: Set<Text>,
  known: Lexicon,
) -> Bool {
  began = draft.text[pair.right.start..pair.right.end].min() else return false
  if draft.text[pair.wrong.start..pair.wrong.end].any(serial => serial > began) { return false }

  (wrong, right) = (spelling_in(draft, pair.wrong), spelling_in(draft, pair.right))
  was = Attempt { spelling: wrong, is_finished: true, is_flagged: flagged.has(wrong) }
  now = Attempt { spelling: right, is_flagged: flagged.has(right) }
  is_recased = was.is_flagged and episodes.differ_only_in_case(wrong, right)
  (is_recased or mends.plainly_corrects(was, now, known))
    and not takes_its_sentence(draft, pair, deletion, began)
    and not is_only_respaced(draft, pair)
}

// The old word is the new one run together with its neighbor, as "abeautiful" is.
fn is_only_respaced(draft: Draft, pair: Pair) -> Bool {
  front = draft.skip_back(draft.skip_back(pair.right.start, is_space), is_word_char)
  back = draft.skip(draft.skip(pair.right.end, is_space), is_word_char)
  wrong = normalize(spelling_in(draft, pair.wrong))
  [TextSpan { ..pair.right, start: front }, TextSpan { ..pair.right, end: back }].any(both => {
    both != pair.right and normalize(spelling_in(draft, both)).replace(" ", "") == wrong
  })
}

// The deleted letters are typed straight back, as when "fur iousis" becomes "furious is".
fn only_moves_a_space(deletion: Edit, next: Edit) -> Bool {
  next.position == deletion.position
    and next.inserted != deletion.removed
    and next.inserted.filter(char => not is_space(char))
      == deletion.removed.filter(char => not is_space(char))
}

fn spelling_in(draft: Draft, span: TextSpan) -> Text {
  var chars = draft.chars_in(span)
  while chars.last() is some(char) and page.is_apostrophe(char) { chars.pop() }
  Text.from_chars(chars[chars.find_where(page.is_word_letter) else 0..])
}

// Other words go too, and nothing is left of the sentence as it was before the new word began.
fn takes_its_sentence(draft: Draft, pair: Pair, deletion: Edit, began: ledger.Serial) -> Bool {
  own = draft.chars_in(pair.wrong).count(page.is_word_letter)
  if deletion.removed.count(page.is_word_letter) == own { return false }

  cut = deletion.cut()
  sentence = draft.sentence_at(pair.wrong.start)
  for index in sentence.start..min(sentence.end + 1, draft.text.size) {
    is_part = draft.is_letter(index)
      or (index == sentence.end and not page.is_line_break(draft.char_at(index)))
    if is_part and not cut.has(index) and draft.text[index] < began { return false }
  }

  true
}

// Returns false, and changes nothing, unless the latest strokes are those that typed the new word.
fn delete_first(edit history: List<Stroke>, draft: Draft, pair: Pair, deletion: Edit) -> Bool {
  rewound = rewind(history, pair, normalize(spelling_in(draft, pair.right))) else return false
  misspelling = draft.chars_in(pair.wrong)
  typing = rewound.undone.reversed()
  history.truncate(history.size - typing.size)
  if rewound.opening is some(opening) { history.push(opening) }
  history.push(Stroke {
    change: Edit {
      at: typing[0].change.at,
      kind: :typed,
      position: rewound.pair.wrong.start,
      removed: misspelling,
    },
    times: [],
  })

  history.append(typing)
  var rest = copy deletion
  rest.removed.remove_range(pair.wrong.start - rest.position, pair.wrong.end - rest.position)
  if not rest.removed.is_empty() { history.push(Stroke { change: rest, times: [] }) }
  true
}

data Rewound {
  pair: Pair,                 // Where the words were before these strokes.
  undone: List<Stroke> = [],  // The latest first, as they'd have been with the misspelling gone.
  opening: Stroke? = none,    // What the earliest of them typed before it came to the new word.
}

// Goes back to just before the new word was first tried.
fn rewind(history: [Stroke], pair: Pair, word: Str) -> Rewound? {
  var state = Rewound { pair }, found: Rewound? = none
  for stroke in reverse history {
    is_unwritten = state.pair.right.start == state.pair.right.end
    if is_unwritten and not deletes_a_try_at(stroke.change, word) { break }
    if not state.undo(stroke) { break }
    if state.pair.right.start == state.pair.right.end { found = state }
    if state.opening is not none { break }
  }

  found
}

fn deletes_a_try_at(change: Edit, word: Str) -> Bool {
  tried = Attempt { spelling: Text.from_chars(change.removed) }
  not change.removed.is_empty() and change.removed.all(is_word_char) and mends.leads_to(tried, word)
}

// Returns false unless the stroke is typing or deleting at the new word, and spares the old one.
fn Rewound.undo(edit self, take stroke: Stroke) -> Bool {
  Pair { wrong, right } = @pair
  if stroke.change.kind != :typed
      or stroke.change.position > right.end
      or stroke.change.caret_after() < right.start {
    return false
  }

  var part = stroke
  if part.change.position < right.start < part.change.caret_after() {
    (opening, rest) = part.split_at(right.start - part.change.position)
    (@opening, part) = (opening, rest)
  }

  (start, end) = (part.change.position, part.change.caret_after())
  grown = part.change.inserted.size - part.change.removed.size
  if start >= wrong.end {
    part.change.position -= wrong.end - wrong.start
  } else if end <= wrong.start {
    @pair.wrong = TextSpan { start: wrong.start - grown, end: wrong.end - grown }
  } else {
    return false
  }

  @pair.right = TextSpan { start: min(right.start, start), end: max(right.end, end) - grown }
  @undone.push(part)
  true
}
