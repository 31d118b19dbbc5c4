// The finished sentences that were ever pasted, and which of them an original moves into.
import ./drafts { Draft }
import ./edits { TextSpan }
import ./ledger { Serial, Transfer }
import ./moves { Move, Seeming, Turn }
import ./originals { Original }
import ./retyping
import ./strokes { Stroke }

// It's known by its stop, and it may have been changed since it was pasted.
data Copy { stop: Serial, first: Serial, is_taken: Bool = false }

pub type Copies {
  by_text: Map<List<Char>, List<Copy>>,  // Oldest first.
  ages: Map<Serial, Serial> = Map(),     // By its stop, how old each is that has been moved into.
}

pub fn Copies.new(history: [Stroke], written: [Char]) -> Copies {
  var by_text = Map<List<Char>, List<Copy>>(), now = 0
  for stroke in history {
    size = stroke.change.inserted.size
    now += size
    if stroke.change.kind != :pasted { continue }
    text = List.filled_by(size, offset => Serial(now - size + offset))
    paste = Draft { written, text }
    for span in paste.finished_sentences_at(TextSpan { start: 0, end: size }) {
      new = Copy { stop: text[span.end - 1], first: text[span.start] }
      by_text.get_or_insert(paste.chars_in(span), []).push(new)
    }
  }

  Copies { by_text }
}

pub fn Copies.is_empty(self) -> Bool { @by_text.is_empty() }
pub fn Copies.has(self, sentence: [Char]) -> Bool { @by_text.has(sentence) }

// A copy that has been moved into is as old as its original.
pub fn Copies.inherited_age(self, stop: Serial) -> Serial? { @ages.get(stop) }

// A copy was pasted while the original was on the page, and is still there unchanged.
pub fn Copies.has_one_on_page(self, original: Original, turn: Turn) -> Bool {
  @by_text[original.chars].any(
    pasted => original.since < pasted.first < turn.now
      and pasted.stop != original.serials.last()
      and place_if_unchanged(turn.draft, pasted, original.chars) is not none
  )
}

pub fn Copies.has_one_between(self, sentence: [Char], start: Serial, end: Serial) -> Bool {
  @by_text[sentence].any(pasted => start <= pasted.first < end)
}

// Whether a sentence that shares a word with this one is pasted from then on. A piece of it doesn't
// count, since that may be Undo.
pub fn Copies.has_like_paste_since(self, sentence: [Char], time: Serial) -> Bool {
  text = Text.from_chars(sentence)
  @by_text.any((chars, copies) => {
    is_piece = chars.size < sentence.size and text.contains(Text.from_chars(chars))
    copies.any(pasted => pasted.first >= time)
      and not is_piece
      and retyping.repeated_words(sentence, chars).any(word => not word.is_empty())
  })
}

// Chooses among the copies on the page, but none in `going`. With `must_stay`, it has to be one
// that stays, and that wasn't itself a typed sentence coming back.
pub fn Copies.move_to_one_on_page(
  edit self,
  original: Original,
  turn: Turn,
  going: TextSpan,
  must_stay: Bool,
) -> Move? {
  copies = @by_text[original.chars]
  var later = List.filled_by(copies.size, index => index)
  later.retain(index => original.since < copies[index].first < turn.now)
  if must_stay {
    later.retain(
      index => turn.seeming[copies[index].first] is Seeming { is_deleted: false, is_pasted: true }
    )
  }

  later.sort_by(index => copies[index].drawbacks(turn))
  for index in later {
    place = place_if_unchanged(turn.draft, copies[index], original.chars) else continue
    if place.start < going.end and going.start < place.end { continue }
    return @move_to(index, turn.draft.text[place.start..place.end], original, turn)
  }

  none
}

// Chooses among the copies that this turn pastes, if there are any.
pub fn Copies.move_to_one_being_pasted(edit self, original: Original, turn: Turn) -> Move? {
  copies = @by_text[original.chars]
  (start, end) = (turn.now, turn.now + turn.stroke().change.inserted.size)
  index = try copies.find_min_by(one => (not (start <= one.first < end), one.drawbacks(turn)))
  first = copies[index].first
  if not (start <= first < end) { return none }
  serials = List.filled_by(original.chars.size, offset => Serial(first + offset))
  @move_to(index, serials, original, turn)
}

// The best copy is one that will stay, and that no other sentence has moved into.
fn Copy.drawbacks(self, turn: Turn) -> (Bool, Bool) { (turn.seeming[@first].is_deleted, @is_taken) }

// The original moves into its copy at this index, which is made of these characters.
fn Copies.move_to(
  edit self,
  index: Size,
  pasted: [Serial],
  original: Original,
  turn: Turn,
) -> Move {
  edit chosen = @by_text[original.chars][index]
  chosen.is_taken = true
  @ages[chosen.stop] = original.since
  pairs = List.filled_by(pasted.size, at => (original.serials[at], pasted[at]))
  Move {
    began: original.began,
    span: original.span,
    transfer: Transfer { stroke: turn.done, pairs },
  }
}

fn place_if_unchanged(draft: Draft, pasted: Copy, chars: [Char]) -> TextSpan? {
  end = (try draft.text.find(pasted.stop)) + 1
  place = TextSpan { start: try Size.of(end - chars.size), end }
  if draft.chars_in(place) == chars { place } else { none }
}
