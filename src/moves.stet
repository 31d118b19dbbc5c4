// Finds the sentences that were moved by pasting a copy, and only then deleting the original.
import ./drafts { Draft }
import ./ledger { Serial, Transfer }
import ./page { Span }
import ./retyping
import ./strokes { Stroke }

// A sentence runs from its first letter through its stop.
pub data Move {
  began: Size,  // The stroke before which the original last read as its copy does.
  span: Span,   // Where it stood then.
  transfer: Transfer,
}

// A sentence that was pasted. It's known by its stop, and it may have been changed since.
data Copy { stop: Serial, first: Serial, is_taken: Bool = false }

// A sentence with a copy, as it was just before a stroke reached into it.
data Original {
  began: Size,
  span: Span,
  serials: List<Serial>,
  chars: List<Char>,
  since: Serial,  // When it was first on the page.
  letters_left: Int,
}

type Finder {
  copies: Map<List<Char>, List<Copy>>,
  originals: List<Original> = [],
  owners: Map<Serial, Size> = Map(),  // For each of their letters, the latest original that has it.
  ages: Map<Serial, Serial> = Map(),  // A copy that's been moved into is as old as its original.
  moves: List<Move> = [],
}

// What a letter seems to be while its sentence isn't taken to have moved.
pub data Seeming {
  is_deleted: Bool,  // It goes with its sentence.
  is_pasted: Bool,   // Its word was new when it was pasted, and wasn't a typed one coming back.
}

// `seeming` goes by serial.
pub fn find(history: [Stroke], seeming: [Seeming]) -> List<Move> {
  written = history.flat_map(stroke => stroke.change.inserted)
  var finder = Finder { copies: copies_in(history, written) }, done = 0
  if finder.copies.is_empty() { return [] }
  _ = ledger.replay(history, (_, text, now) => {
    draft = Draft { written, text }
    cut = history[done].cut()
    finder.note_originals(draft, cut, done, now)
    for number in finder.take_letters(text[cut.start..cut.end]) {
      Original { serials, chars, .. } = finder.originals[number]
      is_whole_cut = takes_all_of(serials, text[cut.start..cut.end])

      // One that went in pieces doesn't live on in a like one that's pasted where they were.
      lives_on = not serials.any(serial => seeming[serial].is_deleted)
        and (is_whole_cut or not finder.has_like_paste_since(chars, now))
      if lives_on and not (is_whole_cut and is_for_good(history[done..])) { continue }

      taken = taken_with(serials, draft, history[done])
      finder.move_to_a_copy(number, draft, taken, done, now, seeming, lives_on)
    }

    done += 1
  })

  take finder.moves
}

fn takes_all_of(sentence: [Serial], taken: [Serial]) -> Bool {
  taken.has(sentence[0]) and taken.has(sentence[sentence.size - 1])
}

// The first of these strokes only deletes, and the next doesn't undo that.
fn is_for_good(history: [Stroke]) -> Bool {
  cut = history[0].change
  is_undone = history.get(1) is some(next)
    and next.change.kind == :pasted
    and next.change.position == cut.position
  cut.inserted.is_empty() and not is_undone
}

// What the stroke had taken when the sentence's last letter went, since it may run on into a copy.
fn taken_with(sentence: [Serial], draft: Draft, stroke: Stroke) -> Span {
  cut = stroke.cut()
  if stroke.stages.is_empty() { return cut }
  letters = Set.of(sentence.filter(serial => page.is_word_letter(draft.written[serial])))
  taken = draft.text[cut.start..cut.end]
  first = taken.find_where(serial => letters.has(serial)) else return cut
  last = taken.find_last_where(serial => letters.has(serial)) else return cut
  stroke.stages.first_where(stage => stage.has(cut.start + first) and stage.has(cut.start + last))
    else cut
}

// The finished sentences that this span reaches into, or touches.
fn sentences_at(draft: Draft, span: Span) -> List<Span> {
  var found = List<Span>(), place = span.start
  while place <= span.end {
    Span { start, end } = draft.sentence_at(place)
    if end == draft.text.size { break }
    first = draft.skip(start, char => not page.is_word_letter(char) and not page.is_ending(char))
    if first < end { found.push(Span { start: first, end: end + 1 }) }
    place = end + 1
  }

  found
}

// Each finished sentence that was ever pasted, by its text, oldest first.
fn copies_in(history: [Stroke], written: [Char]) -> Map<List<Char>, List<Copy>> {
  var copies = Map<List<Char>, List<Copy>>(), now = 0
  for stroke in history {
    size = stroke.change.inserted.size
    now += size
    if stroke.change.kind != :pasted { continue }
    text = List.filled_by(size, offset => Serial(now - size + offset))
    paste = Draft { written, text }
    for span in sentences_at(paste, Span { start: 0, end: size }) {
      new = Copy { stop: text[span.end - 1], first: text[span.start] }
      copies.get_or_insert(paste.chars_in(span), []).push(new)
    }
  }

  copies
}

fn Finder.note_originals(edit self, draft: Draft, cut: Span, began: Size, now: Serial) {
  for span in sentences_at(draft, cut) {
    chars = draft.chars_in(span)
    copies = @copies.get(chars) else continue
    serials = draft.text[span.start..span.end]
    letters = serials.filter(serial => page.is_word_letter(draft.written[serial]))
    stop = serials[serials.size - 1]
    since = @ages.get(stop) else max(stop, letters.min() else stop)
    has_copy = copies.any(
      pasted => since < pasted.first < now
        and pasted.stop != stop
        and place_if_unchanged(draft, pasted, chars) is not none
    )
    if not has_copy { continue }
    for letter in letters { @owners[letter] = @originals.size }
    @originals.push(Original { began, span, serials, chars, since, letters_left: letters.size })
  }
}

// A piece of the sentence doesn't count, since that may be Undo.
fn Finder.has_like_paste_since(self, sentence: [Char], time: Serial) -> Bool {
  text = Text.from_chars(sentence)
  @copies.any((chars, copies) => {
    is_piece = chars.size < sentence.size and text.contains(Text.from_chars(chars))
    copies.any(pasted => pasted.first >= time)
      and not is_piece
      and retyping.repeated_words(sentence, chars).any(word => not word.is_empty())
  })
}

// Returns the originals that have now lost their last letter.
fn Finder.take_letters(edit self, removed: [Serial]) -> List<Size> {
  var gone = List<Size>()
  for serial in removed {
    number = @owners.swap_remove(serial) else continue
    @originals[number].letters_left -= 1
    if @originals[number].letters_left == 0 { gone.push(number) }
  }

  gone
}

// The best copy is one that will stay, and that no other sentence has moved into. A sentence
// that lives on in some other way only leaves that for a true copy that stays.
fn Finder.move_to_a_copy(
  edit self,
  number: Size,
  draft: Draft,
  cut: Span,
  ended: Size,
  now: Serial,
  seeming: [Seeming],
  lives_on: Bool,
) {
  Original { began, span, serials, chars, since, .. } = @originals[number]
  edit copies = @copies[chars]
  var later = List.filled_by(copies.size, index => index)
  later.retain(index => since < copies[index].first < now)
  if lives_on {
    later.retain(
      index => seeming[copies[index].first] is Seeming { is_deleted: false, is_pasted: true }
    )
  }

  later.sort_by(index => (seeming[copies[index].first].is_deleted, copies[index].is_taken))
  for index in later {
    place = place_if_unchanged(draft, copies[index], chars) else continue
    if place.start < cut.end and cut.start < place.end { continue }  // It's going too.
    copies[index].is_taken = true
    @ages[copies[index].stop] = since
    pairs = List.filled_by(chars.size, at => (serials[at], draft.text[place.start + at]))
    @moves.push(Move { began, span, transfer: Transfer { stroke: ended, pairs } })
    return
  }
}

fn place_if_unchanged(draft: Draft, pasted: Copy, chars: [Char]) -> Span? {
  end = (try draft.text.find(pasted.stop)) + 1
  place = Span { start: try Size.of(end - chars.size), end }
  if draft.chars_in(place) == chars { place } else { none }
}
