// Finds the sentences that were moved by pasting a copy and then deleting the original, or by
// deleting it and then pasting a copy in its place.
import ./drafts { Draft }
import ./edits { Edit, TextSpan }
import ./ledger { Serial, Transfer }
import ./page
import ./retyping
import ./strokes { Stroke }

// A sentence runs from its first letter through its stop.
pub data Move {
  began: Size,     // The stroke before which the original last read as its copy does.
  span: TextSpan,  // Where it stood then.
  transfer: Transfer,
}

// A sentence that was pasted. It's known by its stop, and it may have been changed since.
data Copy { stop: Serial, first: Serial, is_taken: Bool = false }

// A sentence with a copy, as it was just before a stroke reached into it.
data Original {
  began: Size,
  span: TextSpan,
  serials: List<Serial>,
  chars: List<Char>,
  since: Serial,  // When it was first on the page.
  letters_left: Int,
  has_copy: Bool,      // On the page. Otherwise one is only about to be pasted.
  next_typed: Serial,  // When the student next typed.
}

// An original that has gone, with nothing typed since. `place` is where it stood, in the text as it
// is now.
data Absence { original: Size, place: Size, since: Serial }

type Finder {
  copies: Map<List<Char>, List<Copy>>,
  originals: List<Original> = [],
  // For each of their letters, the originals that have it.
  owners: Map<Serial, List<Size>> = Map(),
  ages: Map<Serial, Serial> = Map(),  // A copy that's been moved into is as old as its original.
  absences: List<Absence> = [],
  moves: List<Move> = [],
}

// What a letter seems to be while its sentence isn't taken to have moved.
pub data Seeming {
  is_deleted: Bool,  // It goes with its sentence.
  is_pasted: Bool,   // Its word was new when it was pasted, and wasn't a typed one coming back.
}

// `seeming` goes by serial.
pub fn find(history: [Stroke], seeming: [Seeming]) -> List<Move> {
  written = history.flat_map(stroke => stroke.change.inserted)
  var finder = Finder { copies: copies_in(history, written) }
  if finder.copies.is_empty() { return [] }
  next_typed = when_next_typed(history, written.size)
  _ = ledger.replay(history, (done, stroke, text, now) => {
    draft = Draft { written, text }
    cut = stroke.change.cut()
    finder.follow_absences(draft, stroke.change, done, now, seeming)
    finder.note_originals(draft, cut, done, now, next_typed[done])
    for number in finder.take_letters(text[cut.start..cut.end]) {
      original = finder.originals[number]
      is_deleted = original.serials.any(serial => seeming[serial].is_deleted)
      may_come_back = is_deleted and original.next_typed == next_typed[done] > now
      has_moved = original.has_copy
        and finder.move_if_it_goes(number, draft, history, done, now, seeming, is_deleted)
      if may_come_back and not has_moved {
        finder.absences.push(Absence { original: number, place: cut.start, since: now })
      }
    }
  })

  take finder.moves
}

fn is_typing(change: Edit) -> Bool { change.kind != :pasted and not change.inserted.is_empty() }

// For each stroke, the first character from there on that wasn't pasted, or else `written`. A
// stroke's own stray keys don't count.
fn when_next_typed(history: [Stroke], written: Serial) -> List<Serial> {
  var times = List<Serial>(), now = written, next = written
  for done, stroke in reverse history {
    now -= stroke.change.inserted.size
    after = next
    if is_typing(stroke.change) { next = now }
    times.push(if is_taken_back(history[done..]) { after } else { next })
  }

  times.reversed()
}

// The first stroke is typing, and the next begins by deleting the end of that, and then deletes
// more.
fn is_taken_back(history: [Stroke]) -> Bool {
  [typing, deletion, ..] = history else return false
  first = deletion.stages.first() else return false
  typing.change.removed.is_empty()
    and typing.change.position <= first.start
    and first.end == typing.change.caret_after()
}

// The stroke at `done` takes this original's last letter. Returns whether it moves into a copy.
fn Finder.move_if_it_goes(
  edit self,
  number: Size,
  draft: Draft,
  history: [Stroke],
  done: Size,
  now: Serial,
  seeming: [Seeming],
  is_deleted: Bool,
) -> Bool {
  Original { serials, chars, .. } = @originals[number]
  cut = history[done].change.cut()
  is_whole_cut = takes_all_of(serials, draft.text[cut.start..cut.end])

  // One that went in pieces doesn't live on in a like one that's pasted where they were.
  lives_on = not is_deleted and (is_whole_cut or not @has_like_paste_since(chars, now))
  if lives_on and not (is_whole_cut and is_for_good(history[done..])) { return false }

  taken = taken_with(serials, draft, history[done])
  @move_to_a_copy(number, draft, taken, done, now, seeming, lives_on)
}

// Keeps their places up to date, and moves each that this change pastes back in its place.
fn Finder.follow_absences(
  edit self,
  draft: Draft,
  change: Edit,
  done: Size,
  now: Serial,
  seeming: [Seeming],
) {
  if is_typing(change) { @absences.clear() }
  for absence in @absences.take() {
    Absence { original, place, since } = absence
    between = draft.text[min(place, change.position)..max(place, change.position)]
    if not change.inserted.is_empty()
        and not between.any(serial => serial < since and page.is_word_letter(draft.written[serial]))
        and @move_into_paste(original, now, change.inserted.size, done, seeming) {
      continue
    }

    shifted = max(place - change.removed.size, change.position) + change.inserted.size
    @absences.push(Absence {
      ..absence,
      place: if place > change.position { shifted } else { place },
    })
  }
}

// `size` characters are being pasted. Returns false if no copy is among them.
fn Finder.move_into_paste(
  edit self,
  number: Size,
  now: Serial,
  size: Size,
  done: Size,
  seeming: [Seeming],
) -> Bool {
  chars = @originals[number].chars
  copies = @copies[chars]
  best = copies.find_min_by(
    one => (not (now <= one.first < now + size), seeming[one.first].is_deleted, one.is_taken)
  )
  index = best else panic("an original has a copy")
  first = copies[index].first
  if not (now <= first < now + size) { return false }
  @add_move(number, index, List.filled_by(chars.size, offset => Serial(first + offset)), done)
  true
}

// The original moves into its copy at this index, which is made of these characters.
fn Finder.add_move(edit self, number: Size, index: Size, pasted: [Serial], stroke: Size) {
  Original { began, span, serials, chars, since, .. } = @originals[number]
  edit chosen = @copies[chars][index]
  chosen.is_taken = true
  @ages[chosen.stop] = since
  pairs = List.filled_by(chars.size, at => (serials[at], pasted[at]))
  @moves.push(Move { began, span, transfer: Transfer { stroke, pairs } })
}

fn takes_all_of(sentence: [Serial], taken: [Serial]) -> Bool {
  taken.has(sentence[0]) and taken.has(sentence[sentence.size - 1])
}

// The first of these strokes only deletes, and the next doesn't undo that.
fn is_for_good(history: [Stroke]) -> Bool {
  cut = history[0].change
  is_undone = history.get(1) is some(next)
    and next.change.kind == :pasted
    and next.change.position == cut.position
  cut.inserted.is_empty() and not is_undone
}

// What the stroke had taken when the sentence's last letter went, since it may run on into a copy.
fn taken_with(sentence: [Serial], draft: Draft, stroke: Stroke) -> TextSpan {
  cut = stroke.change.cut()
  if stroke.stages.is_empty() { return cut }
  letters = Set.of(sentence.filter(serial => page.is_word_letter(draft.written[serial])))
  taken = draft.text[cut.start..cut.end]
  first = taken.find_where(serial => letters.has(serial)) else return cut
  last = taken.find_last_where(serial => letters.has(serial)) else return cut
  stroke.stages.first_where(stage => stage.has(cut.start + first) and stage.has(cut.start + last))
    else cut
}

// The finished sentences that this span reaches into, or touches.
fn sentences_at(draft: Draft, span: TextSpan) -> List<TextSpan> {
  var found = List<TextSpan>(), place = span.start
  while place <= span.end {
    TextSpan { start, end } = draft.sentence_at(place)
    if end == draft.text.size { break }
    first = draft.skip(start, char => not page.is_word_letter(char) and not page.is_ending(char))
    if first < end { found.push(TextSpan { start: first, end: end + 1 }) }
    place = end + 1
  }

  found
}

// Each finished sentence that was ever pasted, by its text, oldest first.
fn copies_in(history: [Stroke], written: [Char]) -> Map<List<Char>, List<Copy>> {
  var copies = Map<List<Char>, List<Copy>>(), now = 0
  for stroke in history {
    size = stroke.change.inserted.size
    now += size
    if stroke.change.kind != :pasted { continue }
    text = List.filled_by(size, offset => Serial(now - size + offset))
    paste = Draft { written, text }
    for span in sentences_at(paste, TextSpan { start: 0, end: size }) {
      new = Copy { stop: text[span.end - 1], first: text[span.start] }
      copies.get_or_insert(paste.chars_in(span), []).push(new)
    }
  }

  copies
}

fn Finder.note_originals(
  edit self,
  draft: Draft,
  cut: TextSpan,
  began: Size,
  now: Serial,
  next_typed: Serial,
) {
  for span in sentences_at(draft, cut) {
    chars = draft.chars_in(span)
    copies = @copies.get(chars) else continue
    serials = draft.text[span.start..span.end]
    letters = serials.filter(serial => page.is_word_letter(draft.written[serial]))
    stop = serials[serials.size - 1]
    since = @ages.get(stop) else max(stop, letters.min() else stop)
    has_copy = copies.any(
      pasted => since < pasted.first < now
        and pasted.stop != stop
        and place_if_unchanged(draft, pasted, chars) is not none
    )
    if not has_copy and not copies.any(pasted => now <= pasted.first < next_typed) { continue }

    // What's left of a sentence may read like one that's about to be pasted, and is still part of
    // it.
    for letter in letters {
      edit numbers = @owners.get_or_insert(letter, [])
      numbers.retain(number => if @originals[number].has_copy {
        not has_copy
      } else {
        @originals[number].chars != chars
      })

      numbers.push(@originals.size)
    }

    @originals.push(Original {
      began,
      span,
      serials,
      chars,
      since,
      letters_left: letters.size,
      has_copy,
      next_typed,
    })
  }
}

// A piece of the sentence doesn't count, since that may be Undo.
fn Finder.has_like_paste_since(self, sentence: [Char], time: Serial) -> Bool {
  text = Text.from_chars(sentence)
  @copies.any((chars, copies) => {
    is_piece = chars.size < sentence.size and text.contains(Text.from_chars(chars))
    copies.any(pasted => pasted.first >= time)
      and not is_piece
      and retyping.repeated_words(sentence, chars).any(word => not word.is_empty())
  })
}

// Returns the originals that have now lost their last letter.
fn Finder.take_letters(edit self, removed: [Serial]) -> List<Size> {
  var gone = List<Size>()
  for serial in removed {
    numbers = @owners.swap_remove(serial) else continue
    for number in numbers {
      @originals[number].letters_left -= 1
      if @originals[number].letters_left == 0 { gone.push(number) }
    }
  }

  gone
}

// The best copy is one that will stay, and that no other sentence has moved into. A sentence
// that lives on in some other way only leaves that for a true copy that stays.
fn Finder.move_to_a_copy(
  edit self,
  number: Size,
  draft: Draft,
  cut: TextSpan,
  ended: Size,
  now: Serial,
  seeming: [Seeming],
  lives_on: Bool,
) -> Bool {
  Original { chars, since, .. } = @originals[number]
  copies = @copies[chars]
  var later = List.filled_by(copies.size, index => index)
  later.retain(index => since < copies[index].first < now)
  if lives_on {
    later.retain(
      index => seeming[copies[index].first] is Seeming { is_deleted: false, is_pasted: true }
    )
  }

  later.sort_by(index => (seeming[copies[index].first].is_deleted, copies[index].is_taken))
  for index in later {
    place = place_if_unchanged(draft, copies[index], chars) else continue
    if place.start < cut.end and cut.start < place.end { continue }  // It's going too.
    @add_move(number, index, draft.text[place.start..place.end], ended)
    return true
  }

  false
}

fn place_if_unchanged(draft: Draft, pasted: Copy, chars: [Char]) -> TextSpan? {
  end = (try draft.text.find(pasted.stop)) + 1
  place = TextSpan { start: try Size.of(end - chars.size), end }
  if draft.chars_in(place) == chars { place } else { none }
}
