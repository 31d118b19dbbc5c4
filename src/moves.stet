// Finds the sentences that were moved into a copy. That happens in two ways: the copy is pasted and
// then the original is deleted, or it's deleted first, which absences.stet follows from there.
import ./absences { Absences }
import ./copies { Copies }
import ./drafts { Draft }
import ./edits { TextSpan }
import ./ledger { Serial, Transfer }
import ./originals { Original, Watchlist }
import ./strokes { Stroke }

// A sentence runs from its first letter through its stop.
pub data Move {
  began: Size,     // The stroke before which the original last read as its copy does.
  span: TextSpan,  // Where it stood then.
  transfer: Transfer,
}

// What a letter seems to be while its sentence isn't taken to have moved.
pub data Seeming {
  is_deleted: Bool,  // It goes with its sentence.
  is_pasted: Bool,   // Its word was new when it was pasted, and wasn't a typed one coming back.
}

// How things stand just before one stroke of the history.
pub data Turn {
  history: [Stroke],
  seeming: [Seeming],  // By serial.
  done: Size,          // How many strokes came before.
  draft: Draft,
  now: Serial,
}

pub fn Turn.stroke(self) -> read Stroke { @history[@done] }

pub fn Turn.seems_deleted(self, original: Original) -> Bool {
  original.serials.any(serial => @seeming[serial].is_deleted)
}

// The characters that the stroke deletes.
fn Turn.taken(self) -> [Serial] {
  cut = @stroke().change.cut()
  @draft.text[cut.start..cut.end]
}

type Finder {
  copies: Copies,
  copied: Watchlist = Watchlist(),    // The originals that have a copy on the page.
  awaiting: Watchlist = Watchlist(),  // Those whose copy is only about to be pasted.
  absences: Absences,
  moves: List<Move> = [],
}

// `seeming` goes by serial.
pub fn find(history: [Stroke], seeming: [Seeming]) -> List<Move> {
  written = history.flat_map(stroke => stroke.change.inserted)
  pasted = Copies(history, written)
  if pasted.is_empty() { return [] }
  var finder = Finder { copies: pasted, absences: Absences(history, written.size) }
  _ = ledger.replay(history, (done, _, text, now) => {
    finder.follow(Turn { history, seeming, done, draft: Draft { written, text }, now })
  })

  take finder.moves
}

fn Finder.follow(edit self, turn: Turn) {
  @moves.append(@absences.follow(turn, edit @copies))
  for span in turn.draft.finished_sentences_at(turn.stroke().change.cut()) { @watch(span, turn) }

  var unmoved = @awaiting.take_letters(turn.taken())
  for gone in @copied.take_letters(turn.taken()) {
    match @move_to_its_copy(gone.original, turn) {
      some(move) => @moves.push(move)
      none => unmoved.push(gone)
    }
  }

  // Sentences that read alike choose their copies in the order that they stood.
  unmoved.sort_by(gone => (gone.offset, gone.original.began))
  for gone in take unmoved { @absences.note_gone(take gone.original, turn) }
}

// The stroke reaches into this sentence, which may be the start of a move.
fn Finder.watch(edit self, span: TextSpan, turn: Turn) {
  chars = turn.draft.chars_in(span)
  if not @copies.has(chars) { return }
  serials = turn.draft.text[span.start..span.end]
  letters = turn.draft.letters_among(serials)
  stop = serials[serials.size - 1]
  since = @copies.inherited_age(stop) else max(stop, letters.min() else stop)
  original = Original { began: turn.done, span, serials, chars, since }
  has_copy = @copies.has_one_on_page(original, turn)
  if not has_copy and not @absences.expects_a_copy(original, turn, @copies) { return }

  // What's left of a sentence may read like one that's about to be pasted, and is still part of it.
  // So an earlier reading of these letters only gives way to the same text, or to a later copy.
  @awaiting.forget(letters, earlier => earlier.chars == original.chars)
  if has_copy {
    @copied.forget(letters, _ => true)
    @copied.add(original, letters)
  } else {
    @awaiting.add(original, letters)
  }
}

// The stroke takes this original's last letter.
fn Finder.move_to_its_copy(edit self, original: Original, turn: Turn) -> Move? {
  is_whole_cut = takes_all_of(original.serials, turn.taken())

  // One that went in pieces doesn't live on in a like one that's pasted where they were.
  lives_on = not turn.seems_deleted(original)
    and (is_whole_cut or not @copies.has_like_paste_since(original.chars, turn.now))
  if lives_on and not (is_whole_cut and is_for_good(turn.history[turn.done..])) { return none }

  // A sentence that lives on in some other way only leaves that for a true copy that stays.
  @copies.move_to_one_on_page(original, turn, taken_with(original, turn), must_stay: lives_on)
}

fn takes_all_of(sentence: [Serial], taken: [Serial]) -> Bool {
  taken.has(sentence[0]) and taken.has(sentence[sentence.size - 1])
}

// The first of these strokes only deletes, and the next doesn't undo that.
fn is_for_good(history: [Stroke]) -> Bool {
  cut = history[0].change
  is_undone = history.get(1) is some(next)
    and next.change.kind == :pasted
    and next.change.position == cut.position
  cut.inserted.is_empty() and not is_undone
}

// What the stroke had taken when the original's last letter went, since it may run on into a copy.
fn taken_with(original: Original, turn: Turn) -> TextSpan {
  stroke = turn.stroke()
  cut = stroke.change.cut()
  if stroke.stages.is_empty() { return cut }
  letters = Set.of(turn.draft.letters_among(original.serials))
  first = turn.taken().find_where(serial => letters.has(serial)) else return cut
  last = turn.taken().find_last_where(serial => letters.has(serial)) else return cut
  stroke.stages.first_where(stage => stage.has(cut.start + first) and stage.has(cut.start + last))
    else cut
}
