// A sentence has moved if it's deleted, and then pasted back in its place with nothing typed
// between.
import ./copies { Copies }
import ./edits { Edit }
import ./ledger { Serial }
import ./moves { Move, Turn }
import ./originals { Original }
import ./page
import ./strokes { Stroke }

pub type Absences {
  next_typed: List<Serial>,  // By stroke.
  absent: List<Absence> = [],
}

// An original that has gone, with nothing typed since. `place` is where it stood, in the text as it
// is now.
data Absence { original: Original, place: Size, since: Serial }

// `written` is how many characters the whole history writes.
pub fn Absences.new(history: [Stroke], written: Serial) -> Absences {
  Absences { next_typed: when_next_typed(history, written) }
}

// A suggestion parts a deletion from a paste, just as typing does.
fn is_typed_or_suggested(change: Edit) -> Bool {
  change.kind != :pasted and not change.inserted.is_empty()
}

// For each stroke, the first character from there on that wasn't pasted, or else `written`. A
// stroke's own stray keys don't count.
fn when_next_typed(history: [Stroke], written: Serial) -> List<Serial> {
  var times = List<Serial>(), now = written, next = written
  for done, stroke in reverse history {
    now -= stroke.change.inserted.size
    after = next
    if is_typed_or_suggested(stroke.change) { next = now }
    times.push(if is_taken_back(history[done..]) { after } else { next })
  }

  times.reversed()
}

// The first stroke is typing, and the next begins by deleting the end of that, and then deletes
// more.
fn is_taken_back(history: [Stroke]) -> Bool {
  [typing, deletion, ..] = history else return false
  first = deletion.stages.first() else return false
  typing.change.removed.is_empty()
    and typing.change.position <= first.start
    and first.end == typing.change.caret_after()
}

// A copy of it will be pasted before anything more is typed.
pub fn Absences.expects_a_copy(self, original: Original, turn: Turn, pasted: Copies) -> Bool {
  pasted.has_one_between(original.chars, turn.now, @next_typed[turn.done])
}

// This turn takes the original's last letter, and it hasn't moved into a copy on the page.
pub fn Absences.note_gone(edit self, take original: Original, turn: Turn) {
  // Two strokes have the same next key just when nothing is typed between them. And all that's
  // written until that key is pasted, so if it's the very next character, no paste can follow.
  went_without_typing = @next_typed[original.began] == @next_typed[turn.done]
  is_paste_ahead = turn.now < @next_typed[turn.done]
  if went_without_typing and is_paste_ahead and turn.seems_deleted(original) {
    @absent.push(Absence { original, place: turn.stroke().change.position, since: turn.now })
  }
}

// Moves each one that this turn pastes back in its place, and keeps the others' places up to date.
pub fn Absences.follow(edit self, turn: Turn, edit pasted: Copies) -> List<Move> {
  change = turn.stroke().change
  if is_typed_or_suggested(change) { @absent.clear() }
  var moved = List<Move>()
  for absence in @absent.take() {
    if absence.is_filled_by(turn)
        and pasted.move_to_one_being_pasted(absence.original, turn) is some(move) {
      moved.push(move)
      continue
    }

    place = place_after(change, absence.place)
    @absent.push(Absence { ..absence, place })
  }

  moved
}

// Something is pasted, and no older word stands between that and the absence.
fn Absence.is_filled_by(self, turn: Turn) -> Bool {
  Edit { position, inserted, .. } = turn.stroke().change
  between = turn.draft.text[min(@place, position)..max(@place, position)]
  not inserted.is_empty()
    and not between.any(
      serial => serial < @since and page.is_word_letter(turn.draft.written[serial])
    )
}

fn place_after(change: Edit, place: Size) -> Size {
  if place <= change.position { return place }
  max(place - change.removed.size, change.position) + change.inserted.size
}
