// Gathers keystrokes into strokes: a run of typing, deleting or undoing. After this, it doesn't
// matter whether the editor logged each key, or whether a word was backspaced or selected.
import ./edits { Edit, TextSpan, add_up_to, all_fit, edited, fits, text_after }
import ./page
import ./pastes

part proofs/strokes

const shortest_pause = 2s

// For a slow typist, a pause also has to last this many of their usual waits between keys.
const usual_waits_per_pause = 4

// Someone who waits this long has turned to something else, and isn't stuck on a letter.
const shortest_break = 1m

pub data Stroke {
  change: Edit,
  times: List<Moment>,      // When each inserted character was typed.
  pauses: List<Size> = [],  // The offsets of the inserted characters that came after a pause.
  edit_count: Int = 1,      // How many of the log's edits `gather` made it of.
  // What a run of deleting had taken before each edit after its first.
  stages: List<TextSpan> = [],
}

pub spec fn changes_of(history: [Stroke]) -> [Edit] { history.map(stroke => stroke.change) }

pub fn gather(history: [Edit]) -> List<Stroke> {
  // The strokes make just the text that the keys did.
  claim if all_fit(history) { add_up_to(changes_of(result), text_after(history)) }

  // Edits that change nothing, such as the checker's flags, don't interrupt the student's typing.
  changes = history.filter(change => change.removed != change.inserted)
  proof idle_edits_can_go(history)
  pause = pause_length(changes)
  pasting = pastes.find(changes)
  var strokes = List<Stroke>()
  for index, change in changes {
    invariant if all_fit(changes) { add_up_to(changes_of(strokes), text_after(changes[..index])) }

    wait = if index > 0 { wait_in_place(changes[index - 1], change) } else { none }
    is_after_break = wait is some(long) and long >= shortest_break
    var stroke = Stroke { change, times: List.filled(change.inserted.size, change.at) }
    if wait is some(length) and length >= pause and not is_after_break { stroke.pauses.push(0) }
    is_after_paste = strokes.last()?.change.kind == :pasted and not pasting.sequels.has(index)
    is_apart = is_after_break or is_after_paste or pasting.seams.has(index)
    add_stroke(edit strokes, stroke, is_apart)
  }

  strokes
}

fn add_stroke(edit strokes: List<Stroke>, take next: Stroke, is_apart: Bool) {
  spec before = changes_of(old strokes)
  spec change = (old next).change
  claim if all_fit(before) and fits(text_after(before), change) {
    add_up_to(changes_of(strokes), edited(text_after(before), change))
  }

  stage = if strokes.is_empty() { none } else { some(strokes[strokes.size - 1].change.cut()) }
  if not is_apart and not strokes.is_empty() and strokes[strokes.size - 1].absorb(next) {
    strokes[strokes.size - 1].note_edit(stage)
    spec earlier = before[..before.size - 1]
    spec joined = strokes[strokes.size - 1].change
    prove identical(changes_of(strokes), earlier + [joined])
    proof joining_keeps_the_text(text_after(earlier), before[before.size - 1], change, joined)
    return
  }

  prove identical(changes_of(strokes), before)
  strokes.push(next)
}

fn Stroke.note_edit(edit self, stage: TextSpan?) {
  claim identical(@change, old @change)

  @edit_count += 1
  if stage is some(taken) and taken.start < taken.end { @stages.push(taken) }
}

// Parts a run of typing in two, of which the first has `count` characters.
pub fn Stroke.split_at(self, count: Size) -> (Stroke, Stroke) {
  front = Stroke {
    change: Edit { ..@change, inserted: @change.inserted[..count] },
    times: @times[..count],
    pauses: @pauses.filter(offset => offset < count),
  }

  back = Stroke {
    change: Edit {
      ..@change,
      at: @times[count],
      position: @change.position + count,
      inserted: @change.inserted[count..],
    },
    times: @times[count..],
    pauses: @pauses.filter_map(offset => Size.of(offset - count)),
  }

  (front, back)
}

fn is_typing(change: Edit) -> Bool { change.kind == :typed and change.removed.is_empty() }
fn is_deleting(change: Edit) -> Bool { change.kind == :typed and change.inserted.is_empty() }

// How long the student waited before typing, or none if they moved the caret or didn't type.
fn wait_in_place(previous: Edit, next: Edit) -> Duration? {
  if not is_typing(next) or next.position != previous.caret_after() { return none }
  next.at - previous.at
}

fn pause_length(changes: [Edit]) -> Duration {
  var waits = List<Duration>()
  for index in 1..changes.size {
    if wait_in_place(changes[index - 1], changes[index]) is some(wait) { waits.push(wait) }
  }

  if waits.is_empty() { return shortest_pause }
  waits.sort()
  max(shortest_pause, waits[(waits.size - 1) / 2] * usual_waits_per_pause)
}

// Makes `next` part of this stroke, and returns true, if it carries straight on from it.
fn Stroke.absorb(edit self, next: Stroke) -> Bool {
  claim if result {
    joins(old @change, next.change, @change)
  } else {
    identical(@change, old @change)
  }

  change = next.change
  is_more = @change.kind == change.kind
    and change.kind != :suggested
    and @change.removed.is_empty()
    and change.removed.is_empty()
  if is_more and change.position == @change.caret_after() {
    for offset in next.pauses { @pauses.push(@change.inserted.size + offset) }
    @change.inserted.extend(change.inserted)
    @times.extend(next.times)
    return true
  }

  // Undo brings back what the Delete key took from right to left.
  if is_more and change.kind == :pasted and change.position == @change.position {
    @change.inserted.replace_range(0, 0, change.inserted)
    @times.extend(next.times)
    return true
  }

  if not is_deleting(@change) { return false }
  if change.kind == :pasted { return undo_part(edit @change, change) }
  if not is_deleting(change) { return false }
  if change.position == @change.position {
    @change.removed.extend(change.removed)
  } else if change.position + change.removed.size == @change.position {
    @change.position = change.position
    @change.removed.replace_range(0, 0, change.removed)
  } else {
    return false
  }

  true
}

// Shortens a deletion, and returns true, if the paste puts one end of it back where it was.
fn undo_part(edit deletion: Edit, paste: Edit) -> Bool {
  (size, back) = (deletion.removed.size, paste.inserted.size)
  if paste.position != deletion.position or not paste.removed.is_empty() or back >= size {
    return false
  }

  // Pasting "until" in place of "untill" is an attempt at the word.
  words = deletion.removed.split_where(char => char.is_space()).count(run => not run.is_empty())
  if back > 1 and words == 1 and paste.inserted.all(page.is_word_letter) { return false }

  if deletion.removed[..back] == paste.inserted {
    deletion.position += back
    deletion.removed.remove_range(0, back)
  } else if deletion.removed[size - back..] == paste.inserted {
    deletion.removed.truncate(size - back)
  } else {
    return false
  }

  true
}
