// Matches pastes with the deletions that they bring back. What's brought back has to be a stroke of
// its own, and so does its return, or its text wouldn't be recognized.
import ./edits { Edit }
import ./page

// Both hold the indexes of edits.
pub data Pasting {
  seams: Set<Int> = Set(),    // These begin a stroke.
  sequels: Set<Int> = Set(),  // These carry on the Undo that came just before.
}

// A run of pastes that undoes `count` deletions, working back from the one at `last`.
data Undo { last: Int, count: Int }

pub fn find(changes: [Edit]) -> Pasting {
  var found = Pasting {}, start = 0
  var deletions = Map<Size, List<Int>>()  // By position, which is where Undo puts their text.
  for index, change in changes {
    if not change.removed.is_empty() { deletions.get_or_insert(change.position, []).push(index) }
    if change.kind != :pasted or index < start { continue }

    // An older deletion of the same text may be that of the sentence's original.
    if undoes_sentence_of_run(changes[..index], change) {
      start = index + 1
      continue
    }

    undo = if deletions.get(change.position) is some(here) {
      longest_undo(changes, here, index)
    } else {
      none
    }

    if undo is some(run) { found.add_undo(changes, run, index) }

    // A cut that's been made since the last paste may be pasted anywhere.
    cut = changes[start..index].find_last_where(earlier => earlier.removed == change.inserted)
    if cut is some(offset) and undo?.last != start + offset {
      found.seams.extend([start + offset, start + offset + 1])
    }

    // No deletion is undone twice.
    var spent = if undo is some(run) {
      List.filled_by(run.count, back => run.last - back)
    } else {
      List<Int>()
    }

    if undo is none and cut is some(offset) { spent.push(start + offset) }
    for at in spent { deletions[changes[at].position].retain(other => other != at) }

    start = index + (undo?.count else 1)
  }

  found
}

fn Pasting.add_undo(edit self, changes: [Edit], undo: Undo, first_paste: Int) {
  // Each run of deleting comes back as a stroke of its own.
  for back in 1..undo.count {
    if is_one_run(changes[undo.last - back..][..2]) { @sequels.add(first_paste + back) }
  }

  // An Undo that comes straight after one run of deleting just shortens that.
  (start, end) = (undo.last + 1 - undo.count, undo.last + 1)
  if end < first_paste or not is_one_run(changes[start..end]) {
    @seams.extend([start, end, first_paste])
  }
}

// The paste puts back a sentence at one end of the run of deleting that has just been made, which
// took more besides.
fn undoes_sentence_of_run(earlier: [Edit], paste: Edit) -> Bool {
  if earlier.last()?.position != paste.position or not paste.inserted.any(page.is_ending) {
    return false
  }

  size = paste.inserted.size
  var run = List<Char>()
  for deletion in reverse earlier {
    if not deletion.inserted.is_empty() or run.size > size { break }
    if deletion.removed == paste.inserted { return false }
    if deletion.position == paste.position + run.size {
      run.extend(deletion.removed)
    } else if deletion.position == paste.position {
      run.replace_range(0, 0, deletion.removed)
    } else {
      break
    }
  }

  run.size > size
    and (run.first_items(size) == paste.inserted or run.last_items(size) == paste.inserted)
}

fn is_one_run(deletions: [Edit]) -> Bool {
  for index in 1..deletions.size {
    if not deletions[index].starts_at(deletions[index - 1].position) { return false }
  }

  true
}

// Of two that are as long, returns the later.
fn longest_undo(changes: [Edit], deletions: [Int], first_paste: Int) -> Undo? {
  var best: Undo? = none
  for last in reverse deletions {
    var count = 0
    while count <= last
        and first_paste + count < changes.size
        and undoes(changes[first_paste + count], changes[last - count]) {
      count += 1
    }

    if count > (best?.count else 0) { best = Undo { last, count } }
  }

  best
}

fn undoes(paste: Edit, deletion: Edit) -> Bool {
  paste.position == deletion.position
    and paste.kind == :pasted
    and paste.inserted == deletion.removed
}
