part of strokes

proof fn idle_edits_can_go(history: [Edit]) {
  claim if all_fit(history) {
    add_up_to(history.filter(change => change.removed != change.inserted), text_after(history))
  }

  if history.last() is some(last) {
    earlier = history[..history.size - 1]
    idle_edits_can_go(earlier)
    edits.one_more_edit(earlier.filter(change => change.removed != change.inserted), last)
  }
}

spec fn is_edit(change: Edit, position: Int, removed: [Char], inserted: [Char]) -> Bool {
  change.position == position and change.removed == removed and change.inserted == inserted
}

// The ways for two edits to make one: adding at either end, Delete, Backspace, and Undo at either
// end.
spec fn joins(first: Edit, next: Edit, both: Edit) -> Bool {
  at = first.position
  is_typing_on = first.removed.is_empty()
    and is_edit(next, at + first.inserted.size, [], next.inserted)
    and is_edit(both, at, [], first.inserted + next.inserted)
  is_in_front = first.removed.is_empty()
    and is_edit(next, at, [], next.inserted)
    and is_edit(both, at, [], next.inserted + first.inserted)
  is_delete =
    is_edit(next, at, next.removed, []) and is_edit(both, at, first.removed + next.removed, [])
  is_backspace = is_edit(next, at - next.removed.size, next.removed, [])
    and is_edit(both, next.position, next.removed + first.removed, [])
  undoes_start = first.removed == next.inserted + both.removed
    and is_edit(both, at + next.inserted.size, both.removed, [])
  undoes_end = first.removed == both.removed + next.inserted and is_edit(both, at, both.removed, [])
  is_undo = is_edit(next, at, [], next.inserted) and (undoes_start or undoes_end)
  is_typing_on
    or is_in_front
    or (first.inserted.is_empty() and (is_delete or is_backspace or is_undo))
}

proof fn joining_keeps_the_text(text: [Char], first: Edit, next: Edit, both: Edit) {
  require joins(first, next, both)
  claim if fits(text, first) and fits(edited(text, first), next) {
    fits(text, both) and edited(text, both) == edited(edited(text, first), next)
  }
}
