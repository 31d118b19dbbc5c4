// The edits that an editor records, and the text that they add up to.

// A flag is the spelling checker's underline. It replaces a word with itself.
pub type Kind = typed | pasted | suggested | flagged

// Replaces `removed` with `inserted`, at a position that counts Unicode code points from 0.
pub data Edit {
  at: Moment,
  kind: Kind,
  position: Size,
  removed: List<Char> = [],
  inserted: List<Char> = [],
}

// A range of positions in the text, as it stood at one time.
pub data TextSpan { start: Size, end: Size }

pub fn TextSpan.has(self, position: Int) -> Bool { @start <= position < @end }

// What it takes out of the text.
pub fn Edit.cut(self) -> TextSpan {
  TextSpan { start: @position, end: @position + @removed.size }
}

pub fn Edit.caret_after(self) -> Int { @position + @inserted.size }

// Whether it can be made by typing, Backspace or Delete, without moving the caret.
pub fn Edit.starts_at(self, caret: Int) -> Bool {
  caret == @position or caret == @position + @removed.size
}

// The edit at this index is about text that wasn't there.
pub data Misfit { index: Size }

pub spec fn fits(text: [Char], change: Edit) -> Bool {
  end = change.position + change.removed.size
  end <= text.size and text[change.position..end] == change.removed
}

pub spec fn edited(text: [Char], change: Edit) -> [Char] {
  if not fits(text, change) { return text }
  text[..change.position] + change.inserted + text[change.position + change.removed.size..]
}

pub spec fn text_after(edits: [Edit]) -> [Char] {
  last = edits.last() else return []
  edited(text_after(edits[..edits.size - 1]), last)
}

pub spec fn all_fit(edits: [Edit]) -> Bool {
  every index in 0..edits.size { fits(text_after(edits[..index]), edits[index]) }
}

// Whether these edits all fit, and make this text of an empty page.
pub spec fn add_up_to(edits: [Edit], text: [Char]) -> Bool {
  all_fit(edits) and text_after(edits) == text
}

pub proof fn one_more_edit(edits: [Edit], change: Edit) {
  claim text_after(edits + [change]) == edited(text_after(edits), change)
  claim all_fit(edits + [change]) == (all_fit(edits) and fits(text_after(edits), change))
}

// Returns false if the edit doesn't fit the text.
fn apply(edit text: List<Char>, change: Edit) -> Bool {
  claim result == fits(old text, change)
  claim text == edited(old text, change)

  end = change.position + change.removed.size
  if end > text.size or text[change.position..end] != change.removed { return false }
  text.replace_range(change.position, end, change.inserted)
  true
}

// Returns the text that these edits make of an empty page.
pub fn replay(edits: [Edit]) -> List<Char> {
  claim succeeds == all_fit(edits)
  claim if succeeds { result == text_after(edits) }

  // No character is lost or made up.
  claim if succeeds {
    result.size == edits.sum(change => change.inserted.size - change.removed.size)
  }

  var text = List<Char>()
  for index, change in edits {
    if not apply(edit text, change) { fail Misfit { index } }
  }

  text
}
