// Every character that was ever on the page, and what became of it in the end.
import ./edits { Edit, all_fit, text_after }
import ./strokes { Stroke, changes_of }

part proofs/ledger

// Characters are numbered in the order that they were written. So a serial also serves as a time:
// the one just before that character was written.
pub type Serial = Size

// `behind` is the character that the deleted passage followed.
data Deletion { at: Serial, behind: Serial? }

// With this stroke, deleted characters went on in copies of them that had been pasted before.
pub data Transfer { stroke: Size, pairs: List<(Serial, Serial)> }

pub type Ledger {
  pub readonly chars: List<Char>,
  deletions: Map<Serial, Deletion> = Map(),
  copies: Map<Serial, Serial> = Map(),  // What was moved lives on in its last copy.
  pub readonly final: List<Serial> = [],
}
  claim is_accounted_for(@chars.size, @final, @deletions)
  claim every original, pasted in @copies { is_move(@chars, @deletions, original, pasted) }

// Only a character that was deleted can come back, and only as the same character.
spec fn is_move(
  chars: [Char],
  deletions: Map<Serial, Deletion>,
  original: Serial,
  pasted: Serial,
) -> Bool {
  deletions.has(original)
    and max(original, pasted) < chars.size
    and chars[original] == chars[pasted]
}

// Each character that was written is either in the text, once, or else has been deleted.
spec fn is_accounted_for(written: Int, text: [Serial], deletions: Map<Serial, Deletion>) -> Bool {
  (every serial: Serial {
    text.has(serial) == (serial < written and not deletions.has(serial))
  })
    and (every serial: Serial {
      if deletions.has(serial) { serial < written }
    })
    and every later in 0..text.size {
      every earlier in 0..later { text[earlier] != text[later] }
    }
}

spec fn written_in(history: [Stroke]) -> [Char] {
  history.flat_map(stroke => stroke.change.inserted)
}

spec fn spells(serials: [Serial], chars: [Char], text: [Char]) -> Bool {
  serials.size == text.size and every index in 0..text.size {
    serials[index] < chars.size and chars[serials[index]] == text[index]
  }
}

// Shows `visit` each stroke in turn. It gets how many came before, the stroke, and the text and the
// time just before it. Returns the final text.
pub fn replay(history: [Stroke], visit: fn(Size, Stroke, [Serial], Serial)) -> List<Serial> {
  // It agrees with edits.replay, at the end and at each visit.
  spec changes = changes_of(history)
  claim if all_fit(changes) { spells(result, written_in(history), text_after(changes)) }
  claim before show(done, stroke, text, now, _) {
    done < history.size
      and stroke.change == changes[done]
      and now == written_in(history[..done]).size
      and if all_fit(changes) {
        spells(text, written_in(history[..done]), text_after(changes[..done]))
      }
  }

  var text = List<Serial>(), now: Serial = 0
  for done, stroke in history {
    invariant now == written_in(history[..done]).size
    invariant if all_fit(changes) {
      spells(text, written_in(history[..done]), text_after(changes[..done]))
    }

    change = stroke.change
    show(done, stroke, text, now, visit)
    splice(edit text, change, now)
    now += change.inserted.size
  }

  text
}

// A claim can speak of this function's calls, and not of a closure's.
fn show(
  done: Size,
  stroke: Stroke,
  text: [Serial],
  now: Serial,
  visit: fn(Size, Stroke, [Serial], Serial),
) {
  visit(done, stroke, text, now)
}

fn splice(edit text: List<Serial>, change: Edit, now: Serial) {
  claim is_spliced(old text, change, now, text)

  text.replace_range(change.position, change.position + change.removed.size, added(change, now))
}

fn added(change: Edit, now: Serial) -> List<Serial> {
  List.filled_by(change.inserted.size, offset => Serial(now + offset))
}

pub fn Ledger.new(history: [Stroke], transfers: [Transfer] = []) -> Ledger {
  spec changes = changes_of(history)
  claim result.chars == written_in(history)
  claim if transfers.is_empty() and changes.all(change => change.kind != :pasted) {
    result.copies.is_empty()
  }

  claim if all_fit(changes) { spells(result.final, result.chars, text_after(changes)) }

  var book = Ledger { chars: [] }
  by_stroke = transfers.group_by(transfer => transfer.stroke)
  var cuts = Map<List<Char>, List<Serial>>(), moves = List<(Serial, Serial)>()
  for done, stroke in history {
    invariant if all_fit(changes) {
      spells(book.final, written_in(history[..done]), text_after(changes[..done]))
    }

    invariant every text, cut in cuts { book.is_cut(cut, text) }
    invariant if transfers.is_empty() and changes.all(change => change.kind != :pasted) {
      moves.is_empty()
    }

    (change, now) = (stroke.change, book.chars.size)

    // Spaces are left out, since a cut and the tidying up after it may be one stroke.
    cut = book.without_spaces(book.final[change.position..change.position + change.removed.size])
    spec before = book.final
    book.record(change)
    proof one_more_stroke(history, done, before, book.final)
    cuts[book.chars_of(cut)] = cut
    if by_stroke.get(done) is some(here) { moves.append(book.moves_in(here)) }
    if change.kind == :pasted { moves.append(book.paste_back(edit cuts, added(change, now))) }
  }

  book.copies = book.last_copies(moves)
  book
}

spec fn Ledger.is_cut(self, cut: [Serial], text: [Char]) -> Bool {
  spells(cut, @chars, text) and every serial in cut { @deletions.has(serial) }
}

// Uses up the cut that has this text, and pairs each of its characters with its copy.
fn Ledger.paste_back(
  self,
  edit cuts: Map<List<Char>, List<Serial>>,
  paste: [Serial],
) -> List<(Serial, Serial)> {
  proved require every text, cut in cuts { @is_cut(cut, text) }
  claim every text, cut in cuts { @is_cut(cut, text) }
  claim every move in result { is_move(@chars, @deletions, move.0, move.1) }

  pasted = @without_spaces(paste)
  originals = cuts.swap_remove(@chars_of(pasted)) else return []
  List.filled_by(originals.size, index => (originals[index], pasted[index]))
}

// A sentence may move and leave its stop or a space behind.
fn Ledger.moves_in(self, transfers: [Transfer]) -> List<(Serial, Serial)> {
  claim every move in result { is_move(@chars, @deletions, move.0, move.1) }

  pairs = transfers.flat_map(transfer => transfer.pairs)
  pairs.filter(pair => @deletions.has(pair.0) and @chars[pair.0] == @chars[pair.1])
}

fn Ledger.last_copies(self, moves: [(Serial, Serial)]) -> Map<Serial, Serial> {
  proved require every move in moves { is_move(@chars, @deletions, move.0, move.1) }
  claim every original, pasted in result { is_move(@chars, @deletions, original, pasted) }

  var copies = Map<Serial, Serial>()
  for (original, pasted) in reverse moves { copies[original] = copies.get(pasted) else pasted }
  copies
}

fn Ledger.record(edit self, change: Edit) {
  claim @chars == old @chars + change.inserted
  claim is_spliced(old @final, change, old @chars.size, @final)
  claim every serial: Serial {
    @deletions.has(serial)
      == ((old @deletions).has(serial)
        or (old @final)[change.position..change.position + change.removed.size].has(serial))
  }

  (start, now) = (change.position, @chars.size)
  spec before = @final
  spec deleted = @deletions
  deletion = Deletion { at: now, behind: @final.get(start - 1) }
  note_all(edit @deletions, @final[start..start + change.removed.size], deletion)
  splice(edit @final, change, now)
  @chars.extend(change.inserted)
  proof splicing_keeps_account(before, deleted, change, now, @final, @deletions)
}

fn note_all(edit deletions: Map<Serial, Deletion>, removed: [Serial], deletion: Deletion) {
  claim every serial: Serial {
    deletions.has(serial) == ((old deletions).has(serial) or removed.has(serial))
  }

  for serial in removed { deletions[serial] = deletion }
}

pub fn Ledger.chars_of(self, text: [Serial]) -> List<Char> { text.map(serial => @chars[serial]) }

fn Ledger.without_spaces(self, text: [Serial]) -> List<Serial> {
  text.filter(serial => not @chars[serial].is_space())
}

fn Ledger.last_copy(self, serial: Serial) -> Serial { @copies.get(serial) else serial }

pub spec fn Ledger.has_gone(self, serial: Serial) -> Bool {
  @deletions.has(@copies.get(serial) else serial)
}

// When the character left the page for good, or none if it's in the final text.
pub fn Ledger.gone_at(self, serial: Serial) -> Serial? {
  // It has gone just when neither it nor a pasted copy of it is in the final text.
  spec is_pasted_back = @copies.get(serial) is some(pasted) and @final.has(pasted)
  claim if serial < @chars.size { (result is none) == (@final.has(serial) or is_pasted_back) }
  claim if @final.has(serial) { result is none }
  claim (result is not none) == @has_gone(serial)

  @deletions.get(@last_copy(serial))?.at
}

// The final text, from where this character's passage was deleted.
pub fn Ledger.final_text_from(self, deleted: Serial) -> [Serial] {
  var serial = @last_copy(deleted)
  while @deletions.get(serial) is some(deletion) {
    behind = deletion.behind else return @final
    serial = @last_copy(behind)
  }

  position = @final.find(serial) else panic("what was never deleted is in the final text")
  @final[position + 1..]
}
