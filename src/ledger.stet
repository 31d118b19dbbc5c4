// Every character that was ever on the page, and what became of it in the end.
import ./edits { Edit }
import ./strokes { Stroke }

// Characters are numbered in the order that they were written. So a serial also serves as a time:
// the one just before that character was written.
pub type Serial = Size

// `behind` is the character that the deleted passage followed.
data Deletion { at: Serial, behind: Serial? }

pub type Ledger {
  pub readonly chars: List<Char>,
  deletions: Map<Serial, Deletion> = Map(),
  copies: Map<Serial, Serial> = Map(),  // What was cut and pasted back lives on in its last copy.
  final: List<Serial> = [],
}

// Shows `visit` each change, with the text and the time just before it. Returns the final text.
pub fn replay(history: [Stroke], visit: fn(Edit, [Serial], Serial)) -> List<Serial> {
  var text = List<Serial>(), now: Serial = 0
  for stroke in history {
    change = stroke.change
    visit(change, text, now)
    text.replace_range(change.position, change.position + change.removed.size, added(change, now))
    now += change.inserted.size
  }

  text
}

fn added(change: Edit, now: Serial) -> List<Serial> {
  List.filled_by(change.inserted.size, offset => Serial(now + offset))
}

pub fn Ledger.new(history: [Stroke]) -> Ledger {
  var book = Ledger { chars: history.flat_map(stroke => stroke.change.inserted) }
  var cuts = Map<List<Char>, List<Serial>>(), moves = List<(Serial, Serial)>()
  book.final = replay(history, (change, text, now) => {
    removed = text[change.position..change.position + change.removed.size]
    for serial in removed {
      book.deletions[serial] = Deletion { at: now, behind: text.get(change.position - 1) }
    }

    // Spaces are left out, since a cut and the tidying up after it are one stroke.
    cut = book.without_spaces(removed)
    cuts[book.chars_of(cut)] = cut
    if change.kind != :pasted { return }
    pasted = book.without_spaces(added(change, now))
    originals = cuts.swap_remove(book.chars_of(pasted)) else return
    for index, original in originals { moves.push((original, pasted[index])) }
  })

  for (original, pasted) in reverse moves { book.copies[original] = book.last_copy(pasted) }
  book
}

pub fn Ledger.chars_of(self, text: [Serial]) -> List<Char> { text.map(serial => @chars[serial]) }

fn Ledger.without_spaces(self, text: [Serial]) -> List<Serial> {
  text.filter(serial => not @chars[serial].is_space())
}

fn Ledger.last_copy(self, serial: Serial) -> Serial { @copies.get(serial) else serial }

// When the character left the page for good, or none if it's in the final text.
pub fn Ledger.gone_at(self, serial: Serial) -> Serial? { @deletions.get(@last_copy(serial))?.at }

// The final text, from where this character's passage was deleted.
pub fn Ledger.final_text_from(self, deleted: Serial) -> [Serial] {
  var serial = @last_copy(deleted)
  while @deletions.get(serial) is some(deletion) {
    behind = deletion.behind else return @final
    serial = @last_copy(behind)
  }

  position = @final.find(serial) else panic("what was never deleted is in the final text")
  @final[position + 1..]
}
