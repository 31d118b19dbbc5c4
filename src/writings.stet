// What a stroke has just put on the page.
import ./edits { Kind }
import ./ledger { Serial }
import ./page { Page, Span, Word }

pub data Writing {
  span: Span,
  gap: Span,  // It also covers the deleted text and spaces around the span.
  kind: Kind,
  first: Serial,
  times: List<KeyTime>,
}

// The two differ if the clock was set back. An attempt begins by the first and ends by the second,
// so that no use can seem to follow a fight that came later in the log.
pub data KeyTime { shown: Moment, latest: Moment }

// The words that are being read again, on the page that this has just been written on.
pub data Scene { page: read Page, words: [Word], writing: read Writing }

// For reading words again when nothing has been written.
pub fn nothing() -> Writing {
  nowhere = Span { start: 0, end: 0 }
  Writing { span: nowhere, gap: nowhere, kind: :typed, first: 0, times: [] }
}

// The cell at this index has to be in the span.
pub fn Writing.serial_at(self, index: Size) -> Serial { @first + (index - @span.start) }

pub fn Writing.times_of(self, word: Word) -> List<KeyTime> {
  word.indexes.filter(index => @span.has(index)).map(index => @times[index - @span.start])
}

pub fn Writing.touches(self, word: Word) -> Bool { word.indexes.any(index => @span.has(index)) }
