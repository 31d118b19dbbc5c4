// Notices when a whole sentence has been deleted. It looks only at what's struck out on the page,
// so it doesn't matter in how many pieces the sentence went, or in what order. If other words were
// in the way, it takes hindsight, which is rewrites.stet's job.
import ./page { Cell, EpisodeId, Page, Span }

// Wiping out fewer words than this, before there's a full stop, is just going back to mend one.
pub const words_in_an_unfinished_sentence = 3

// Returns the episodes of the sentences that have no word left, now that this span is struck out.
pub fn deleted_with(draft: Page, struck: Span) -> List<EpisodeId> {
  hole = draft.widen(struck, cell => cell.is_struck or not page.is_word_letter(cell.char))
  cells = draft.in_span(hole)
  start = if hole.start == 0 { 0 } else { (cells.find_where(is_stop) else return []) + 1 }
  end = if cells.find_last_where(is_stop) is some(stop) { stop + 1 } else { 0 }

  // A lone word that's deleted without its full stop is being retried.
  var deleted = episodes_in(cells[start..end])
  has_lost_stop = cells[start..end].any(cell => cell.is_struck and is_stop(cell))
  if word_count(cells[start..end]) == 1 and not has_lost_stop { deleted.clear() }

  unfinished = cells[end..]
  if hole.end == draft.cells.size and word_count(unfinished) >= words_in_an_unfinished_sentence {
    deleted.extend(episodes_in(unfinished))
  }

  deleted
}

pub fn is_ending(char: Char) -> Bool { char is '.' | '!' | '?' | '…' | '\n' }
fn is_stop(cell: Cell) -> Bool { is_ending(cell.char) }

// Scrap has no episodes, but it was words too.
fn word_count(cells: [Cell]) -> Int {
  episodes_in(cells).size + cells.chunks_by(cell => cell.is_scrap).count(run => run[0].is_scrap)
}

fn episodes_in(cells: [Cell]) -> List<EpisodeId> {
  Set.of(cells.filter_map(cell => cell.episode)).keys()
}
