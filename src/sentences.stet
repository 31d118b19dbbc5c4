// Notices when a whole sentence has been deleted. It looks only at what's struck out on the page,
// so it doesn't matter in how many pieces the sentence went, or in what order. If other words were
// in the way, it takes hindsight, which is rewrites.stet's job.
import ./page { Cell, EpisodeId, Page, Span }

// Wiping out fewer words than this, before there's a full stop, is just going back to mend one.
pub const words_in_an_unfinished_sentence = 3

// Returns the sentences that have no word left, now that this span is struck out.
pub fn deleted_with(draft: Page, struck: Span) -> Span {
  hole = draft.widen(struck, cell => cell.is_struck or not page.is_word_letter(cell.char))
  part = deleted_part(draft.in_span(hole), hole.start == 0, hole.end == draft.cells.size)
  Span { start: hole.start + part.start, end: hole.start + part.end }
}

// A hole's first and last sentences have words outside it, unless it reaches the essay's edge.
fn deleted_part(hole: [Cell], is_at_start: Bool, is_at_end: Bool) -> Span {
  start = if is_at_start {
    0
  } else {
    (hole.find_where(cell => cell.is_stop()) else return Span { start: 0, end: 0 }) + 1
  }

  end = if hole.find_last_where(cell => cell.is_stop()) is some(stop) { stop + 1 } else { 0 }

  // A lone word that's deleted without its full stop is being retried.
  has_lost_stop = hole[start..end].any(cell => cell.is_struck and cell.is_stop())
  is_retry = not has_lost_stop and word_count(hole[start..end]) == 1
  has_unfinished = is_at_end and word_count(hole[end..]) >= words_in_an_unfinished_sentence
  Span {
    start: if is_retry { end } else { start },
    end: if has_unfinished { hole.size } else { end },
  }
}

pub fn episodes_of_each(cells: [Cell]) -> List<List<EpisodeId>> {
  cells.split_where(cell => cell.is_stop()).map(sentence => episodes_in(sentence))
}

// Scrap has no episodes, but it was words too.
fn word_count(cells: [Cell]) -> Int {
  episodes_in(cells).size + cells.chunks_by(cell => cell.is_scrap).count(run => run[0].is_scrap)
}

fn episodes_in(cells: [Cell]) -> List<EpisodeId> {
  Set.of(cells.filter_map(cell => cell.episode)).keys()
}
