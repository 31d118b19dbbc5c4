// Notices when a whole sentence has been deleted. It looks only at what's struck out on the page,
// so it doesn't matter in how many pieces the sentence went, or in what order. If other words were
// in the way, it takes hindsight, which is rewrites.stet's job.
import ./page { Cell, EpisodeId, Page, Span }

// Wiping out fewer words than this, before there's a full stop, is just going back to mend one.
pub const words_in_an_unfinished_sentence = 3

spec fn has_no_letter_left(cells: [Cell], start: Int, end: Int) -> Bool {
  0 <= start <= end <= cells.size and every index in start..end {
    cells[index].is_struck or not page.is_word_letter(cells[index].char)
  }
}

spec fn is_between_sentences(cells: [Cell], index: Int) -> Bool {
  index == 0 or (0 < index <= cells.size and cells[index - 1].is_stop())
}

spec fn has_two_words(cells: [Cell]) -> Bool {
  any one: EpisodeId {
    any two: EpisodeId { one != two and has_word(cells, one) and has_word(cells, two) }
  }
}

spec fn has_three_words(cells: [Cell]) -> Bool {
  any one: EpisodeId {
    any two: EpisodeId {
      any three: EpisodeId {
        one < two < three
          and has_word(cells, one)
          and has_word(cells, two)
          and has_word(cells, three)
      }
    }
  }
}

pub spec fn has_word(cells: [Cell], id: EpisodeId) -> Bool {
  any cell in cells { cell.episode == id }
}

// The sentence has no letter left. It has lost its stop too, or had two words and a stop, or had
// three words at the essay's end.
pub spec fn is_wiped_out(cells: [Cell], sentence: Span) -> Bool {
  Span { start, end } = sentence
  if not (start < end
      and has_no_letter_left(cells, start, end)
      and is_between_sentences(cells, start)) {
    return false
  }

  if cells[end - 1].is_stop() {
    return cells[end - 1].is_struck or has_two_words(cells[start..end])
  }

  end == cells.size
    and has_three_words(cells[start..end])
    and every index in start..end { not cells[index].is_stop() }
}

// The span is empty, or is whole sentences that have no letter left.
pub spec fn is_whole_and_gone(cells: [Cell], span: Span) -> Bool {
  has_no_letter_left(cells, span.start, span.end)
    and (span.start == span.end
      or (is_between_sentences(cells, span.start)
        and (span.end == cells.size or is_between_sentences(cells, span.end))))
}

pub spec fn overlaps(one: Span, other: Span) -> Bool {
  one.start < other.end and other.start < one.end
}

spec fn covers(outer: Span, inner: Span) -> Bool {
  outer.start <= inner.start and inner.end <= outer.end
}

// Returns the sentences that have no word left, now that this span is struck out.
pub fn deleted_with(draft: Page, struck: Span) -> Span {
  proved require has_no_letter_left(draft.cells, struck.start, struck.end)

  // No sentence that this deletion wipes out is missed, however its other pieces went.
  claim every sentence: Span {
    if is_wiped_out(draft.cells, sentence) and overlaps(sentence, struck) {
      covers(result, sentence)
    }
  }

  // No part of a sentence that's still on the page is taken for deleted.
  claim is_whole_and_gone(draft.cells, result)

  hole = hole_around(draft, struck)
  part = deleted_part(draft.in_span(hole), hole.start == 0, hole.end == draft.cells.size)
  prove every sentence: Span {
    if is_wiped_out(draft.cells, sentence) and overlaps(sentence, struck) {
      hole.start + part.start <= sentence.start and sentence.end <= hole.start + part.end
    }
  } by {
    lies_in_the_hole(draft.cells, hole, sentence)
  }

  Span { start: hole.start + part.start, end: hole.start + part.end }
}

// It has no letter left, and reaches to a letter or the essay's edge on each side.
spec fn is_hole(cells: [Cell], hole: Span) -> Bool {
  has_no_letter_left(cells, hole.start, hole.end)
    and (hole.start == 0 or is_live_letter(cells[hole.start - 1]))
    and (hole.end == cells.size or is_live_letter(cells[hole.end]))
}

fn is_live_letter(cell: Cell) -> Bool { not cell.is_struck and page.is_word_letter(cell.char) }

fn hole_around(draft: Page, struck: Span) -> Span {
  proved require has_no_letter_left(draft.cells, struck.start, struck.end)
  claim covers(result, struck) and is_hole(draft.cells, result)

  draft.widen(struck, cell => not is_live_letter(cell))
}

proof fn lies_in_the_hole(cells: [Cell], hole: Span, sentence: Span) {
  require is_hole(cells, hole), is_wiped_out(cells, sentence), overlaps(sentence, hole)
  claim covers(hole, sentence)
    and (hole.start == 0 or hole.start < sentence.start)
    and is_wiped_out(cells[hole.start..hole.end], Span {
      start: sentence.start - hole.start,
      end: sentence.end - hole.start,
    })
}

// A hole's first and last sentences have words outside it, unless it reaches the essay's edge.
fn deleted_part(hole: [Cell], is_at_start: Bool, is_at_end: Bool) -> Span {
  claim every sentence: Span {
    if is_wiped_out(hole, sentence)
        and (is_at_start or sentence.start > 0)
        and (is_at_end or hole[sentence.end - 1].is_stop()) {
      covers(result, sentence)
    }
  }

  claim result.start <= result.end <= hole.size
  claim if result.start < result.end {
    (if result.start == 0 { is_at_start } else { hole[result.start - 1].is_stop() })
      and (hole[result.end - 1].is_stop() or (is_at_end and result.end == hole.size))
  }

  start = if is_at_start {
    0
  } else {
    (hole.find_where(cell => cell.is_stop()) else return Span { start: 0, end: 0 }) + 1
  }

  end = if hole.find_last_where(cell => cell.is_stop()) is some(stop) { stop + 1 } else { 0 }

  // A lone word that's deleted without its full stop is being retried.
  has_lost_stop = hole[start..end].any(cell => cell.is_struck and cell.is_stop())
  is_retry = not has_lost_stop and word_count(hole[start..end]) == 1
  has_unfinished = is_at_end and word_count(hole[end..]) >= words_in_an_unfinished_sentence
  Span {
    start: if is_retry { end } else { start },
    end: if has_unfinished { hole.size } else { end },
  }
}

pub fn episodes_of_each(cells: [Cell]) -> List<List<EpisodeId>> {
  claim every ids in result {
    every id in ids { has_word(cells, id) }
  }

  claim every cell in cells {
    if cell.episode is some(id) and not cell.is_stop() {
      any ids in result { ids.has(id) }
    }
  }

  parts = cells.split_where(cell => cell.is_stop())
  prove every cell in cells {
    cell.is_stop() or any part in parts { part.has(cell) }
  }

  found = parts.map(sentence => episodes_in(sentence))

  found
}

// Scrap has no episodes, but it was words too.
fn word_count(cells: [Cell]) -> Int {
  claim if has_two_words(cells) { result >= 2 }
  claim if has_three_words(cells) { result >= 3 }

  episodes_in(cells).size + cells.chunks_by(cell => cell.is_scrap).count(run => run[0].is_scrap)
}

fn episodes_in(cells: [Cell]) -> List<EpisodeId> {
  claim every id: EpisodeId { result.has(id) == has_word(cells, id) }

  Set.of(cells.filter_map(cell => cell.episode)).keys()
}
