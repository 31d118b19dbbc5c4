// Text that's moved, or brought back by Undo, keeps its episodes. A second copy gets new ones.
import ./edits { Edit }
import ./ledger { Serial }
import ./page { Cell, EpisodeId, Page }
import ./trails { Trails }

pub type Cuts {
  by_letters: Map<List<Char>, Cut> = Map(),  // Each deleted passage, in case it's pasted back.
  text_size: Int = 0,                        // Before the stroke that's being applied.
}

// The episodes of its letters, where it stood, and when it went.
data Cut { episodes: List<EpisodeId?>, place: Place, at: Serial }

// How many characters are on each side.
data Place { before: Int, after: Int }

pub fn Cuts.new() -> Cuts { Cuts {} }

// It has to be told of every change, once that has been applied.
pub fn Cuts.note_applied(edit self, change: Edit) {
  @text_size += change.inserted.size - change.removed.size
}

pub fn Cuts.remember(edit self, cells: [Cell], deletion: Edit, now: Serial) {
  cut = letters(cells)
  @by_letters[cut.map(cell => cell.char)] = Cut {
    episodes: cut.map(cell => cell.episode),
    place: @place_of(deletion),
    at: now,
  }
}

// Gives the pasted cells the episodes that they bring back, and returns those. Returns none if no
// such text was cut.
pub fn Cuts.restore(
  self,
  edit pasted: [Cell],
  paste: Edit,
  draft: Page,
  followed: Trails,
) -> Set<EpisodeId>? {
  claim page.is_same_writing(pasted, old pasted)

  cut = try @by_letters.get(letters(pasted).map(cell => cell.char))
  var returning = Set.of(cut.episodes.filter_map(episode => episode))
  for cell in draft.cells {
    if not cell.is_struck and cell.episode is some(id) { _ = returning.swap_remove(id) }
  }

  // Once a word has been written again, only Undo brings back what it lost before. That finds the
  // text as the cut left it, so the word's sentence would be back already.
  is_in_place = @place_of(paste) == cut.place
  for origin in followed.origins[cut.at..] {
    id = origin?.episode else continue
    if not is_in_place or followed.episodes[id].fate == :rewritten { _ = returning.swap_remove(id) }
  }

  var next = 0
  for edit cell in pasted {
    if not page.is_word_letter(cell.char) { continue }
    if cut.episodes[next] is some(id) and returning.has(id) { cell.episode = id }
    next += 1
  }

  returning
}

fn Cuts.place_of(self, change: Edit) -> Place {
  Place { before: change.position, after: @text_size - change.cut().end }
}

fn letters(cells: [Cell]) -> List<Cell> { cells.filter(cell => page.is_word_letter(cell.char)) }
