// When a sentence moves into a copy, its words go on in the copy's. They're only joined up once the
// log has been read, so until then this remembers which tries a copy's words stand for.
import ./episodes { Attempt }
import ./ledger { Serial }
import ./moves { Move }
import ./page { Cell, EpisodeId }
import ./sequels { Sequel }
import ./trails { Origin, Trails }

pub type Handovers {
  // For each word of a copy that a sentence has moved into, its original's latest attempt.
  originals: Map<Origin, Attempt> = Map(),
  awaited: Map<Serial, Attempt> = Map(),  // The same, by its first letter, until it's pasted.
}

pub fn Handovers.new() -> Handovers { Handovers {} }

// `cells` are the original's. Returns the link from each of its words to the copy's.
pub fn Handovers.add(edit self, move: Move, cells: [Cell], followed: Trails) -> List<Sequel> {
  var links = List<Sequel>(), last: EpisodeId? = none
  for offset, cell in cells.filter(cell => not cell.is_struck) {
    if cell.episode is some(id) and id != last {
      letter = move.transfer.pairs[offset].1
      links.push(Sequel { earlier: followed.latest_attempt(id), letter, link: :copied })
      original = @last_try(id, followed)
      if original.kind != :pasted { @note_original(letter, original, followed) }
      last = id
    }
  }

  links
}

// The paste that has just been read may have had the copies that were awaited.
pub fn Handovers.note_paste(edit self, followed: Trails) {
  for letter, original in replace(edit @awaited, Map()) {
    @note_original(letter, original, followed)
  }
}

fn Handovers.note_original(edit self, letter: Serial, original: Attempt, followed: Trails) {
  if followed.origins.get(letter) is some(some(pasted)) {
    @originals[pasted] = original
  } else {
    @awaited[letter] = original
  }
}

// A word's latest attempt, or if it's just a copy that a word has moved into, that word's.
pub fn Handovers.last_try(self, id: EpisodeId, followed: Trails) -> Attempt {
  @originals.get(followed.latest_attempt(id)) else followed.episodes[id].latest()
}
