// Says which new words carry on the episodes of the deleted ones whose place they took. The rules
// are in retyping.stet and echoes.stet. This reads the page for them, and keeps track of the
// choices that a later reading may have to make differently.
import ./echoes { Rival }
import ./episodes { Attempt }
import ./handovers { Handovers }
import ./ledger { Serial }
import ./lexicon { Lexicon }
import ./mends
import ./page { Cell, EpisodeId, Page, Span, Word, has_lost_letters }
import ./retyping { Gap, Pairing }
import ./sequels { Sequel }
import ./trails { Trails }
import ./writings { Scene, Writing }

pub type Successors {
  known: read Lexicon,
  flagged: read Set<Text>,  // The spellings that the log flags.
  late: Late,
  wiped_first: Set<EpisodeId> = Set(),  // The words that their latest deletion began with.
  rivals: List<(Serial, Rival)> = [],   // Each with its first letter.

  // Each deleted word that went on in the next sentence, with the stop that it crossed.
  crossings: List<(EpisodeId, Serial)> = [],
}

// What it takes an earlier reading to show.
pub data Late {
  // By its first letter, all the tries at each rival that its first try didn't settle.
  mends: Map<Serial, List<Attempt>> = Map(),

  dead_ends: Set<Serial> = Set(),  // No word crosses these stops, since what follows is deleted.
}

// The deleted words at a gap, and the places of the new ones among the words that are being read.
data Candidates { deleted: [EpisodeId], new: [Int], gap: Gap }

pub fn Successors.new(take late: Late, flagged: Set<Text>, known: Lexicon) -> Successors {
  Successors { known, flagged, late }
}

// `taken` has just been struck out. If that only bit into its first word, the next one counts too.
pub fn Successors.note_wipe(edit self, draft: Page, struck: Span, taken: [Cell]) {
  var ids = taken.filter_map(cell => cell.episode)
  ids.dedup()
  is_bitten = draft.cells.get(struck.start - 1)?.episode == ids.first()
  for id in ids { _ = @wiped_first.swap_remove(id) }
  @wiped_first.extend(ids.first_items(if is_bitten { 2 } else { 1 }))
}

// The first word that's typed after a wipe may turn out to put right the word that the wipe began
// with, however many others go and come.
pub fn Successors.links_after_wipe(
  self,
  draft: Page,
  writing: Writing,
  followed: Trails,
) -> List<Sequel> {
  wiped = draft.struck_episodes(writing.gap).filter(id => @wiped_first.has(id))
  if wiped.is_empty() { return [] }
  letter = writing.serial_at(start_of_first_word(draft.cells, writing.span) else return [])
  wiped.map(id => Sequel { earlier: followed.latest_attempt(id), letter, link: :first_after_wipe })
}

// Letters that only carry on an older word don't count.
fn start_of_first_word(cells: [Cell], span: Span) -> Size? {
  before = cells[..span.start].last_where(cell => not cell.is_struck)
  var is_in_word = before?.episode is not none
  for index in span.start..span.end {
    if page.is_word_letter(cells[index].char) and not is_in_word { return index }
    is_in_word = is_in_word and page.is_word_char(cells[index].char)
  }

  none
}

// Gives the new words the episodes of the deleted words that they retry or replace.
pub fn Successors.continue_deleted(
  edit self,
  edit heirs: [EpisodeId?],
  scene: Scene,
  respaced: Set<EpisodeId>,
  followed: Trails,
  moved: Handovers,
) {
  claim every number, heir in old heirs {
    if heir is some(id) and not has_lost_letters(scene.page.cells, scene.writing.gap, id) {
      heirs[number] == id
    }
  }

  Scene { page: draft, words, writing } = scene
  struck = draft.struck_episodes(writing.gap).difference(respaced)
  var new = List<Int>(), bitten = List<Int>(), standing = Set<EpisodeId>()
  for number, word in words {
    invariant every place in new { 0 <= place < heirs.size and heirs[place] is none }
    invariant every place in bitten {
      0 <= place < heirs.size and heirs[place] is some(id) and struck.has(id)
    }

    standing.extend(word.indexes.filter_map(index => draft.cells[index].episode))
    match heirs[number] {
      none => new.push(number)
      some(id) => if struck.has(id) and writing.touches(word) { bitten.push(number) }
    }
  }

  deleted =
    struck.keys().filter(id => not standing.has(id) and followed.episodes[id].fate != :rewritten)
  end = end_of_sentence(draft, deleted, writing)
  stop = end.map(index => writing.serial_at(index))
  in_sentence = new.count(number => not (end is some(index) and index < words[number].indexes[0]))
  if stop is some(serial) and @late.dead_ends.has(serial) { new.truncate(in_sentence) }
  gap = Gap { partly_deleted: bitten.size, in_sentence }
  pairing = @pair(Candidates { deleted, new, gap }, scene, followed, moved)
  for place, number in new {
    heirs[number] = pairing.predecessors[place].map(was => deleted[was])
    if place >= in_sentence and heirs[number] is some(id) and stop is some(serial) {
      @crossings.push((id, serial))
    }
  }

  // In a rewording, it's chance that "Their dog ran" and "There was a storm" share some letters.
  if pairing.is_rewording {
    for number in bitten {
      id = heirs[number] else panic("a word that was bitten into has an episode")
      was = moved.last_try(id, followed)
      if not mends.survives_rewording(was, words[number].spelling, @known) { heirs[number] = none }
    }
  }
}

// The first new stop ends the deleted words' sentence, unless some of them followed a stop too.
fn end_of_sentence(draft: Page, deleted: [EpisodeId], writing: Writing) -> Size? {
  struck = draft.in_span(writing.gap).filter(cell => cell.is_struck)
  last = try struck.find_last_where(cell => cell.episode is some(id) and deleted.last() == id)
  if struck[..last].any(cell => cell.is_stop()) { return none }
  writing.span.start + (try draft.in_span(writing.span).find_where(cell => cell.is_stop()))
}

fn Successors.pair(
  edit self,
  candidates: Candidates,
  scene: Scene,
  followed: Trails,
  moved: Handovers,
) -> Pairing {
  Candidates { deleted, new, gap } = candidates
  gone = deleted.map(id => followed.episodes[id])
  spellings = new.map(number => episodes.normalize(scene.words[number].spelling))
  var rivals = List<(Serial, Rival)>()
  pairing = echoes.pair(gone, spellings, gap, @known, (was, now) => {
    Word { spelling, indexes } = scene.words[new[now]]
    var rival = Rival {
      deleted: gone[was],
      tries: [Attempt { spelling, is_finished: true, is_flagged: @flagged.has(spelling) }],
      is_first_after_wipe: now == 0 and @wiped_first.has(deleted[was]),
    }

    rival.deleted.attempts[gone[was].attempts.size - 1] = moved.last_try(deleted[was], followed)
    if indexes.first_where(index => scene.writing.span.has(index)) is some(index) {
      letter = scene.writing.serial_at(index)
      rivals.push((letter, rival))
      if @late.mends.get(letter) is some(tries) { rival.tries = tries }
    }

    rival
  })

  @rivals.append(rivals)
  pairing
}

// These two are asked once the log has been read.
pub fn Successors.late_mends(self, followed: Trails) -> Map<Serial, List<Attempt>> {
  var found = Map<Serial, List<Attempt>>()
  for (letter, rival) in @rivals {
    origin = followed.origins[letter] else panic("a word's letter is written for an attempt")
    tries = followed.tries_from(origin)
    if rival.is_changed_by(tries, @known) { found[letter] = tries }
  }

  found
}

pub fn Successors.dead_ends(self, followed: Trails) -> Set<Serial> {
  lost = @crossings.filter(crossing => followed.episodes[crossing.0].fate == :rewritten)
  Set.of(lost.map(crossing => crossing.1))
}
