// Follows each word through one reading of a log. It records what was tried, and judges nothing.
// passes.stet says what comes before and after, and why a log may be read again.
import ./cuts { Cuts }
import ./deletions { DeletedSentences }
import ./edits { Edit, Kind, all_fit, edited, fits, text_after }
import ./episodes { Attempt }
import ./handovers { Handovers }
import ./inheritance { is_sole_holder }
import ./ledger { Serial }
import ./lexicon { Lexicon }
import ./mends
import ./moves { Move }
import ./page { Cell, EpisodeId, Page, Span, Word, has_lost_letters }
import ./rewrites { Scrap }
import ./sequels { Sequel }
import ./spacing { Respacing }
import ./strokes { Stroke }
import ./successors { Late, Successors }
import ./trails { Trails }
import ./writings { KeyTime, Scene, Writing }

pub type Tracker {
  known: read Lexicon,
  flagged: read Set<Text>,  // The spellings that the log flags.
  pub readonly page: Page,
  trails: Trails = Trails {},
  sequels: List<Sequel> = [],  // The episodes that may have to be joined in the end.
  latest: Moment? = none,      // The latest time that the log's clock has shown.

  // Each of these looks after one thing that can become of a deleted word.
  successors: Successors,                          // Another is typed in its place.
  cuts: Cuts = Cuts(),                             // It's pasted back.
  deleted: DeletedSentences = DeletedSentences(),  // It goes with its sentence.
  handovers: Handovers = Handovers(),              // It goes on in a copy of its sentence.
}

pub fn Tracker.joined_trails(self) -> Trails { @join(@sequels) }

// The same, for deciding which sentences were deleted. A retry doesn't keep its sentence if it has
// ended up opening one, which may well be a new one.
pub fn Tracker.trails_that_keep_sentences(self) -> Trails {
  openers = @page.opening_words()
  @join(
    @sequels.filter(
      sequel => sequel.link == :copied
        or not (@trails.origins[sequel.letter] is some(origin) and openers.has(origin.episode))
    )
  )
}

fn Tracker.join(self, joins: [Sequel]) -> Trails { sequels.join(@trails, joins, @known) }

pub fn Tracker.late_mends(self) -> Map<Serial, List<Attempt>> { @successors.late_mends(@trails) }
pub fn Tracker.dead_ends(self) -> Set<Serial> { @successors.dead_ends(@trails) }

// No word that's on the page is taken to have been removed, or to have gone with a sentence.
pub spec fn Tracker.keeps_what_shows(self) -> Bool {
  every cell in @page.cells {
    if not cell.is_struck and cell.episode is some(id) { @trails.episodes.get(id)?.fate == :kept }
  }
}

// Reads the log once. `scrap`, `moved` and `late` are what earlier readings have shown.
pub fn track(
  history: [Stroke],
  scrap: Scrap,
  moved: [Move],
  take late: Late,
  flagged: Set<Text>,
  known: Lexicon,
) -> Tracker {
  spec changes = strokes.changes_of(history)
  claim if all_fit(changes) { result.page.text() == text_after(changes) }
  claim result.keeps_what_shows()

  var tracker = Tracker {
    known,
    flagged,
    page: Page(),
    successors: Successors(late, flagged, known),
  }

  leaving = moved.group_by(move => move.began)
  for done, stroke in history {
    if leaving.get(done) is some(here) { tracker.hand_over_all(here) }
    tracker.apply(stroke, scrap)
    tracker.cuts.note_applied(stroke.change)
    caret = stroke.change.caret_after()
    if history.get(done + 1) is some(next) and not next.change.starts_at(caret) {
      tracker.notice_mend(caret)
    }
  }

  tracker.finish()
  tracker
}

fn Tracker.hand_over_all(edit self, moved: [Move]) {
  claim @page.text() == (old @page).text()

  for move in moved { @hand_over(move) }
}

// The sentence's words will go on in its copy, so what's done to the original no longer counts.
fn Tracker.hand_over(edit self, move: Move) {
  claim @page.text() == (old @page).text()

  span = @reread_in_place(@page.locate(move.span), writings.nothing())
  @sequels.append(@handovers.add(move, @page.in_span(span), @trails))
  spec before = @page.cells
  @page.scrap(span)
  proof page.same_writing_reads_the_same(@page.cells, before)
}

// Returns where the span's cells are once the spent ones have been rubbed out.
fn Tracker.reread_in_place(edit self, span: Span, writing: Writing) -> Span {
  claim @page.text() == (old @page).text()

  cells_after = @page.cells.size - span.end
  @reread(span, writing)
  Span { start: span.start, end: @page.cells.size - cells_after }
}

fn Tracker.apply(edit self, stroke: Stroke, scrap: Scrap) {
  spec before = (old @page).text()
  claim if fits(before, stroke.change) { @page.text() == edited(before, stroke.change) }

  change = stroke.change
  now = @read_clock(change.at)
  continued = if change.removed.is_empty() { none } else { @delete(change, now) }
  if change.inserted.is_empty() { return }

  first = @trails.origins.size
  var added = @new_cells(stroke, continued, scrap)
  spec fresh = added
  if change.kind == :pasted { @restore_cut(edit added, change) }
  proof page.same_writing_reads_the_same(added, fresh)
  span = @page.insert(change.position, added)
  gap = @page.widen(span, cell => cell.is_struck or cell.char == ' ')
  times = stroke.times.map(at => @read_clock(at))
  writing = Writing { span, gap, kind: change.kind, first, times }
  if change.kind == :typed {
    @sequels.append(@successors.links_after_wipe(@page, writing, @trails))
  }

  words = @reread_in_place(@page.widen_to_words(gap), writing)
  @judge_stops(words, was_deleted: false)
  if change.kind == :pasted { @handovers.note_paste(@trails) }
}

fn Tracker.judge_stops(edit self, edited: Span, was_deleted: Bool) {
  claim @page.text() == (old @page).text()

  @page.judge_stops(edited, was_deleted)
  proof page.same_writing_reads_the_same(@page.cells, old @page.cells)
}

fn Tracker.new_cells(edit self, stroke: Stroke, episode: EpisodeId?, scrap: Scrap) -> List<Cell> {
  claim page.chars_of(result) == stroke.change.inserted
    and every cell in result { not cell.is_struck }

  var added = stroke.change.inserted.map(char => Cell { char, kind: stroke.change.kind, episode })
  for offset in stroke.pauses { added[offset].follows_pause = true }
  for edit cell in added {
    cell.is_scrap = scrap.letters.has(@trails.origins.size)
    @trails.origins.push(none)
  }

  added
}

// Returns the episode that the change's new text continues, as a suggestion does its word's.
fn Tracker.delete(edit self, change: Edit, now: KeyTime) -> EpisodeId? {
  spec before = (old @page).text()
  claim @page.text() == before[..change.position] + before[change.position + change.removed.size..]

  // Every deletion is followed by a search for the sentences that went with it.
  claim if change.inserted.is_empty() {
    any Page.strike(_, position, count) returned struck {
      position == change.position
        and count == change.removed.size
        and any DeletedSentences.notice(_, _, _, span) returned _ { span == struck.0 }
    }
  }

  (struck, taken) = @page.strike(change.position, change.removed.size)
  touched = @page.struck_episodes(struck).keys()
  for id in touched { @trails.episodes[id].last_touched = now.latest }
  if not change.inserted.is_empty() and touched.size <= 1 { return touched.first() }

  @successors.note_wipe(@page, struck, taken)

  // It may have been copied while it was whole.
  @cuts.remember(@page.in_span(struck), change, @trails.origins.size)
  @cuts.remember(taken, change, @trails.origins.size)
  @deleted.notice(edit @trails.episodes, @page, struck)
  if change.inserted.is_empty() {
    @judge_stops(struck, was_deleted: true)
  } else {
    @deleted.revive_corrected(edit @trails.episodes, touched, change)
  }

  none
}

fn Tracker.read_clock(edit self, shown: Moment) -> KeyTime {
  claim @latest == result.latest and result.shown == shown <= result.latest
  claim if old @latest is some(before) { before <= result.latest }

  latest = max(@latest else shown, shown)
  @latest = latest
  KeyTime { shown, latest }
}

// The words that a paste brings back are no longer struck out, and their sentences weren't deleted.
fn Tracker.restore_cut(edit self, edit pasted: [Cell], paste: Edit) {
  claim @page.text() == (old @page).text() and page.is_same_writing(pasted, old pasted)

  returning = @cuts.restore(edit pasted, paste, @page, @trails) else return
  settled = returning.union(@deleted.revive(edit @trails.episodes, returning))
  @page.erase(@page.whole(), (_, cell) => cell.episode is some(id) and settled.has(id))
}

// Deleting isn't an attempt by itself, since the rest of the word may be about to go too. Nor is
// typing at a word's front, which may begin another. But it is if it leaves the word put right.
fn Tracker.notice_mend(edit self, caret: Size) {
  claim @page.text() == (old @page).text()

  span = @page.run_at(caret)
  [word] = @page.words(span) else return
  last_letter = @page.cells[word.indexes[word.indexes.size - 1]]
  id = last_letter.episode else panic("an older letter has an episode")
  idle = writings.nothing()
  is_joined_up = @page.cells[word.indexes[0]].episode != id
    and @known.is_word(episodes.normalize(word.spelling))
    and not spacing.find(@page.cells, span, [word], idle.span, @trails.episodes, @known).is_empty()
  was = @handovers.last_try(id, @trails)
  if is_joined_up or mends.corrects_in_place(was, word.spelling, @known) { @reread(span, idle) }
}

// Reads the other words that were only shortened, or were added to at the front.
fn Tracker.finish(edit self) {
  claim @page.text() == (old @page).text()
  claim @keeps_what_shows()

  @reread(@page.whole(), writings.nothing())
  for cell in @page.cells {
    if not cell.is_struck and cell.episode is some(id) { @trails.episodes[id].fate = :kept }
  }
}

spec fn has_no_new_word(cells: [Cell], words: [Word]) -> Bool {
  every number in 0..words.size {
    any id: EpisodeId { is_sole_holder(cells, words, number, id) }
  }
}

// The student has come back to this word. If it lost letters to new words, it may be a rewording.
spec fn is_return_to(cells: [Cell], words: [Word], gap: Span, number: Int, id: EpisodeId) -> Bool {
  is_sole_holder(cells, words, number, id)
    and (has_no_new_word(cells, words) or not has_lost_letters(cells, gap, id))
}

fn Tracker.reread(edit self, span: Span, writing: Writing) {
  claim @page.text() == (old @page).text()

  words = @page.words(span)
  respaced = spacing.find(@page.cells, span, words, writing.span, @trails.episodes, @known)
  (ids, has_new_word) = @read_words(span, words, respaced, writing)
  proof page.same_writing_reads_the_same(@page.cells, old @page.cells)

  // Deleted words stay on the page until a new word has had the chance to take their place.
  standing = Set.of(ids + spacing.old_words_of(respaced))
  @page.erase(span, (index, cell) => {
    (has_new_word and writing.gap.has(index)) or (cell.episode is some(id) and standing.has(id))
  })
}

// Finds the episode of each word in the span, and records how it's spelled now. Returns those
// episodes, and whether any word is new.
fn Tracker.read_words(
  edit self,
  span: Span,
  words: [Word],
  respaced: [Respacing],
  writing: Writing,
) -> (List<EpisodeId>, Bool) {
  proved require page.are_words_in(words, @page.cells, span)
  spec before = old @page.cells
  claim page.is_same_writing(@page.cells, before)
  claim every index, cell in before {
    if not span.has(index) { @page.cells[index] == cell }
  }

  // Coming back to a word continues its episode, in its old letters and its new ones.
  claim every number, word in words {
    every id: EpisodeId {
      if is_return_to(before, words, writing.gap, number, id) {
        result.0.get(number) == id
          and every index in word.indexes { @page.cells[index].episode == id }
      }
    }
  }

  (heirs, has_new_word) = @continued_episodes(words, respaced, writing)
  ids = @record_all(words, heirs, writing)
  @page.assign(span, words, ids)
  (ids, has_new_word)
}

fn Tracker.continued_episodes(
  edit self,
  words: [Word],
  respaced: [Respacing],
  writing: Writing,
) -> (List<EpisodeId?>, Bool) {
  claim result.0.size == words.size
  claim every number in 0..words.size {
    every id: EpisodeId {
      if is_return_to(@page.cells, words, writing.gap, number, id) { result.0[number] == id }
    }
  }

  // Of two halves that are joined, the one that was retried has more to carry on.
  regrouped = Set.of(spacing.old_words_of(respaced))
  retried = regrouped.filter(id => @trails.episodes[id].attempts.size > 1)
  var heirs = inheritance.heirs(@page.cells, words, retried)
  has_new_word = heirs.has(none)
  scene = Scene { page: @page, words, writing }
  for group in respaced { group.give_episodes(edit heirs, scene, edit @trails, @known) }
  if heirs.has(none) {
    @successors.continue_deleted(edit heirs, scene, regrouped, @trails, @handovers)
  }

  (heirs, has_new_word)
}

fn Tracker.record_all(
  edit self,
  words: [Word],
  heirs: [EpisodeId?],
  writing: Writing,
) -> List<EpisodeId> {
  claim identical(@page, old @page) and result.size == words.size
  claim every number, id in result {
    if heirs.get(number) is some(some(heir)) { id == heir }
  }

  // Each of those episodes now ends on the spelling of a word that it was given.
  claim every id in result {
    id < @trails.episodes.size and any number, word in words {
      result[number] == id and @trails.episodes[id].attempts.last()?.spelling == word.spelling
    }
  }

  var ids = List<EpisodeId>()
  for number, word in words {
    invariant every id in ids {
      id < @trails.episodes.size and any earlier in 0..number {
        ids[earlier] == id
          and @trails.episodes[id].attempts.last()?.spelling == words[earlier].spelling
      }
    }

    id = heirs[number] else @trails.begin_episode(@page, word, writing)
    @record(id, word, writing)
    ids.push(id)
  }

  ids
}

fn Tracker.record(edit self, id: EpisodeId, word: Word, writing: Writing) {
  claim id < @trails.episodes.size == old @trails.episodes.size
  claim @trails.episodes[id].attempts.last()?.spelling == word.spelling
  claim every other, episode in old @trails.episodes {
    other == id or identical(@trails.episodes[other], episode)
  }

  times = writing.times_of(word)
  ended = times.last()?.latest else @last_touched(word)
  @trails.episodes[id].last_touched = ended
  attempt = Attempt {
    spelling: word.spelling,
    kind: @kind_of_attempt(id, word, writing),
    // A pause before the first letter is spent on what to say, and not on how to spell it.
    pauses: word.indexes[1..].count(index => @page.cells[index].follows_pause),
    is_finished: @is_typed_past(word, writing),
    is_flagged: @flagged.has(word.spelling),
    began: if times.size == word.indexes.size {
      times[0].shown
    } else {
      @trails.episodes[id].began
    },
    ended,
  }

  @trails.episodes[id].record(attempt, @known, :ignored)
  origin = @trails.latest_attempt(id)
  for index in word.indexes {
    if writing.span.has(index) { @trails.origins[writing.serial_at(index)] = origin }
  }
}

// Letters that were added at a word's front have an episode of their own until it's reread.
fn Tracker.last_touched(self, word: Word) -> Moment {
  ids = word.indexes.filter_map(index => @page.cells[index].episode)
  ids.map(id => @trails.episodes[id].last_touched).max()
    else panic("an older letter has an episode")
}

// Parting a pasted word from its neighbor isn't typing it.
fn Tracker.kind_of_attempt(self, id: EpisodeId, word: Word, writing: Writing) -> Kind {
  if writing.touches(word) { return writing.kind }
  if @trails.episodes[id].attempts.is_empty() { @page.cells[word.indexes[0]].kind } else { :typed }
}

fn Tracker.is_typed_past(self, word: Word, writing: Writing) -> Bool {
  next = word.indexes[word.indexes.size - 1] + 1
  writing.span.has(next) and not page.is_apostrophe(@page.cells[next].char)
}
