// Follows each word through a history of edits. It records what was tried, and judges nothing.
import ./edits { Edit, Kind }
import ./episodes { Attempt, Episode }
import ./hindsight { Hindsight, Origin }
import ./page { Cell, EpisodeId, Page, Span, Word }
import ./retyping
import ./rewrites { Scrap }
import ./sentences
import ./strokes { Stroke }

type Tracker {
  page: Page,
  episodes: List<Episode> = [],
  latest: Moment? = none,       // The latest time that the log's clock has shown.
  origins: List<Origin?> = [],  // For each character that's been written, in that order.

  // For the letters of each deleted passage, their episodes, in case it's pasted back.
  cuts: Map<List<Char>, List<EpisodeId?>> = Map(),

  // For each word of a deleted sentence, that sentence's first word.
  went_with: Map<EpisodeId, EpisodeId> = Map(),
}

// What has just been put on the page. `gap` also covers the deleted text and spaces around it.
type Writing { span: Span, gap: Span, kind: Kind, times: List<KeyTime> }

// The two differ if the clock was set back. An episode begins by the first and ends by the second,
// so that no use can seem to follow a fight that came later in the log.
data KeyTime { shown: Moment, latest: Moment }

// Returns the episodes in the order that they began, and then those of the sentences that were
// only seen to be deleted afterward. The edits have to be ones that replay.
pub fn follow(history: [Edit]) -> List<Episode> {
  gathered = strokes.gather(history)
  Tracker { episodes: first_reading, origins, .. } = track(gathered, Scrap {})
  scrap = rewrites.find(gathered, Hindsight(gathered, first_reading, origins))

  // Those sentences' words may have been mixed up with new ones, so read again without them.
  var followed = if scrap.episodes.is_empty() {
    first_reading
  } else {
    track(gathered, scrap).episodes + scrap.episodes
  }

  mark_flagged(edit followed, history)
  followed
}

fn track(history: [Stroke], scrap: Scrap) -> Tracker {
  var tracker = Tracker { page: Page() }
  for stroke in history { tracker.apply(stroke, scrap) }
  tracker.finish()
  tracker
}

fn Tracker.apply(edit self, stroke: Stroke, scrap: Scrap) {
  change = stroke.change
  now = @read_clock(change.at)
  var added = change.inserted.map(char => Cell { char, kind: change.kind })
  for offset in stroke.pauses { added[offset].follows_pause = true }
  for edit cell in added {
    cell.is_scrap = scrap.letters.has(@origins.size)
    @origins.push(none)
  }

  if not change.removed.is_empty() {
    (struck, taken) = @page.strike(change.position, change.removed.size)
    touched = @struck_episodes(struck).keys()
    for id in touched { @episodes[id].last_touched = now.latest }
    if added.is_empty() or touched.size > 1 {
      @remember_cut(letters(@page.in_span(struck)))  // It may have been copied while it was whole.
      @remember_cut(letters(taken))
      @mark_rewritten(sentences.deleted_with(@page, struck))
    } else {
      for edit cell in added { cell.episode = touched.first() }  // A suggestion continues its word.
    }
  }

  if not added.is_empty() {
    if change.kind == :pasted { @restore_cut(edit added) }
    span = @page.insert(change.position, added)
    gap = @page.widen(span, cell => cell.is_struck or cell.char == ' ')
    times = stroke.times.map(at => @read_clock(at))
    @reread(@page.widen_to_words(gap), Writing { span, gap, kind: change.kind, times })
  }
}

fn Tracker.read_clock(edit self, shown: Moment) -> KeyTime {
  claim @latest == result.latest and result.shown == shown <= result.latest
  claim if old @latest is some(before) { before <= result.latest }

  latest = max(@latest else shown, shown)
  @latest = latest
  KeyTime { shown, latest }
}

fn letters(cells: [Cell]) -> List<Cell> { cells.filter(cell => page.is_word_letter(cell.char)) }

fn Tracker.mark_rewritten(edit self, deleted: Span) {
  for sentence in sentences.episodes_of_each(@page.in_span(deleted)) {
    words = sentence.filter(id => @episodes[id].fate != :rewritten)  // The others went earlier.
    for id in words {
      @episodes[id].fate = :rewritten
      @went_with[id] = words[0]
    }
  }
}

// A sentence isn't deleted after all if any of its words comes back. Returns all of its words.
fn Tracker.revive_sentences(edit self, returning: Set<EpisodeId>) -> Set<EpisodeId> {
  first_words = Set.of(returning.filter_map(id => @went_with.get(id)))
  revived =
    @went_with.filter_map((id, first) => if first_words.has(first) { some(id) } else { none })
  for id in revived {
    @episodes[id].fate = :removed
    _ = @went_with.swap_remove(id)
  }

  Set.of(revived)
}

fn Tracker.remember_cut(edit self, cut: [Cell]) {
  @cuts[cut.map(cell => cell.char)] = cut.map(cell => cell.episode)
}

// Text that's moved, or brought back by Undo, keeps its episodes. A second copy gets new ones.
fn Tracker.restore_cut(edit self, edit pasted: [Cell]) {
  cut = @cuts.get(letters(pasted).map(cell => cell.char)) else return
  var returning = Set.of(cut.filter_map(episode => episode))
  for cell in @page.cells {
    if not cell.is_struck and cell.episode is some(id) { _ = returning.swap_remove(id) }
  }

  var next = 0
  for edit cell in pasted {
    if not page.is_word_letter(cell.char) { continue }
    if cut[next] is some(id) and returning.has(id) { cell.episode = id }
    next += 1
  }

  settled = returning.union(@revive_sentences(returning))
  @page.erase(@page.whole(), (_, cell) => cell.episode is some(id) and settled.has(id))
}

// Deleting never makes an attempt by itself, since the rest of the word or of its sentence may be
// about to go too. So the words that were only shortened are read here.
fn Tracker.finish(edit self) {
  nowhere = Span { start: 0, end: 0 }
  nothing = Writing { span: nowhere, gap: nowhere, kind: :typed, times: [] }
  @reread(@page.whole(), nothing)
  for cell in @page.cells {
    if not cell.is_struck and cell.episode is some(id) { @episodes[id].fate = :kept }
  }
}

// A checker's opinion of a spelling holds wherever that spelling was tried.
fn mark_flagged(edit followed: [Episode], history: [Edit]) {
  flags = history.filter(change => change.kind == :flagged)
  flagged = Set.of(flags.map(flag => Text.from_chars(flag.removed)))
  for edit episode in followed {
    for edit attempt in episode.attempts { attempt.is_flagged = flagged.has(attempt.spelling) }
  }
}

// Finds the episode of each word in the span, and records how it's spelled now.
fn Tracker.reread(edit self, span: Span, writing: Writing) {
  words = @page.words(span)
  var heirs = @heirs(words)
  has_new_word = heirs.has(none)
  if has_new_word { @continue_deleted(edit heirs, words, writing) }

  var ids = List<EpisodeId>()
  for number, word in words {
    id = heirs[number] else @begin_episode(word, writing)
    @record(id, word, writing)
    ids.push(id)
  }

  @page.assign(span, words, ids)

  // Deleted words stay on the page until a new word has had the chance to take their place.
  standing = Set.of(ids)
  @page.erase(span, (index, cell) => {
    (has_new_word and writing.gap.has(index)) or (cell.episode is some(id) and standing.has(id))
  })
}

// Gives the new words the episodes of the deleted words that they retry or replace.
fn Tracker.continue_deleted(self, edit heirs: [EpisodeId?], words: [Word], writing: Writing) {
  struck = @struck_episodes(writing.gap)
  var new = List<Int>(), bitten = List<Int>(), standing = Set<EpisodeId>()
  for number, word in words {
    standing.extend(word.indexes.filter_map(index => @page.cells[index].episode))
    match heirs[number] {
      none => new.push(number)
      some(id) => if struck.has(id) and writing.touches(word) { bitten.push(number) }
    }
  }

  deleted = struck.keys().filter(id => not standing.has(id) and @episodes[id].fate != :rewritten)
  spellings = new.map(number => episodes.normalize(words[number].spelling))
  pairing = retyping.pair(deleted.map(id => @episodes[id]), spellings, bitten.size)
  for place, number in new {
    heirs[number] = pairing.predecessors[place].map(was => deleted[was])
  }

  // In a rewording, it's chance that "Their dog ran" and "There was a storm" share some letters.
  if pairing.is_rewording {
    for number in bitten { heirs[number] = none }
  }
}

// Each episode goes on in the word that holds most of its letters.
fn Tracker.heirs(self, words: [Word]) -> List<EpisodeId?> {
  var shares = Map<(Int, EpisodeId), Int>()
  for number, word in words {
    for index in word.indexes {
      if @page.cells[index].episode is some(id) { shares.increment((number, id)) }
    }
  }

  var heirs: List<EpisodeId?> = words.map(_ => none), taken = Set<EpisodeId>()
  for share in shares.entry_list().sorted_by(entry => -entry.value) {
    (number, id) = share.key
    if heirs[number] is not none or taken.has(id) { continue }
    heirs[number] = id
    taken.add(id)
  }

  heirs
}

// A word that has only been parted from another is as old as that one.
fn Tracker.begin_episode(edit self, word: Word, writing: Writing) -> EpisodeId {
  began = if writing.times_of(word).first() is some(time) {
    time.shown
  } else {
    parent = @page.cells[word.indexes[0]].episode else panic("an older letter has an episode")
    @episodes[parent].began
  }

  @episodes.push(Episode { began, last_touched: began })
  @episodes.size - 1
}

fn Tracker.record(edit self, id: EpisodeId, word: Word, writing: Writing) {
  if writing.times_of(word).last() is some(time) { @episodes[id].last_touched = time.latest }
  @episodes[id].record(Attempt {
    spelling: word.spelling,
    kind: @kind_of_attempt(id, word, writing),
    // A pause before the first letter is spent on what to say, and not on how to spell it.
    pauses: word.indexes[1..].count(index => @page.cells[index].follows_pause),
    is_finished: @is_typed_past(word, writing),
  })

  origin = Origin { episode: id, attempt: @episodes[id].attempts.size - 1 }
  for index in word.indexes {
    if writing.span.has(index) {
      @origins[@origins.size - (writing.span.end - index)] = origin
    }
  }
}

// Parting a pasted word from its neighbor isn't typing it.
fn Tracker.kind_of_attempt(self, id: EpisodeId, word: Word, writing: Writing) -> Kind {
  if writing.touches(word) { return writing.kind }
  if @episodes[id].attempts.is_empty() { @page.cells[word.indexes[0]].kind } else { :typed }
}

fn Tracker.is_typed_past(self, word: Word, writing: Writing) -> Bool {
  next = word.indexes[word.indexes.size - 1] + 1
  writing.span.has(next) and not page.is_apostrophe(@page.cells[next].char)
}

fn Writing.times_of(self, word: Word) -> List<KeyTime> {
  word.indexes.filter(index => @span.has(index)).map(index => @times[index - @span.start])
}

fn Writing.touches(self, word: Word) -> Bool { word.indexes.any(index => @span.has(index)) }

fn Tracker.struck_episodes(self, span: Span) -> Set<EpisodeId> {
  Set.of(@page.in_span(span).filter(cell => cell.is_struck).filter_map(cell => cell.episode))
}
