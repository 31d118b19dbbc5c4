// Notices when words were only run together or broken apart, and says which of the old letters were
// meant for each new word. A space is never part of a word's spelling.
import ./episodes { Attempt, Episode, normalize }
import ./lexicon { Lexicon }
import ./likeness
import ./mends
import ./mistakes
import ./page { Cell, EpisodeId, Span, Word }
import ./retyping { reach }
import ./trails { Trails }
import ./writings { Scene }

// How many old words and new ones may be respaced together, if their letters were mended too.
const shapes: List<(Size, Size)> = [(1, 2), (2, 1), (2, 2), (1, 3), (3, 1)]

// Neighboring words whose letters are now those of other words, with the spaces elsewhere.
pub data Respacing {
  was: List<OldPiece>,
  now: List<NewPiece>,
  shares: List<Text>,  // The old letters that were for each new word.
  is_long: Bool,       // They match exactly, and are too many to compare with an earlier attempt.
}

// A word as it was last read.
pub data OldPiece {
  episode: EpisodeId,
  letters: Text,  // Normalized.
  follows_space: Bool,
  is_finished: Bool,
}

pub data NewPiece {
  number: Size,   // Its place among the words that are being read.
  letters: Text,  // Normalized.
  follows_space: Bool,
  is_finished: Bool,
}

// `words` are those in `span`, and `written` has the cells that were just put on the page.
pub fn find(
  cells: [Cell],
  span: Span,
  words: [Word],
  written: Span,
  followed: [Episode],
  known: Lexicon,
) -> List<Respacing> {
  var found = List<Respacing>(), start = span.start, changed = List<Size>()
  for number in 0..=words.size {
    if number < words.size and not is_unchanged(cells, words[number], followed) {
      changed.push(number)
      continue
    }

    if not changed.is_empty() {
      end = words.get(number)?.indexes.first() else span.end
      was = old_pieces(cells, Span { start, end }, written, followed)
      if not was.is_empty() {
        found.append(match_up(was, new_pieces(cells, words, changed, written), known))
      }

      changed.clear()
    }

    if words.get(number)?.indexes.last() is some(last) { start = last + 1 }
  }

  found
}

fn is_unchanged(cells: [Cell], word: Word, followed: [Episode]) -> Bool {
  cells[word.indexes[0]].episode is some(id) and followed[id].latest().spelling == word.spelling
}

// The words as they were last read, whether or not they've been struck out since.
fn old_pieces(cells: [Cell], span: Span, written: Span, followed: [Episode]) -> List<OldPiece> {
  var pieces = List<OldPiece>(), seen = Set<EpisodeId>(), between = List<Char>()
  for index in span.start..span.end {
    id = cells[index].episode else {
      if not written.has(index) { between.push(cells[index].char) }
      continue
    }

    if not seen.has(id) and followed[id].fate != :rewritten {
      // The space has been rubbed out if the word in front was typed again, or pasted back. But the
      // "k" that's typed in front of "nife" never had one.
      had_space = between.is_empty()
        and pieces.last() is some(front)
        and (front.is_finished or followed[front.episode].was_parted)
      latest = followed[id].latest()
      pieces.push(OldPiece {
        episode: id,
        letters: latest.word(),
        follows_space: is_spaces(between) or had_space,
        is_finished: latest.is_finished,
      })
    }

    seen.add(id)
    between.clear()
  }

  pieces
}

fn new_pieces(cells: [Cell], words: [Word], numbers: [Size], written: Span) -> List<NewPiece> {
  numbers.map(number => {
    Word { spelling, indexes } = words[number]
    follows_space = words.get(number - 1)?.indexes.last() is some(last)
      and is_spaces(
        cells[last + 1..indexes[0]].filter(cell => not cell.is_struck).map(cell => cell.char)
      )
    is_finished = indexes[indexes.size - 1] + 1 != written.end
    NewPiece { number, letters: normalize(spelling), follows_space, is_finished }
  })
}

fn is_spaces(between: [Char]) -> Bool {
  not between.is_empty() and between.all(char => char.is_space())
}

fn match_up(was: [OldPiece], now: [NewPiece], known: Lexicon) -> List<Respacing> {
  var found = List<Respacing>(), done = 0, free = 0, unmatched = 0
  while done < was.size {
    rest = was[done..]
    (from, until) = (free + max(unmatched - reach, 0), min(free + unmatched + reach + 1, now.size))
    best = first_match(from, until, place => same_letters(rest, now[place..], known))
      else first_match(from, until, place => like_letters(rest, now[place..], known))
    (place, (olds, news)) = best else {
      (done, unmatched) = (done + 1, unmatched + 1)
      continue
    }

    if olds + news > 2 { found.push(Respacing(rest[..olds], now[place..][..news])) }

    (done, free, unmatched) = (done + olds, place + news, 0)
  }

  found
}

fn Respacing.new(was: [OldPiece], now: [NewPiece]) -> Respacing {
  (letters, words) = (letters_of(was), now.map(piece => piece.letters))
  shares = share_out(letters, words)
  Respacing {
    was,
    now,
    shares,
    is_long: words.join("").starts_with(letters) and letters.char_count() > likeness.longest_word,
  }
}

fn first_match(
  from: Size,
  until: Size,
  matches: fn(Size) -> (Size, Size)?,
) -> (Size, (Size, Size))? {
  for place in from..until {
    if matches(place) is some(counts) { return (place, counts) }
  }

  none
}

// How many words from the front of each have the same letters, if any do.
fn same_letters(was: [OldPiece], now: [NewPiece], known: Lexicon) -> (Size, Size)? {
  var before = copy was[0].letters, after = copy now[0].letters, olds = 1, news = 1
  while before != after {
    if before.starts_with(after) {
      next = try now.get(news)
      if not next.follows_space { return none }
      after.add(next.letters)
      news += 1
    } else if not after.starts_with(before) {
      return none
    } else if was.get(olds) is some(next) and next.follows_space {
      before.add(next.letters)
      olds += 1
    } else {
      // The old letters may have been broken off. But the "l" of "untill" didn't begin "lunch".
      begun = now[news - 1].letters.size - (after.size - before.size)
      is_run_on = news > 1 and begun > 1 and not known.is_word(before)
      if was[olds - 1].is_finished or not (olds > 1 or is_run_on) { return none }
      break
    }
  }

  // In "of f" to "off fast", the second word has been typed again, and wasn't joined to the first.
  last = was[olds - 1]
  is_typed_again = olds > 1
    and not last.is_finished
    and now.get(news) is some(next)
    and next.letters.starts_with(last.letters)
  if is_typed_again { none } else { (olds, news) }
}

// The same, where a misspelling was mended along with the spaces.
fn like_letters(was: [OldPiece], now: [NewPiece], known: Lexicon) -> (Size, Size)? {
  if is_being_parted(was[0], now, known) { return (1, 2) }
  costs = shapes.filter_map(((olds, news)) => {
    if olds > was.size or news > now.size { return none }
    some((try edits_if_respaced(was[..olds], now[..news], known), (olds, news)))
  })

  costs.min_by(cost => cost.0).map(cost => cost.1)
}

// The typing stopped in the second word, as it does for a slip in "toschool" to "to schp".
fn is_being_parted(was: OldPiece, now: [NewPiece], known: Lexicon) -> Bool {
  [first, second, ..] = now else return false
  rest = was.letters.strip_prefix(first.letters) else return false
  second.follows_space
    and not second.is_finished
    and rest.size > 1
    and not known.is_word(was.letters)
    and mends.leads_to(Attempt { spelling: second.letters }, rest)
    and lexicon.nearest_tricky(was.letters) is none
}

// Returns none unless moving the spaces explains the change better than leaving them does.
fn edits_if_respaced(was: [OldPiece], now: [NewPiece], known: Lexicon) -> Int? {
  if was.all(piece => known.is_word(piece.letters)) { return none }
  if not was[1..].all(piece => piece.follows_space) { return none }
  if not now[1..].all(piece => piece.follows_space) { return none }
  (before, words) = (letters_of(was), now.map(piece => piece.letters))
  if mistakes.difference(before, words.join(""), true) is none { return none }

  // Unless one of the words is all there, it's chance that "Moscow" is like "Mi snow".
  shares = share_out(before, words)
  if words.size > 1 and not List.filled_by(words.size, at => shares[at] == words[at]).has(true) {
    return none
  }

  var edits = 0, as_spaced = 0
  for number, share in shares {
    tried = Attempt { spelling: share, is_finished: true }
    if share != words[number]
        and not mends.is_nearest_correction(tried, Attempt { spelling: words[number] }, known) {
      return none
    }

    edits += edits_between(share, words[number])
    if was.size == now.size {
      as_spaced += edits_between(was[number].letters, words[number])
    }
  }

  if was.size != now.size {
    each_pair = was.flat_map(piece => words.map(word => edits_between(piece.letters, word)))
    as_spaced = each_pair.min() else panic("there are words on both sides")
  }

  // "beleive" is a try at "believe", and not at "be alive".
  is_one_word =
    was.size == 1 and lexicon.nearest_tricky(before) is some((fewest, _)) and fewest <= edits
  if 0 < edits < as_spaced and not is_one_word { edits } else { none }
}

fn letters_of(pieces: [OldPiece]) -> Text { pieces.map(piece => piece.letters).join("") }

fn edits_between(one: Str, other: Str) -> Int {
  likeness.edits_between(one.char_list(), other.char_list())
}

// Cuts the letters into a share for each word.
fn share_out(letters: Str, words: [Text]) -> List<Text> {
  claim result.size == words.size

  all = words.join("")
  var shares = List<Text>(), rest = letters, later = all[..]
  for word in words {
    later = later[word.size..]
    share = first_share(rest, word, later)
    rest = rest[share.size..]
    shares.push(share)
  }

  shares
}

// A spare letter between two words goes with the first, as in "untillthen".
fn first_share(letters: Str, word: Str, later: Str) -> Text {
  if letters.strip_suffix(later) is some(front) { return front }
  if letters.starts_with(word) { return word }
  (typed, wanted, others) = (letters.char_list(), word.char_list(), later.char_list())
  costs = List.filled_by(typed.size + 1, size => {
    likeness.edits_between(typed[..size], wanted) + likeness.edits_between(typed[size..], others)
  })

  Text.from_chars(typed[..costs.find_min_by(cost => cost) else panic("the share may be empty")])
}

pub fn old_words_of(respaced: [Respacing]) -> List<EpisodeId> {
  respaced.flat_map(group => group.was.map(piece => piece.episode))
}

// Gives each respaced word an episode, whose earlier attempts count only by that word's letters.
pub fn Respacing.give_episodes(
  self,
  edit heirs: [EpisodeId?],
  scene: Scene,
  edit followed: Trails,
  known: Lexicon,
) {
  claim every number, heir in old heirs {
    if heir is not none { heirs[number] == heir }
  }

  before = Map.of(@was, piece => (piece.episode, followed.episodes[piece.episode]))
  pairs = @pairs(id => followed.episodes[id].attempts.size)
  taken = Set.of(@now.filter_map(piece => heirs[piece.number]))
  var free = Set.of(before.keys()).difference(taken)
  for (place, source) in pairs {
    number = @now[place].number
    if heirs[number] is none {
      heirs[number] = if free.swap_remove(source) {
        source
      } else {
        followed.begin_episode(scene.page, scene.words[number], scene.writing)
      }
    }

    id = heirs[number] else panic("it has just been given one")
    own = if before.has(id) { id } else { source }
    @carry_over(place, own, before[own], edit followed.episodes[id], known)
  }

  // The letters of the others have gone on in those, so nothing later can be a mend of them.
  for id in free {
    if edit followed.episodes[id].attempts.last() is some(latest) { latest.was_respaced = true }
  }
}

// Each new word's place, with the old word that it most likely comes from. Where there's a choice,
// the longest new word comes first, and the old word is the one with the most tries.
fn Respacing.pairs(self, tries: fn(EpisodeId) -> Int) -> List<(Size, EpisodeId)> {
  main =
    @was.min_by(piece => (-tries(piece.episode), -piece.letters.size)) else panic("it has words")
  pairs = List.filled_by(@now.size, place => {
    (Size(place), if @was.size == @now.size { @was[place].episode } else { main.episode })
  })

  pairs.sorted_by(pair => -@now[pair.0].letters.size)
}

// Turns the attempts at an old word into tries at the new word in this place. A new word's episode
// gets them only if its own letters were wrong.
fn Respacing.carry_over(
  self,
  place: Size,
  id: EpisodeId,
  source: Episode,
  edit heir: Episode,
  known: Lexicon,
) {
  if @now.size > 1 { heir.was_parted = true }
  if (@is_long and heir.attempts.is_empty()) or is_won(source, known) { return }
  tries = @tries_at(place, id, source.attempts)
  if heir.attempts == source.attempts {
    heir.attempts.replace_range(heir.attempts.size - tries.size, heir.attempts.size, tries)
  } else if heir.attempts.is_empty()
      and tries.any(tried => not @now[place].letters.starts_with(tried.word())) {
    heir.attempts = tries.map(tried => Attempt { ..tried, pauses: 0 })
  }
}

// The last few attempts, as far back as they had the same spaces.
fn Respacing.tries_at(self, place: Size, id: EpisodeId, attempts: [Attempt]) -> List<Attempt> {
  word = @now[place].letters
  is_finished = place + 1 < @now.size or @was[@was.size - 1].is_finished
  var tries = List<Attempt>()
  for attempt in reverse attempts {
    is_latest = tries.is_empty()
    share = if is_latest {
      @shares[place]
    } else {
      @earlier_share(place, id, attempt.word()) else break
    }

    was_respaced = attempt.was_respaced or (is_latest and share == word)
    tries.push(Attempt { ..attempt, meant: share, is_finished, was_respaced })
  }

  tries.reversed()
}

// Returns none unless that spelling had a try at each of the words, and the share is nearer to its
// word than the whole spelling is.
fn Respacing.earlier_share(self, place: Size, id: EpisodeId, spelling: Text) -> Text? {
  if @is_long { return none }
  words = @now.map(piece => piece.letters)
  letters = @was.map(piece => if piece.episode == id { spelling } else { piece.letters }).join("")
  if mistakes.difference(letters, words.join(""), true) is none { return none }
  shares = share_out(letters, words)
  for number, part in shares {
    if mistakes.difference(part, words[number], number + 1 < words.size) is none { return none }
  }

  (share, word) = (shares[place], words[place])
  if edits_between(share, word) < edits_between(spelling, word) { share } else { none }
}

// Its fight is with the word that it had become, whatever spaces are then put into it or beside it.
fn is_won(episode: Episode, known: Lexicon) -> Bool {
  word = episode.latest().word()
  known.is_word(word)
    and episode.attempts.any(
      tried => mistakes.classify(tried, word, known, :ignored) is some(:misspelling | :unclear)
    )
}
