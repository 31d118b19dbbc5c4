// Joins episodes that the tracker took for two words, once it's known that they were one.
import ./episodes { Attempt, Episode }
import ./ledger { Serial }
import ./lexicon { Lexicon }
import ./mends
import ./mistakes
import ./page { EpisodeId }
import ./trails { Origin, Trails }

// The word that has this letter may carry on from that attempt, which is no longer on the page.
pub data Sequel { earlier: Origin, letter: Serial, link: Link }

pub type Link =
  | first_after_wipe  // It does if it puts that right.
  | copied            // It does, since that word's sentence has moved here.

type Joiner {
  episodes: List<Episode>,
  places: List<Origin?>,     // Each letter's origin, and then each sequel's earlier attempt.
  holders: List<List<Int>>,  // By episode, the places that are in it.
  known: read Lexicon,
}

pub fn join(take followed: Trails, sequels: [Sequel], known: Lexicon) -> Trails {
  open = sequels.filter(sequel => ends_on(followed.episodes, sequel.earlier))
  if open.is_empty() { return followed }

  letter_count = followed.origins.size
  var joiner = Joiner(take followed, open, known)
  for number, sequel in open {
    earlier = joiner.places[letter_count + number] else panic("a sequel has an earlier attempt")
    later = joiner.places[sequel.letter] else continue  // It's scrap.
    if earlier.episode == later.episode or not ends_on(joiner.episodes, earlier) { continue }
    match sequel.link {
      :first_after_wipe => {
        was = joiner.episodes[earlier.episode].latest()
        tries = joiner.episodes[later.episode].attempts[later.attempt..]
        if mends.is_retry_after_wipe(was, tries, known) { joiner.carry_on(earlier.episode, later) }
      }
      :copied => joiner.move_into_copy(earlier.episode, later)
    }
  }

  Joiner { episodes: joined, places, .. } = take joiner
  Trails { episodes: joined, origins: places[..letter_count] }
}

// Nothing took this attempt's place, and its sentence wasn't deleted.
fn ends_on(all: [Episode], last: Origin) -> Bool {
  all[last.episode].fate == :removed and last.attempt + 1 == all[last.episode].attempts.size
}

fn Joiner.new(take followed: Trails, sequels: [Sequel], known: Lexicon) -> Joiner {
  var places = take followed.origins, holders = List.filled(followed.episodes.size, List<Int>())
  for sequel in sequels { places.push(sequel.earlier) }
  for index, place in places {
    if place is some(origin) { holders[origin.episode].push(index) }
  }

  Joiner { episodes: take followed.episodes, places, holders, known }
}

fn Joiner.move_into_copy(edit self, id: EpisodeId, later: Origin) {
  moved = copy @episodes[id].latest()
  so_far = @episodes[later.episode].attempts[..=later.attempt]
  pasted = so_far.find_last_where(tried => tried.kind == :pasted and tried.word() == moved.word())
  if pasted is some(attempt) {
    return @carry_on(id, Origin { episode: later.episode, attempt })
  }

  if not so_far.any(tried => tried.word() == moved.word()) { return }  // It ran into another word.

  // The copy has a history of its own, as when another sentence has moved into it.
  last = @episodes[id].attempts.size - 1
  took_effort = moved.pauses > 0
    or @episodes[id].attempts[..last].any(tried => is_try_at(tried, moved.word(), @known))
  if not took_effort {
    @episodes[id].attempts.truncate(last)
    @redirect(Origin { episode: id, attempt: last }, later.episode, [later.attempt])
  } else {
    @carry_on(id, Origin { episode: later.episode, attempt: 0 })
    if edit @episodes[id].attempts.last() is some(final) {
      final.ended = max(final.ended, moved.ended)
    }
  }
}

fn is_try_at(tried: Attempt, word: Str, known: Lexicon) -> Bool {
  mistakes.classify(tried, word, known, :ignored) is not none and mends.leads_to(tried, word)
}

// Moves this attempt, and those that followed it, to the end of that episode.
fn Joiner.carry_on(edit self, id: EpisodeId, from: Origin) {
  var numbers = List<Size>()
  for attempt in @episodes[from.episode].attempts.split_off(from.attempt) {
    @episodes[id].record(attempt, @known, :ignored)
    numbers.push(@episodes[id].attempts.size - 1)
  }

  @episodes[id].last_touched = @episodes[from.episode].last_touched
  @episodes[id].fate = @episodes[from.episode].fate
  if @episodes[id].fate == :kept { @episodes[from.episode].fate = :removed }
  @redirect(from, id, numbers)
}

// The places in this attempt, and in those that followed it, are now in these of that episode.
fn Joiner.redirect(edit self, from: Origin, id: EpisodeId, numbers: [Size]) {
  for index in @holders[from.episode].take() {
    place = @places[index] else panic("it holds an attempt")
    if place.attempt < from.attempt {
      @holders[from.episode].push(index)
    } else {
      @places[index] = Origin { episode: id, attempt: numbers[place.attempt - from.attempt] }
      @holders[id].push(index)
    }
  }
}
