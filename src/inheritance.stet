// When words are split, joined or mended, decides which of them carries on each episode.
import ./page { Cell, EpisodeId, Word }

spec fn holds(cells: [Cell], word: Word, id: EpisodeId) -> Bool {
  any index in word.indexes { index < cells.size and cells[index].episode == id }
}

// This word has letters of this episode and of no other, and no other word has any of them.
pub spec fn is_sole_holder(cells: [Cell], words: [Word], number: Int, id: EpisodeId) -> Bool {
  0 <= number < words.size
    and (every other: EpisodeId { holds(cells, words[number], other) == (other == id) })
    and every other in 0..words.size { holds(cells, words[other], id) == (other == number) }
}

// Each episode goes on in the word that holds most of its letters. The favored ones choose first.
pub fn heirs(cells: [Cell], words: [Word], favored: Set<EpisodeId>) -> List<EpisodeId?> {
  claim result.size == words.size
  claim every number, heir in result {
    if heir is some(id) { holds(cells, words[number], id) }
  }

  claim every number in 0..words.size {
    every id: EpisodeId {
      if is_sole_holder(cells, words, number, id) { result[number] == id }
    }
  }

  shares = shares_of(cells, words)
  ranked = shares.entry_list().sorted_by(entry => (not favored.has(entry.key.1), -entry.value))
  prove every share in ranked { shares.has(share.key) }
  prove every key: (Int, EpisodeId) {
    if shares.has(key) {
      any share in ranked { share.key == key }
    }
  }

  chosen = first_come(ranked, words.size)

  prove every number in 0..words.size {
    every id: EpisodeId {
      if is_sole_holder(cells, words, number, id) { chosen[number] == id }
    }
  } by {
    prove shares.has((number, id))
  }

  chosen
}

// How many letters each word has of each episode.
fn shares_of(cells: [Cell], words: [Word]) -> Map<(Int, EpisodeId), Int> {
  claim every key: (Int, EpisodeId) {
    result.has(key) == (0 <= key.0 < words.size and holds(cells, words[key.0], key.1))
  }

  var shares = Map<(Int, EpisodeId), Int>()
  for number, word in words {
    spec before = shares
    for done, index in word.indexes {
      invariant every key: (Int, EpisodeId) {
        shares.has(key)
          == (before.has(key)
            or (key.0 == number and any at in word.indexes[..done] {
              at < cells.size and cells[at].episode == key.1
            }))
      }

      if cells[index].episode is some(id) { shares.increment((number, id)) }
    }
  }

  shares
}

// Grants each share in turn, unless its word or its episode has been spoken for.
fn first_come(shares: [MapEntry<(Int, EpisodeId), Int>], word_count: Size) -> List<EpisodeId?> {
  claim result.size == word_count
  claim every number, heir in result {
    if heir is some(id) {
      any share in shares { share.key.0 == number and share.key.1 == id }
    }
  }

  claim every share in shares {
    0 <= share.key.0 < word_count and (result[share.key.0] is not none or result.has(share.key.1))
  }

  var chosen: List<EpisodeId?> = List.filled(word_count, none), taken = Set<EpisodeId>()
  for share in shares {
    invariant every id: EpisodeId {
      if taken.has(id) { chosen.has(id) }
    }

    (number, id) = share.key
    if chosen[number] is not none or taken.has(id) { continue }
    chosen[number] = id
    taken.add(id)
  }

  chosen
}
