// Follows a sentence that may be moving, from when a stroke reaches into it until it has gone.
import ./edits { TextSpan }
import ./ledger { Serial }

// A finished sentence, as it was just before a stroke reached into it.
pub data Original {
  began: Size,  // That stroke.
  span: TextSpan,
  serials: List<Serial>,
  chars: List<Char>,
  since: Serial,  // When it was first on the page.
}

// `offset` is where its last letter was, in what the stroke took.
pub data Gone { original: Original, offset: Size }

pub type Watchlist {
  watched: List<Watched> = [],
  owners: Map<Serial, List<Size>> = Map(),  // For each of their letters, those that have it.
}

data Watched { original: Original, letters_left: Int }

pub fn Watchlist.new() -> Watchlist { Watchlist {} }

pub fn Watchlist.add(edit self, take original: Original, letters: [Serial]) {
  for letter in letters { @owners.get_or_insert(letter, []).push(@watched.size) }
  @watched.push(Watched { original, letters_left: letters.size })
}

// Stops watching these letters for the originals that are outdated, so those are never seen to go.
pub fn Watchlist.forget(edit self, letters: [Serial], is_outdated: fn(Original) -> Bool) {
  for letter in letters {
    edit numbers = @owners.get(letter) else continue
    numbers.retain(number => not is_outdated(@watched[number].original))
  }
}

// Returns the originals that have now lost their last letter.
pub fn Watchlist.take_letters(edit self, removed: [Serial]) -> List<Gone> {
  var gone = List<Gone>()
  for offset, serial in removed {
    numbers = @owners.swap_remove(serial) else continue
    for number in numbers {
      edit one = @watched[number]
      one.letters_left -= 1
      if one.letters_left == 0 { gone.push(Gone { original: one.original, offset }) }
    }
  }

  gone
}
