fn guess_from(list: Str, spelling: Str) -> Text? {
  known = Lexicon(list.words().list())
  Guesser(known).guess(spelling)
}

test "a guess is at most two edits away, or one for under five letters" {
  expect guess_from("fossil", each("fossel", "phossil", "ofssli", "fossilxx", "xxfossil"))
    == "fossil"
  expect guess_from("fossil", each("phossel", "fosl", "fo'sl", "fossilxxx")) is none
  expect guess_from("café", "cafe") == "cake"
  expect guess_from("café", "caéf") == "café"
}

test "letters may be swapped after one between them is dropped, or before one is added" {
  expect guess_from("zorblat", each("zobxrlat", "zolrat")) == "zorblat"
}

test "the nearest wins, then a hard word, then the program's own, then the first" {
  expect guess_from("frendz", "frendzz") == "frendz"
  expect guess_from("bland", "iland") == "island"
  expect guess_from("", "sais") == "said"
  expect guess_from("aarden", "xarden") == "garden"
  expect guess_from(each("glazer glacier", "glacier Glazer"), "glacer") == "glacier"
}

test "a guess has a capital only if it's never known without" {
  expect guess_from(each("Egypt", "Egypt EGYPT", "EGYPT Egypt"), "egipt") == "Egypt"
  expect guess_from(each("Turkey turkey", "turkey Turkey"), "turky") == "turkey"
  expect guess_from(each("Ÿpres ÿpres", "ÿpres Ÿpres"), "ypres") == "ÿpres"
  expect guess_from("Friend", "freind") == "friend"
  expect guess_from(each("", "FEBRUARY"), "febuary") == "February"
  expect guess_from("february", "febuary") == "february"
  expect guess_from(each("O’Neill", "O'Neill"), "oneill") == "O'Neill"
}

// No built-in word is near a word of these letters.
table Letter | char: Char {
  q          | 'q'
  z          | 'z'
  accented   | 'é'
}

type Letters = List<Letter> where 2 <= it.size <= 7

fn spelled(letters: [Letter]) -> Text { Text.from_chars(letters.map(letter => letter.char)) }

fn one_edit_from(word: Text) -> List<Text> {
  chars = word.char_list()
  var edited = List<List<Char>>()
  for at in 0..=chars.size {
    (front, back) = (chars[..at], chars[at..])
    for letter in Letter.all {
      edited.push(front + [letter.char] + back)
      if back.size > 0 { edited.push(front + [letter.char] + back[1..]) }
    }

    if back.size > 0 { edited.push(front + back[1..]) }
    if back.size > 1 { edited.push(front + [back[1], back[0]] + back[2..]) }
  }

  edited.map(result => Text.from_chars(result))
}

test "the guess is the one that trying every edit finds" (
  letters: Letters,
  others: List<Letters>,
  picks: (u16, u16),
) {
  typed = spelled(letters)
  once = one_edit_from(typed)
  twice = once.flat_map(one_edit_from)
  near = twice[Int(picks.0) % twice.size]
  thrice = one_edit_from(near)
  var list = others.map(word => spelled(word)) + [near, thrice[Int(picks.1) % thrice.size]]
  list.retain(word => word != typed and not word.is_empty())

  expected = list.filter(word => once.has(word)).min()
    else list.filter(word => letters.size >= 5 and twice.has(word)).min()
  expect guess_from(list.join(" "), typed) == expected
}
