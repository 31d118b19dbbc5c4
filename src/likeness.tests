test "spellings that were sounded out are recognized" {
  (attempt, word) = each(
    ("nesesary", "necessary"),
    ("enuf", "enough"),
    ("becos", "because"),
    ("sed", "said"),
    ("fone", "phone"),
    ("nite", "night"),
    ("stashun", "station"),
    ("wud", "would"),
    ("walkt", "walked"),
    ("peepel", "people"),
    ("skool", "school"),
    ("dont", "don't"),
    ("wile", "while"),
    ("smial", "smile"),
  )
  expect compare(attempt, word, true)?.sounds_right == true
}

test "different words aren't alike" {
  (attempt, word) = each(
    ("enormus", "big"),
    ("beutiful", "best"),
    ("nesesary", "needed"),
    ("the", "a"),
    ("walked", "went"),
    ("dog", "cat"),
    ("", "a"),
  )
  expect compare(attempt, word, each(false, true)) is none
}

test "an attempt that was broken off is compared with the word's beginning" {
  expect compare("neses", "necessary", false)?.aimed_at == "neces"
  expect compare("neses", "necessary", false)?.sounds_right == true
  expect compare("neses", "necessary", true) is none
}

fn slow_distance(a: [Char], b: [Char]) -> Int {
  if a.is_empty() or b.is_empty() { return a.size + b.size }
  changed = slow_distance(a[1..], b[1..]) + if a[0] == b[0] { 0 } else { 1 }
  best = min(changed, 1 + min(slow_distance(a[1..], b), slow_distance(a, b[1..])))
  if a.size < 2 or b.size < 2 or a[0] != b[1] or a[1] != b[0] { return best }
  min(best, 1 + slow_distance(a[2..], b[2..]))
}

type Letter = a | b | c
type Short = List<Letter> where it.size <= 6

test "distances match their definition" (left: Short, right: Short) {
  a = left.map(letter => letter.name).join("").char_list()
  b = right.map(letter => letter.name).join("").char_list()
  expect distances_to_beginnings(a, b) == List.filled_by(b.size + 1, n => slow_distance(a, b[..n]))
}
