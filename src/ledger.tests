import ./typist { Action, typing }

fn Ledger.spell(self, text: [Serial]) -> Text { Text.from_chars(@chars_of(text)) }

test "the serials spell the final text" (actions: List<Action>) {
  var student = typing("A dog ran.")
  student.act(actions)
  book = Ledger(strokes.gather(student.edits))
  expect book.chars_of(book.final) == student.text
  expect book.final.all(serial => book.gone_at(serial) is none)
}

test "what's pasted back goes when its copy does" {
  var student = typing("ab c")
  student.cut("ab ")
  student.paste("ab")
  student.press("<")
  book = Ledger(strokes.gather(student.edits))
  expect book.gone_at(0) is none and book.gone_at(1) == 6 and book.gone_at(2) == 4
}

test "a deletion's place is found after its neighbors have gone too" {
  var student = typing("a b c d")
  student.cut("c")
  student.press("x")
  student.cut("b ")
  book = Ledger(strokes.gather(student.edits))
  expect book.spell(book.final_text_from(4)) == "x d"
}
