import ./typist { Action, typing }

fn summary(history: [Edit]) -> List<Text> {
  gather(history).map(stroke => {
    change = stroke.change
    "{change.position} -{Text.from_chars(change.removed)} +{Text.from_chars(change.inserted)}"
  })
}

test "runs of typing, Backspace and Delete each make one stroke" {
  var student = typing("teh<<he end")
  student.press_after("the e", "><>")
  expect summary(student.edits) == ["0 - +teh", "1 -eh +", "1 - +he end", "4 -end +"]
}

test "passages that are logged whole make the same strokes as their keys" {
  var student = typing("")
  student.insert("My frend ")
  student.cut("frend ")
  student.insert("friend came.")
  expect summary(student.edits)
    == summary(typing("My frend {each("«", "<<<<<<")}friend came.").edits)
}

test "a flag interrupts neither a stroke nor a pause" {
  var student = typing("nec~")
  student.flag("nec")
  student.press("essary")
  expect gather(student.edits).map(stroke => stroke.pauses) == [[3]]
}

test "an empty edit after a pause is ignored" {
  var student = typing("word~")
  student.change(:typed, 4, 0, "")
  expect gather(student.edits).map(stroke => stroke.pauses.size) == [0]
}

test "a slow typist's usual pace isn't a pause" {
  expect gather(typing("s~l~o~w~~~~~l~y").edits)[0].pauses == [4]
}

test "a break, or a clock that's set back, isn't a pause" {
  var student = typing("fri")
  student.now = each(student.now + 1h, student.now - 1h)
  student.press("end")
  expect gather(student.edits).all(stroke => stroke.pauses.is_empty())
}

test "strokes add up to the same text as the keys" (actions: List<Action>) {
  var student = typing("")
  student.act(actions)
  expect edits.replay(student.edits) == student.text
  expect edits.replay(gather(student.edits).map(stroke => stroke.change)) == student.text
}

test "Undo shortens a deletion, but pasting a shorter spelling doesn't" {
  var student = typing("xWow. untill")
  for piece in ["x", "Wow. "] { student.cut(piece) }
  student.paste("Wow. ")
  student.cut("untill")
  student.paste("until")
  expect summary(student.edits)[1..] == ["0 -x +", "5 -untill +", "5 - +until"]
}
