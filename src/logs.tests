fn line(op: Str, position: Int, text: Str) -> Text {
  fields = json.object().put("at", "2027-01-04T16:00:00Z").put("op", op).put("pos", position)
  "{fields.put("text", text).finish()}\n"
}

fn every_op() -> Text {
  line("insert", 0, "My 🐕 frendd")
    + line("delete", 10, "d")
    + line("paste", 0, "Café\r\n")
    + line("flag", 11, "frend")
    + `{"at":"2027-01-04T17:00:00.5+01:00","op":"suggestion","pos":11,"was":"frend","text":"friend"}`
    + "\n"
    + `{"op":"final","text":"Café\r\nMy 🐕 friend"}`
}

test "every kind of line is replayed, and positions count code points" {
  expect parse(every_op()).text == "Café\r\nMy 🐕 friend"
}

test "an empty log, blank lines and a byte-order mark are accepted" {
  expect parse("").text == ""
  expect parse("\u{feff}{line("insert", 0, "a")}\r\n \n").text == "a"
}

test "an edit of text that isn't there is refused, by its line" {
  wrong = each(line("insert", 4, "s"), line("delete", 0, "b"), line("flag", 1, "ats"))
  expect parse("{line("insert", 0, "cat")}\n{wrong}") fails BadLine { number: 3, problem: :misfit }
}

test "the final text has to match, and to come last" {
  log = line("insert", 0, "cat") + `{"op":"final","text":"cat "}`
  expect parse(log) fails BadLine { number: 2, problem: :wrong_final }
  expect parse("{log}\n{line("insert", 3, " ")}") fails BadLine { number: 3, problem: :after_final }
}

test "a line that can't be read is refused" {
  wrong = each(line("insert", -1, "a"), line("jump", 0, "a"), `{"op":"insert"}`, "hello")
  expect parse(wrong) fails BadLine { number: 1, problem: :malformed(_) }
}

test "a damaged log is refused, or still gives the final text" (position: u16, byte: u8) {
  var damaged = every_op().into_bytes()
  damaged[Int(position) % damaged.size] = byte
  essay = parse(damaged.utf8_lossy()) catch _ { return }
  expect essay.text == "Café\r\nMy 🐕 friend"
}

test "an earlier export of the same essay is dropped" {
  draft = line("insert", 0, "cat")
  sources = [draft, draft + line("insert", 3, "s"), line("insert", 0, "dog"), draft]
  expect without_repeats(sources.map(log => parse(log))).map(essay => essay.text) == ["cats", "dog"]
}
