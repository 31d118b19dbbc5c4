fn parted(text: Str) -> Text { sentences_in(text).join("|") }

test "a sentence ends at a stop, a line break or the end of the text" {
  expect parted("We ran. Did you? Yes! So… it goes") == "We ran.|Did you?|Yes!|So…|it goes"
  line_break = each("\n", "\r\n", "\r", "\u{b}", "\u{c}", "\u{85}", "\u{2028}", "\u{2029}")
  expect parted("My Friend{line_break}We ran.") == "My Friend|We ran."
  expect sentences_in(each("", " \n\t\n")).is_empty()
}

test "a stop in a number or a known abbreviation doesn't end one" {
  expect parted("Mr. Hill had 3.50, i.e. a lot. Prof. Lee had 3. 50 ran.")
    == "Mr. Hill had 3.50, i.e. a lot.|Prof.|Lee had 3.|50 ran."
}

test "it keeps the stops and closing marks that come straight after its stop" {
  ending = each("...", "?!", "…\"", ".'", "!”", ".’", ".)", ".]", "?\").", ".’”…")
  expect parted("We ran{ending}{each("", " ")}So on") == "We ran{ending}|So on"
  expect parted("We ran{ending}") == "We ran{ending}"
}

test "it keeps no other mark, and nothing from beyond a space or a line break" {
  expect parted("We ran.“Go.”(So.), on") == "We ran.|“Go.”|(So.)|, on"
  expect parted("We ran.{each(" ", "\n")}\"Go.\"") == "We ran.|\"Go.\""
  expect parted("We ran\n'Go'\n...on") == "We ran|'Go'|...|on"
}

test "white space is trimmed, and each run of it becomes one space" {
  expect parted("\u{a0} We\t ran\u{2003}to\u{a0}the  cafe\u{301} . \t So  ")
    == "We ran to the cafe\u{301} .|So"
}
