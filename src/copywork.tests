fn parted(text: Str) -> Text { sentences_in(text).join("|") }

test "a sentence ends at a stop, a line break or the end of the text" {
  expect parted("We ran. Did you? Yes! So… it goes") == "We ran.|Did you?|Yes!|So…|it goes"
  line_break = each("\n", "\r\n", "\r", "\u{b}", "\u{c}", "\u{85}", "\u{2028}", "\u{2029}")
  expect parted("My Friend{line_break}We ran.") == "My Friend|We ran."
  expect sentences_in(each("", " \n\t\n")).is_empty()
}

test "a stop in a number or a known abbreviation doesn't end one" {
  expect parted("Mr. Hill had 3.50, i.e. a lot. Prof. Lee had 3. 50 ran.")
    == "Mr. Hill had 3.50, i.e. a lot.|Prof.|Lee had 3.|50 ran."
}

test "it keeps the stops and closing marks that come straight after its stop" {
  ending = each("...", "?!", "…\"", ".'", "!”", ".’", ".)", ".]", "?\").", ".’”…")
  expect parted("We ran{ending}{each("", " ")}So on") == "We ran{ending}|So on"
  expect parted("We ran{ending}") == "We ran{ending}"
}

test "it keeps no other mark, and nothing from beyond a space or a line break" {
  expect parted("We ran.“Go.”(So.), on") == "We ran.|“Go.”|(So.)|, on"
  expect parted("We ran.{each(" ", "\n")}\"Go.\"") == "We ran.|\"Go.\""
  expect parted("We ran\n'Go'\n...on") == "We ran|'Go'|...|on"
}

test "white space is trimmed, and each run of it becomes one space" {
  expect parted("\u{a0} We\t ran\u{2003}to\u{a0}the  cafe\u{301} . \t So  ")
    == "We ran to the cafe\u{301} .|So"
}

fn chosen_from(final_texts: [Text]) -> Copywork { choose(final_texts, Set(), Leftovers {}) }
fn for_friend(final_texts: [Text]) -> Text { chosen_from(final_texts).get("friend") else "none" }

test "a sentence has to have the whole word, in any case and either style of apostrophe" {
  sentence = each("Friend, come in.", "My ‘FRIEND’ came.", "A friend-like dog.")
  expect for_friend([sentence]) == sentence
  expect for_friend(["My friends came. My friend's dog ran. We befriend it."]) == "none"
  expect chosen_from(["It’s a CAFE\u{301} now."]).keys() == ["it's", "a", "café", "now"]
}

test "it has 3 to 20 words" {
  count = each(1..=22)
  sentence = "Friend -{" go".repeat(count - 1)}."
  expect for_friend([sentence]) == if 3 <= count <= 20 { sentence } else { "none" }
}

test "the fewest words win, and then the first printed text by code points" {
  (best, other) = each(
    ("Wonderful friend arrived.", "A friend is it."),
    ("Zoe, my friend.", "a good friend."),
    ("My friend ran.", "My  friend sat."),
    ("My friend ran", "My friend ran!"),
    ("Friend of \u{ff21}.", "Friend of \u{10400}."),
  )
  expect for_friend([best, other]) == best and for_friend([other, best]) == best
}
