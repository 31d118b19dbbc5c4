// What `--words` changes: known words, leftovers and their guesses.
import server/scenarios { CommandResult, run_command, write_file }
import ./printouts { nothing_to_practice, preamble, second_look }
import ./runs { practice_with, with_tool }
import ./typist { Typist, typing }

test "a listed word is known, but beginning one counts for nothing" with scenarios {
  var student = typing("We saw the battle today.")
  student.press_after("battle", "<<<<<<bottle")
  student.press_after("today.", " We maintain it well.")
  student.press_after("maintain", "<<<<<<<<keep")
  student.press_after("well.", " He sed<<aid so.")
  expected = """
    change of mind  battle → bottle
    change of mind  maintain
    struggle        sed → said

    """
  with_tool(() => {
    write_file("log", student.export())
    write_file("a", "Battle\r\nmaintain\r\nsedan\r\n")
    write_file("b", "\u{feff}'BATTLE', sedan")
    write_file("c", "self-maintain")
    expect run_command("attempts {each("--words a log", "--words b log --words c")}")
      == CommandResult { stdout: expected }
  })
}

test "a listed word isn't a well-known hard one, and no flag puts it in doubt" with scenarios {
  var student = typing("A crocdile<<<<odile came at one o'klock<<<<<clock.")
  student.flag("o'clock")
  with_tool(() => {
    write_file("log", student.export())
    write_file("words", "crocodile O’Clock")
    list = run_command("practice --words words log").stdout
    expect list.contains("\n  o'clock  ") and not list.contains("croc")
  })
}

fn expect_practice(words: Str, essays: [Typist], expected: Str, options: Str = "") {
  with_tool(() => {
    expect practice_with(words, essays, options) == "{expected}\n"
  })
}

test "four leftovers are worth a second look, or all of them" with scenarios {
  words = "volcano\nEgypt\nbland\ndust\nglazer\nglacier\n"
  essays = [
    typing("We saw a volcanoe in egipt. It was a zorblat on an iland."),
    typing("Volcanoe dust is hot enuf. We saw a glacer."),
  ]
  four = """
    {nothing_to_practice}
    {second_look}
      volcano (a guess): you wrote "volcanoe"
      Egypt (a guess): you wrote "egipt"
      the word you wrote as "enuf"
      glacier (a guess): you wrote "glacer"
    """
  all = """
    {four}
      island (a guess): you wrote "iland"
      the word you wrote as "zorblat"
    """
  expect_practice(words, essays, "{four}\n\nThat's plenty for now. Add --all to see 2 more words.")
  expect_practice(words, essays, all, "--all")
}

test "names, numbers, single letters and pasted words need no second look" with scenarios {
  var student = typing("Zara came at one o’clock. We saw Zara on the 3rd day. ")
  student.press("The crater's magma was at x. It was ")
  student.paste("pyroclastic")
  student.press(" rock. Becuase it was hot we ran.")
  expected = "{nothing_to_practice}\n{second_look}\n  because (a guess): you wrote \"becuase\""
  expect_practice("o'clock\nmagma, crater\n", [student], expected)
}

test "a leftover's spelling isn't praised or taught, even where it was suggested" with scenarios {
  var student = typing("A fosel fell.")
  student.accept("fosel", "fossel")
  later = typing("Fossel rock is hard. ".repeat(each(1, 3)))
  with_tool(() => {
    expect practice_with("fossil", [student]).contains("\n  fossel  ")
    list = practice_with("fossil", [student, later])
    expect list.contains("tried as \"fossel\": you kept at it") and not list.contains("\n  fossel")
  })
}

test "a name is still taught, and gains nothing from being left in lower case" with scenarios {
  essays = [typing("We saw Zarra<<a."), typing("So zara ran. ".repeat(3))]
  with_tool(() => {
    list = practice_with("fossil", essays)
    expect list.contains("\n  Zara  ") and list.contains("you wrote as \"zara\"")
  })
}

test "a fight that ends in a leftover is with its guess, or is to be looked up" with scenarios {
  student = typing("It was nesesary «necesary to go. We found a fosel «fossel there.")
  expected = """
    {preamble}Worth a little practice
    -----------------------
    One letter or two
      necessary (a guess)  nece[ss]ary         2 tries
      Tip: Tap the word out, with two taps for a double.

    Worth looking up with someone
    -----------------------------
      the word you tried as "fossel": you kept at it, but the checker wasn't sure

    {second_look}
      fossil (a guess): you wrote "fossel"
      necessary (a guess): you wrote "necesary"
    """
  expect_practice("fossil\n", [student], expected)
}

test "a guess is taught if it's a well-known hard word or has eight letters" with scenarios {
  (tries, line) = each(
    ("frend «freind", "friend (a guess)  "),
    ("cangaru «kangaru", "kangaroo (a guess)  "),
    ("volkanoe «volcanoe", "the word you tried as \"volcanoe\""),
    ("mustunt «mustent", "the word you tried as \"mustent\""),
    ("zorblut «zorblat", "the word you tried as \"zorblat\""),
    ("frend «freind «freinds", "friends (a guess)  "),
    ("fosel «fossel «fossels", "the word you tried as \"fossel\""),
    ("frend «friend «friendship", "friend  "),
  )
  var student = typing("So {tries} ran.")
  if each(false, true) and tries.count("«") == 1 { student.flag(tries.cut_text("«").1 else "") }
  with_tool(() => {
    expect practice_with("kangaroo volcano mustn't fossil fossils", [student])
      .contains("\n  {line}")
  })
}

test "a guess joins its word's other fights, and is no guess once it's written" with scenarios {
  (keys, line) = each(
    ("nesesary «necessary", "necessary       nece[ss]ary         4 tries"),
    ("nesesery «necesery", "necessary (a guess)  nece[ss]ary         4 tries"),
    ("necessary", "necessary       nece[ss]ary         2 tries"),
    ("necesary", "necessary (a guess)  nece[ss]ary         2 tries"),
  )
  essays = [typing("It was {keys}."), typing("It was nesesary «necesary.")]
  with_tool(() => {
    expect practice_with("fossil", essays).contains("\n  {line}\n")
  })
}

test "a name doesn't make a fight that ends in a leftover right" with scenarios {
  student = typing("My Fossel\nWe found a fosel «fossel there.")
  with_tool(() => {
    expect practice_with("fossil", [student]).contains("tried as \"fossel\": you kept at it")
  })
}

test "a misspelling isn't taught for being the stem of a leftover" with scenarios {
  student = typing("So frend <<<<<<freind <ship grew.")
  with_tool(() => {
    list = practice_with("friendship", [student])
    expect run_command("attempts --words words 0").stdout == "struggle  frend → freind\n"
    expect list.contains("\n  friendship (a guess)  ") and not list.contains("\n  freind")
  })
}

test "a leftover restarts its guess's fluency, and adds no tries" with scenarios {
  essays = [
    typing("My frend<<<iend came. We ran becos<<ause it was late."),
    typing("A friend came because I did. ".repeat(3)),
    typing("My freind saw a volcano."),
  ]
  expected = """
    {preamble}Worth a little practice
    -----------------------
    ie and ei
      friend          fr[ie]nd            2 tries
      Tip: It's often ie, and often ei after c.

    {second_look}
      friend (a guess): you wrote "freind"

    Words that come easily now
    --------------------------
      because: once a fight, and since then typed straight off 3 times
    """
  expect_practice("volcano\n", essays, expected)
}

test "fluency restarts when a leftover is typed, and not when it's moved or tidied" with scenarios {
  var student = typing("A fosil<<sil fell. A fossil lay. A fossel broke. ")
  student.press("A fossil sank. ".repeat(3))
  match each(0..4) {
    0 => student.press_after("lay. ", ">>>F")
    1 => {
      student.paste("A fossel broke. ")
      student.cut("A fossel broke. ")
    }
    way => {
      student.cut("A fossel broke. ")
      student.caret = student.text.size
      student.paste(if way == 2 { "A fossel broke. " } else { "fossel" })
    }
  }

  with_tool(() => {
    list = practice_with("fossil", [student])
    expect list.contains("you wrote \"fossel\"") and list.ends_with("straight off 3 times\n")
  })
}

test "a leftover brings back a word that was set aside only if it was a fight" with scenarios {
  (tries, line) = each(
    ("enormos", "enormous (a guess): you wrote \"big\" instead"),
    ("enormus «enormos", "enormous (a guess)  "),
  )
  essays = [typing("It was enormus «big."), typing("It was {tries}.")]
  with_tool(() => {
    expect practice_with("fossil", essays).contains("\n  {line}")
  })
}

test "a set-aside word gets a guess from the list" with scenarios {
  var student = typing("It is fotosynthesis at work.")
  student.flag("fotosynthesis")
  student.cut("fotosynthesis")
  student.press("light")
  student.press_after("work.", " It has chlorofyll «chlorophyll in it.")
  student.flag("chlorophyll")
  expected = """
    {preamble}Worth a little practice
    -----------------------
    One sound, several spellings
      chlorophyll     chloro[ph]yll       2 tries
      Tip: Pair it with a word you know that's spelled the same way.

    Words you set aside
    -------------------
    You reached for these, and they're still yours to use.
      photosynthesis (a guess): you wrote "light" instead
    """
  expect_practice("photosynthesis\nchlorophyll\n", [student], expected)
}

test "a set-aside word is guessed from its last try, and only if it has to be" with scenarios {
  (tries, later, line) = each(
    ("phosel «phossel «fossel", "", "fossil (a guess): you wrote \"mud\" instead"),
    ("fossel «phosel «phossel", "", "the word you tried as \"phossel\": you wrote \"mud\" instead"),
    ("fosel «fossel", "A fossil fell.", "fossil  "),
    ("enormus", "", "enormous (a guess): you wrote \"mud\" instead"),
    ("Zarra «Zara", "", "Tara (a guess): you wrote \"mud\" instead"),
    ("Zarra «Zara", "We saw Zara.", "Zara  "),
  )
  essays = [typing("We saw {tries} «mud there."), typing(later)]
  with_tool(() => {
    expect practice_with("fossil enorms Tara", essays).contains("\n  {line}")
  })
}

test "a set-aside word whose suggested spelling is in doubt gets a guess" with scenarios {
  var student = typing("We saw fosel there.")
  student.accept("fosel", "fossel")
  student.flag("fossel")
  student.press_after("fossel", "<<<<<<mud")
  with_tool(() => {
    expect practice_with("fossil", [student]).contains("fossil (a guess): you wrote \"mud\"")
  })
}

type Deed = right | won | left | lost | pasted | scrapped | moved(u8, is_cut_first: Bool)

type Deeds = List<Deed> where it.size <= 6

// What should become of "kangaroo", and of its misspelling "kangaru".
data Tally { tries: Int = 0, unaided: Int = 0, is_written: Bool = false, is_left: Bool = false }

fn Tally.add(edit self, deed: Deed) {
  if deed is :won | :lost { @tries += 2 }
  if deed is :right | :won { @is_written = true }
  if deed is :left | :lost { @is_left = true }
  if deed is :won | :left | :lost { @unaided = 0 }
  if deed == :right { @unaided += 1 }
}

fn Tally.lines(self) -> List<Text> {
  var lines = List<Text>()
  if @tries > 0 and @unaided < 3 {
    lines.push("kangaroo {if @is_written { "" } else { "(a guess) " }}{@tries} tries")
  }

  if @is_left { lines.push("kangaroo (a guess): you wrote \"kangaru\"") }
  if @tries > 0 and @unaided >= 3 {
    lines.push("kangaroo: once a fight, and since then typed straight off {@unaided} times")
  }

  lines
}

fn essay_of(deeds: [Deed]) -> Typist {
  var student = typing(""), sentences = List<Text>()
  for number, deed in deeds {
    start = student.text.size
    student.caret = start
    match deed {
      :right => student.press("A kangaroo ran {number}. ")
      :won => student.press("A cangaru «kangaroo ran {number}. ")
      :left | :scrapped => student.press("Kangaru ran {number}. ")
      :lost => student.press("A cangaru «kangaru ran {number}. ")
      :pasted => student.paste("The kangaro hid {number}. ")
      :moved(pick, is_cut_first) => {
        if sentences.is_empty() { continue }
        sentence = sentences[Int(pick) % sentences.size]
        if is_cut_first { student.cut(sentence) }
        student.caret = student.text.size
        student.paste(sentence)
        if not is_cut_first { student.cut(sentence) }
        continue
      }
    }

    written = Text.from_chars(student.text[start..])
    if deed == :scrapped { student.cut(written) } else { sentences.push(written) }
  }

  student
}

test "a word and its leftover are listed as a simple tally says, in any order" (
  days: [Deeds; 3],
  last_uses: u8,
) with scenarios {
  plan = days.map(deeds => copy deeds[..]) + [List.filled(Int(last_uses) % 4, Deed.right)]
  var tally = Tally {}
  for deed in plan.flat_map(deeds => deeds) { tally.add(deed) }
  with_tool(() => {
    list = practice_with("kangaroo Kangaroo kangarzz", plan.map(deeds => essay_of(deeds)))
    lines = list.lines().filter(line => line.contains("angar"))
    expect lines.map(line => line.words().filter(word => not word.has('[')).join(" "))
      == tally.lines()

    write_file("a", "kangarzz Kangaroo")
    write_file("b", "kangaroo")
    expect run_command("practice --words a --words b 3 1 2 0").stdout == list
  })
}
