// These tests run the real main on a simulated machine.
import server/scenarios { CommandResult, run_command, write_file }
import ./typist { Action, Typist, typing }

const hello = `{"at":"2027-01-04T16:00:00Z","op":"insert","pos":0,"text":"Hello"}`

fn with_tool(scene: fn()) {
  scenarios.run(main, autostart: false, files: [("hello", hello)], scene)
}

test "text prints the final text, and adds nothing" with scenarios {
  with_tool(() => {
    expect run_command("text hello") == CommandResult { stdout: "Hello" }
  })
}

test "a missing or damaged log is named" with scenarios {
  with_tool(() => {
    expect run_command("text x")
      == CommandResult { exit_code: 2, stderr: "fought: x: no such file or folder\n" }

    write_file("bad", hello.replace("insert", "delete"))
    expect run_command("text bad") == CommandResult {
      exit_code: 1,
      stderr: "fought: bad: line 1: this edit doesn't match the text so far\n",
    }
  })
}

test "attempts shows each trail and its verdict" with scenarios {
  var student = typing("Teh<<he enormus<<<<<<<big dog is my fr~end. It ran.<<<<<<<")
  student.flag("frend")
  student.accept("frend", "friend")
  expected = """
    finger slip  Teh → The
    set aside    enormus, replaced by "big"
    struggle     frend (flagged, 1 pause) → friend (suggested)
    rewritten    2 words in deleted sentences

    """
  with_tool(() => {
    write_file("log", student.export())
    expect run_command("attempts log hello log") == CommandResult { stdout: expected }
  })
}

test "practice gathers several essays, in whatever order they're named" with scenarios {
  first = typing("My frend<<<iend came becos<<ause teh<<he dog was enormus<<<<<<<big.")
  var second = typing("")
  second.now += 24h
  second.press("I recieve<<<<eive it because it is nes<ces~ary<<<sary, because, because.")
  expected = """
    Words I fought with
    ===================

    Finished writing hides the work that went into it. Here's some of yours.

    Worth a little practice
    -----------------------
    One letter or two
      necessary       nece[ss]ary         3 tries, 1 pause
      Tip: Tap the word out, with two taps for a double.

    ie and ei
      friend          fr[ie]nd            2 tries
      receive         rec[ei]ve           2 tries
      Tip: It's often ie, and often ei after c.

    Words you set aside
    -------------------
    You reached for these, and they're still yours to use.
      enormous (a guess): you wrote "big" instead

    Words that come easily now
    --------------------------
      because: once a fight, and since then typed straight off 3 times

    """
  with_tool(() => {
    write_file("a", first.export())
    write_file("b", second.export())
    expect run_command("practice a b") == CommandResult { stdout: expected }
    expect run_command("practice --all b a") == CommandResult { stdout: expected }
  })
}

test "a fight in a later essay undoes fluency, in whatever order they're named" with scenarios {
  first = typing("Becos<<ause because because because.")
  var second = typing("")
  second.now += 24h
  second.press("So becos<<ause.")
  with_tool(() => {
    write_file("a", first.export())
    write_file("b", second.export())
    expect run_command("practice a").stdout.contains("come easily now")
    for logs in ["a b", "b a"] {
      list = run_command("practice {logs}").stdout
      expect list.contains("bec[au]se") and not list.contains("come easily now")
    }
  })
}

test "a log that's cut off inside a character is damaged" with scenarios {
  with_tool(() => {
    write_file("bad", concat([hello, "\n", "é".bytes[..1]]))
    expect run_command("text bad")
      == CommandResult { exit_code: 1, stderr: "fought: bad: it isn't UTF-8 text\n" }
  })
}

test "whatever byte is damaged, a log gives its text or exits with 1" with scenarios {
  log = "{hello}\n{`{"op":"final","text":"Hello"}`}".replace("Hello", "Café")
  with_tool(() => {
    for position in 0..log.size {
      var damaged = copy log.bytes
      damaged[position] = if position % 2 == 0 { 0xff } else { 'x' }
      write_file("bad", damaged)
      outcome = run_command("text bad")
      expect (outcome.exit_code, outcome.stdout) is (0, "Café") | (1, "")
    }
  })
}

test "a spelling that one essay flags isn't praised for being typed in the next" with scenarios {
  var first = typing("It was definatly<<ely good."), second = typing("")
  first.flag("definately")
  second.now += 24h
  second.press("Definately yes. Definately no. Definately not.")
  expected = """
    Words I fought with
    ===================

    Finished writing hides the work that went into it. Here's some of yours.

    Worth looking up with someone
    -----------------------------
      the word you tried as "definately": you kept at it, but the checker wasn't sure

    """
  with_tool(() => {
    write_file("a", first.export())
    write_file("b", second.export())
    expect run_command("practice {each("a b", "b a")}") == CommandResult { stdout: expected }
  })
}

type Case = small | capital | shouted

fn Case.of(self, word: Str) -> Text {
  match self {
    :small => "{word}"
    :capital => word[..1].upper_ascii() + word[1..]
    :shouted => word.upper_ascii()
  }
}

// What the student does about a flag.
table Answer        | is_by_case_alone: Bool {
  nothing           | false
  word_deleted      | false
  sentence_deleted  | false
  replaced          | false
  respelled         | false
  recased_and_back  | false
  recased_respelled | false
  another_recased   | false
  first_key         | true
  typed_again       | true
  suggestion        | true
  after_a_move      | true
  recased_replaced  | true
  recased_then_gone | true
}

// Writes a sentence at the essay's start, in which the word is flagged while it's being typed.
fn Typist.answer_flag(edit self, word: Str, answer: Answer) {
  other = if word == word.lower_ascii() { Case.capital.of(word) } else { word.lower_ascii() }
  @caret = 0
  @press("So {word} ")
  @flag(word)
  @press("will do. ")
  if answer == :after_a_move {
    @cut("So {word} will do. ")
    @press("Yes. ")
    @paste("So {word} will do. ")
  }

  is_recased = answer is :after_a_move | :typed_again | :recased_and_back | :recased_respelled
    | :recased_replaced | :recased_then_gone
  if is_recased { @press_after(word, "<".repeat(word.size) + other) }
  match answer {
    :nothing | :typed_again | :after_a_move => {}
    :word_deleted => @cut(" {word}")
    :sentence_deleted => @cut("So {word} will do. ")
    :recased_then_gone => @cut("So {other} will do. ")
    :replaced | :recased_replaced | :respelled | :recased_respelled => {}
    :recased_and_back => @press("<".repeat(word.size) + word)
    :another_recased => @press_after("will ", "{word} <{"<".repeat(word.size)}{other} ")
    :first_key => @press_after("So ", ">{other[..1]}")
    :suggestion => @accept(word, other)
  }

  replacement = match answer {
    :replaced | :recased_replaced => "mud"
    :respelled | :recased_respelled => "kangaroo"
    else => return
  }

  @press_after("So ", ">".repeat(word.size) + replacement)
}

type Use = typed(Case) | fought(Case) | suggested(Case) | flagged(Case, Answer)
type Uses = List<Use> where it.size <= 4

test "an unknown spelling is praised or taught just when no log has a flag that counts" (
  essays: [Uses; 3],
  first_named: u8,
) with scenarios {
  var logs: List<Text> = [typing("A cangaru<<<<<<<kangaru hid.").export()], is_doubted = false
  for day, uses in essays {
    var student = typing("")
    student.now += 24h * day
    if day == 0 {
      student.press("A kangaruu<<u hid. kangaru? Kangaru! KANGARU. kangarU. ")
    }

    for use in uses {
      student.caret = 0
      match use {
        :typed(case) => student.press("A {case.of("kangaru")} ran. ")
        :fought(case) => student.press("A cangaru<<<<<<<{case.of("kangaru")} ran. ")
        :suggested(case) => {
          student.press("A cangaru ran. ")
          student.accept("cangaru", case.of("kangaru"))
          student.cut(" {case.of("kangaru")}")
        }
        :flagged(case, answer) => {
          student.answer_flag(case.of("kangaru"), answer)
          if not answer.is_by_case_alone { is_doubted = true }
        }
      }
    }

    logs.push(student.export())
  }

  with_tool(() => {
    for day, log in logs { write_file("{day}", log) }
    names = [0, 1, 2, 3].map(day => "{(day + Int(first_named)) % 4}").join(" ")
    list = run_command("practice --all {names}").stdout.lower_ascii()
    expect list.contains("\n  kangaru") == not is_doubted
    expect list.contains("the word you tried as \"kangaru\"") or not is_doubted
  })
}

test "a listed word is known, but beginning one counts for nothing" with scenarios {
  var student = typing("We saw the battle today.")
  student.press_after("battle", "<<<<<<bottle")
  student.press_after("today.", " We maintain it well.")
  student.press_after("maintain", "<<<<<<<<keep")
  student.press_after("well.", " He sed<<aid so.")
  expected = """
    change of mind  battle → bottle
    change of mind  maintain
    struggle        sed → said

    """
  with_tool(() => {
    write_file("log", student.export())
    write_file("a", "Battle\r\nmaintain\r\nsedan\r\n")
    write_file("b", "\u{feff}'BATTLE', sedan")
    write_file("c", "self-maintain")
    expect run_command("attempts {each("--words a log", "--words b log --words c")}")
      == CommandResult { stdout: expected }
  })
}

test "a listed word isn't a well-known hard one, and no flag puts it in doubt" with scenarios {
  var student = typing("A crocdile<<<<odile came at one o'klock<<<<<clock.")
  student.flag("o'clock")
  with_tool(() => {
    write_file("log", student.export())
    write_file("words", "crocodile O’Clock")
    list = run_command("practice --words words log").stdout
    expect list.contains("\n  o'clock  ") and not list.contains("croc")
  })
}

test "a list that's missing, isn't UTF-8 or has no word is named" with scenarios {
  (file, problem) = each(
    ("missing", "no such file or folder"),
    ("bad", "it isn't UTF-8 text"),
    ("empty", "it has no words"),
  )
  with_tool(() => {
    write_file("words", "volcano\n")
    write_file("bad", concat(["caf", "é".bytes[..1]]))
    write_file("empty", each("", "\n--\n", "' ’"))
    expect run_command("{each("practice", "attempts")} --words words --words {file} hello")
      == CommandResult { exit_code: 2, stderr: "fought: {file}: {problem}\n" }
  })
}

const title = "Words I fought with\n===================\n\n"
const no_fights = "{title}No word put up a fight this time, so there's nothing to practice.\n\n"
const fights = "{title}Finished writing hides the work that went into it. Here's some of yours.\n\n"

const second_look = """
  Worth a second look
  -------------------
  These are in your writing, but not in your word list.
  """

// The practice list for these essays, which are written a day apart.
fn practice_with(words: Str, essays: [Typist], options: Str = "") -> Text {
  write_file("words", words)
  printed("practice {options} --words words", essays)
}

fn expect_practice(words: Str, essays: [Typist], expected: Str, options: Str = "") {
  with_tool(() => {
    expect practice_with(words, essays, options) == "{expected}\n"
  })
}

test "four leftovers are worth a second look, or all of them" with scenarios {
  words = "volcano\nEgypt\nbland\ndust\nglazer\nglacier\n"
  essays = [
    typing("We saw a volcanoe in egipt. It was a zorblat on an iland."),
    typing("Volcanoe dust is hot enuf. We saw a glacer."),
  ]
  four = """
    {no_fights}{second_look}
      volcano (a guess): you wrote "volcanoe"
      Egypt (a guess): you wrote "egipt"
      the word you wrote as "enuf"
      glacier (a guess): you wrote "glacer"
    """
  all = """
    {four}
      island (a guess): you wrote "iland"
      the word you wrote as "zorblat"
    """
  expect_practice(words, essays, "{four}\n\nThat's plenty for now. Add --all to see 2 more words.")
  expect_practice(words, essays, all, "--all")
}

test "names, numbers, single letters and pasted words need no second look" with scenarios {
  var student = typing("Zara came at one o’clock. We saw Zara on the 3rd day. ")
  student.press("The crater's magma was at x. It was ")
  student.paste("pyroclastic")
  student.press(" rock. Becuase it was hot we ran.")
  expected = "{no_fights}{second_look}\n  because (a guess): you wrote \"becuase\""
  expect_practice("o'clock\nmagma, crater\n", [student], expected)
}

test "a leftover's spelling isn't praised or taught, even where it was suggested" with scenarios {
  var student = typing("A fosel fell.")
  student.accept("fosel", "fossel")
  later = typing("Fossel rock is hard. ".repeat(each(1, 3)))
  with_tool(() => {
    expect practice_with("fossil", [student]).contains("\n  fossel  ")
    list = practice_with("fossil", [student, later])
    expect list.contains("tried as \"fossel\": you kept at it") and not list.contains("\n  fossel")
  })
}

test "a name is still taught, and gains nothing from being left in lower case" with scenarios {
  essays = [typing("We saw Zarra<<a."), typing("So zara ran. ".repeat(3))]
  with_tool(() => {
    list = practice_with("fossil", essays)
    expect list.contains("\n  Zara  ") and list.contains("you wrote as \"zara\"")
  })
}

test "a fight that ends in a leftover is with its guess, or is to be looked up" with scenarios {
  student = typing("It was nesesary «necesary to go. We found a fosel «fossel there.")
  expected = """
    {fights}Worth a little practice
    -----------------------
    One letter or two
      necessary (a guess)  nece[ss]ary         2 tries
      Tip: Tap the word out, with two taps for a double.

    Worth looking up with someone
    -----------------------------
      the word you tried as "fossel": you kept at it, but the checker wasn't sure

    {second_look}
      fossil (a guess): you wrote "fossel"
      necessary (a guess): you wrote "necesary"
    """
  expect_practice("fossil\n", [student], expected)
}

test "a guess is taught if it's a well-known hard word or has eight letters" with scenarios {
  (tries, line) = each(
    ("frend «freind", "friend (a guess)  "),
    ("cangaru «kangaru", "kangaroo (a guess)  "),
    ("volkanoe «volcanoe", "the word you tried as \"volcanoe\""),
    ("mustunt «mustent", "the word you tried as \"mustent\""),
    ("zorblut «zorblat", "the word you tried as \"zorblat\""),
    ("frend «freind «freinds", "friends (a guess)  "),
    ("fosel «fossel «fossels", "the word you tried as \"fossel\""),
    ("frend «friend «friendship", "friend  "),
  )
  var student = typing("So {tries} ran.")
  if each(false, true) and tries.count("«") == 1 { student.flag(tries.cut_text("«").1 else "") }
  with_tool(() => {
    expect practice_with("kangaroo volcano mustn't fossil fossils", [student])
      .contains("\n  {line}")
  })
}

test "a guess joins its word's other fights, and is no guess once it's written" with scenarios {
  (keys, line) = each(
    ("nesesary «necessary", "necessary       nece[ss]ary         4 tries"),
    ("nesesery «necesery", "necessary (a guess)  nece[ss]ary         4 tries"),
    ("necessary", "necessary       nece[ss]ary         2 tries"),
    ("necesary", "necessary (a guess)  nece[ss]ary         2 tries"),
  )
  essays = [typing("It was {keys}."), typing("It was nesesary «necesary.")]
  with_tool(() => {
    expect practice_with("fossil", essays).contains("\n  {line}\n")
  })
}

test "a name doesn't make a fight that ends in a leftover right" with scenarios {
  student = typing("My Fossel\nWe found a fosel «fossel there.")
  with_tool(() => {
    expect practice_with("fossil", [student]).contains("tried as \"fossel\": you kept at it")
  })
}

test "a misspelling isn't taught for being the stem of a leftover" with scenarios {
  student = typing("So frend <<<<<<freind <ship grew.")
  with_tool(() => {
    list = practice_with("friendship", [student])
    expect run_command("attempts --words words 0").stdout == "struggle  frend → freind\n"
    expect list.contains("\n  friendship (a guess)  ") and not list.contains("\n  freind")
  })
}

test "a leftover restarts its guess's fluency, and adds no tries" with scenarios {
  essays = [
    typing("My frend<<<iend came. We ran becos<<ause it was late."),
    typing("A friend came because I did. ".repeat(3)),
    typing("My freind saw a volcano."),
  ]
  expected = """
    {fights}Worth a little practice
    -----------------------
    ie and ei
      friend          fr[ie]nd            2 tries
      Tip: It's often ie, and often ei after c.

    {second_look}
      friend (a guess): you wrote "freind"

    Words that come easily now
    --------------------------
      because: once a fight, and since then typed straight off 3 times
    """
  expect_practice("volcano\n", essays, expected)
}

test "fluency restarts when a leftover is typed, and not when it's moved or tidied" with scenarios {
  var student = typing("A fosil<<sil fell. A fossil lay. A fossel broke. ")
  student.press("A fossil sank. ".repeat(3))
  match each(0..4) {
    0 => student.press_after("lay. ", ">>>F")
    1 => {
      student.paste("A fossel broke. ")
      student.cut("A fossel broke. ")
    }
    way => {
      student.cut("A fossel broke. ")
      student.caret = student.text.size
      student.paste(if way == 2 { "A fossel broke. " } else { "fossel" })
    }
  }

  with_tool(() => {
    list = practice_with("fossil", [student])
    expect list.contains("you wrote \"fossel\"") and list.ends_with("straight off 3 times\n")
  })
}

test "a leftover brings back a word that was set aside only if it was a fight" with scenarios {
  (tries, line) = each(
    ("enormos", "enormous (a guess): you wrote \"big\" instead"),
    ("enormus «enormos", "enormous (a guess)  "),
  )
  essays = [typing("It was enormus «big."), typing("It was {tries}.")]
  with_tool(() => {
    expect practice_with("fossil", essays).contains("\n  {line}")
  })
}

test "a set-aside word gets a guess from the list" with scenarios {
  var student = typing("It is fotosynthesis at work.")
  student.flag("fotosynthesis")
  student.cut("fotosynthesis")
  student.press("light")
  student.press_after("work.", " It has chlorofyll «chlorophyll in it.")
  student.flag("chlorophyll")
  expected = """
    {fights}Worth a little practice
    -----------------------
    One sound, several spellings
      chlorophyll     chloro[ph]yll       2 tries
      Tip: Pair it with a word you know that's spelled the same way.

    Words you set aside
    -------------------
    You reached for these, and they're still yours to use.
      photosynthesis (a guess): you wrote "light" instead
    """
  expect_practice("photosynthesis\nchlorophyll\n", [student], expected)
}

test "a set-aside word is guessed from its last try, and only if it has to be" with scenarios {
  (tries, later, line) = each(
    ("phosel «phossel «fossel", "", "fossil (a guess): you wrote \"mud\" instead"),
    ("fossel «phosel «phossel", "", "the word you tried as \"phossel\": you wrote \"mud\" instead"),
    ("fosel «fossel", "A fossil fell.", "fossil  "),
    ("enormus", "", "enormous (a guess): you wrote \"mud\" instead"),
    ("Zarra «Zara", "", "Tara (a guess): you wrote \"mud\" instead"),
    ("Zarra «Zara", "We saw Zara.", "Zara  "),
  )
  essays = [typing("We saw {tries} «mud there."), typing(later)]
  with_tool(() => {
    expect practice_with("fossil enorms Tara", essays).contains("\n  {line}")
  })
}

test "a set-aside word whose suggested spelling is in doubt gets a guess" with scenarios {
  var student = typing("We saw fosel there.")
  student.accept("fosel", "fossel")
  student.flag("fossel")
  student.press_after("fossel", "<<<<<<mud")
  with_tool(() => {
    expect practice_with("fossil", [student]).contains("fossil (a guess): you wrote \"mud\"")
  })
}

test "the order of logs doesn't matter even if all their times tie" with scenarios {
  (one, other) = each(
    ("My frend<<<iend.", "We beleive<<<<ieve."),
    ("So enormus<<<<<<<big.", "So enormus<<<<<<<fat."),
    ("Fosel<<sel.", "fosel<<sel."),
    ("My frend<<<iend said.", "My friend sed<<aid."),
  )
  with_tool(() => {
    write_file("words", "fossil")
    write_file("a", typing(one.pad_end(21)).export())
    write_file("b", typing(other.pad_end(21)).export())
    command = each("practice", "practice --words words")
    list = run_command("{command} a b").stdout
    expect list.starts_with(fights) and list == run_command("{command} b a").stdout
  })
}

test "a tie falls in the same way with a list and without" with scenarios {
  essays = [("a", "My frend came.", "frend", "friend"), ("b", "It is enuf now.", "enuf", "enough")]
  with_tool(() => {
    write_file("words", "fossil")
    for (name, text, wrong, right) in essays {
      var student = Typist {}
      student.insert(text)
      student.cut(wrong)
      student.insert(right)
      write_file(name, student.export())
    }

    list = run_command("practice {each("a b", "b a")}").stdout
    expect list.cut_text("enough").1?.contains("friend") == true
    expect list == run_command("practice --words words a b").stdout
  })
}

type Deed = right | won | left | lost | pasted | scrapped | moved(u8, is_cut_first: Bool)
type Deeds = List<Deed> where it.size <= 6

// What should become of "kangaroo", and of its misspelling "kangaru".
data Tally { tries: Int = 0, unaided: Int = 0, is_written: Bool = false, is_left: Bool = false }

fn Tally.add(edit self, deed: Deed) {
  if deed is :won | :lost { @tries += 2 }
  if deed is :right | :won { @is_written = true }
  if deed is :left | :lost { @is_left = true }
  if deed is :won | :left | :lost { @unaided = 0 }
  if deed == :right { @unaided += 1 }
}

fn Tally.lines(self) -> List<Text> {
  var lines = List<Text>()
  if @tries > 0 and @unaided < 3 {
    lines.push("kangaroo {if @is_written { "" } else { "(a guess) " }}{@tries} tries")
  }

  if @is_left { lines.push("kangaroo (a guess): you wrote \"kangaru\"") }
  if @tries > 0 and @unaided >= 3 {
    lines.push("kangaroo: once a fight, and since then typed straight off {@unaided} times")
  }

  lines
}

fn essay_of(deeds: [Deed]) -> Typist {
  var student = typing(""), sentences = List<Text>()
  for number, deed in deeds {
    start = student.text.size
    student.caret = start
    match deed {
      :right => student.press("A kangaroo ran {number}. ")
      :won => student.press("A cangaru «kangaroo ran {number}. ")
      :left | :scrapped => student.press("Kangaru ran {number}. ")
      :lost => student.press("A cangaru «kangaru ran {number}. ")
      :pasted => student.paste("The kangaro hid {number}. ")
      :moved(pick, is_cut_first) => {
        if sentences.is_empty() { continue }
        sentence = sentences[Int(pick) % sentences.size]
        if is_cut_first { student.cut(sentence) }
        student.caret = student.text.size
        student.paste(sentence)
        if not is_cut_first { student.cut(sentence) }
        continue
      }
    }

    written = Text.from_chars(student.text[start..])
    if deed == :scrapped { student.cut(written) } else { sentences.push(written) }
  }

  student
}

test "a word and its leftover are listed as a simple tally says, in any order" (
  days: [Deeds; 3],
  last_uses: u8,
) with scenarios {
  plan = days.map(deeds => copy deeds[..]) + [List.filled(Int(last_uses) % 4, Deed.right)]
  var tally = Tally {}
  for deed in plan.flat_map(deeds => deeds) { tally.add(deed) }
  with_tool(() => {
    list = practice_with("kangaroo Kangaroo kangarzz", plan.map(deeds => essay_of(deeds)))
    lines = list.lines().filter(line => line.contains("angar"))
    expect lines.map(line => line.words().filter(word => not word.has('[')).join(" "))
      == tally.lines()

    write_file("a", "kangarzz Kangaroo")
    write_file("b", "kangaroo")
    expect run_command("practice --words a --words b 3 1 2 0").stdout == list
  })
}

test "a word that had to be mended isn't fluent because its old spelling followed" with scenarios {
  first = typing("He asked were <<<<<where it was.")
  var later = Typist { now: first.now + 24h }
  later.press(
    "He asked were <<<<<where we were going. I know were <<<<<where they were. "
      + "Tell me were <<<<<where you were."
  )
  with_tool(() => {
    write_file("a", first.export())
    write_file("b", later.export())
    expect run_command("practice a b").stdout == fights + """
      Worth a little practice
      -----------------------
      Words that sound alike
        where                               8 tries
        Tip: Put each one in a little sentence of its own.

      """
  })
}

test "an old spelling that follows its mend may be a leftover" with scenarios {
  student = typing("I went with my frend <<<<<<friend. My frend saw a volcano.")
  with_tool(() => {
    list = practice_with("volcano", [student])
    expect list.contains("\n  friend          fr[ie]nd            2 tries\n")
    expect list.ends_with("\n  friend (a guess): you wrote \"frend\"\n")
  })
}

const practicing = "{fights}Worth a little practice\n-----------------------\n"

// The list for someone who fought with "friend" alone.
fn friend_with(sentence: Str) -> Text {
  practicing + """
    ie and ei
      friend          fr[ie]nd            2 tries
        Copy out: {sentence}
      Tip: It's often ie, and often ei after c.

    """
}

// The list with sentences, for essays that are written a day apart.
fn sentences_for(essays: [Typist], options: Str = "") -> Text {
  list = printed("practice --sentences {options}", essays)
  backward = List.filled_by(essays.size, day => "{day}").reversed().join(" ")
  expect run_command("practice {options} --sentences {backward}") == CommandResult { stdout: list }

  // The option only adds its lines.
  others = list.split('\n').filter(line => not line.starts_with("    Copy out: "))
  expect printed("practice {options}", essays) == others.join("\n")
  list
}

test "a word to practice gets one of the student's own sentences" with scenarios {
  student = typing("It was a good day. My frend «friend came to tea. We had fun.")
  with_tool(() => {
    expect sentences_for([student]) == friend_with("My friend came to tea.")
  })
}

test "the sentence may come from an essay with no fight" with scenarios {
  first = typing("We met a friend. My friend came over to play. A FRIEND is good.")
  later = typing("I went to the sea with my frend «friend and her dog.")
  with_tool(() => {
    expect sentences_for([first, later]) == friend_with("A FRIEND is good.")
  })
}

test "a sentence that was deleted, or has another form of the word, isn't given" with scenarios {
  var student = typing("My friends came. My friend's dog ran. My friend sat.")
  earlier = copy student
  student.cut("My friend sat.")
  student.insert("We all sat down to eat with my frend ")
  student.cut("frend ")
  student.insert("friend and her dog.")
  expected = friend_with("We all sat down to eat with my friend and her dog.")
  with_tool(() => {
    expect sentences_for([student]) == expected

    // An earlier export of the same essay doesn't count.
    write_file("earlier", earlier.export())
    expect run_command("practice --sentences earlier 0").stdout == expected
  })
}

test "a word gets no line if its sentences are too short or too long" with scenarios {
  student = typing(
    "My Friend\nWe had enuf "
      + "«enough time to go down to the sea and play in the sun all day with our dog. Then my frend "
      + "«friend and I had to go back home in the car but we did not want to go yet."
  )
  with_tool(() => {
    expect sentences_for([student]) == practicing + """
      ie and ei
        friend          fr[ie]nd            2 tries
        Tip: It's often ie, and often ei after c.

      Words with gh
        enough          en[ough]            2 tries
          Copy out: We had enough time to go down to the sea and play in the sun all day with our dog.
        Tip: Learn these letters together, as one chunk.

      """
  })
}

test "a sentence is printed on one line, with its closing marks" with scenarios {
  student = typing(
    "I said, \"Stop!\"  “Is  Mr. Hill\tyour frend "
      + "«friend?!” It was fun.\n  Is 3.50 enuf "
      + "«enough for it  "
  )
  with_tool(() => {
    expect sentences_for([student]) == friend_with("“Is Mr. Hill your friend?!”") + """

      Words with gh
        enough          en[ough]            2 tries
          Copy out: Is 3.50 enough for it
        Tip: Learn these letters together, as one chunk.

      """
  })
}

test "two words may get the same sentence, with --all and a word list" with scenarios {
  student = typing("I beleive «believe my frend «friend saw a volcano. It had lava.")
  with_tool(() => {
    write_file("words", "volcano lava\n")
    expect sentences_for([student], "--all --words words") == practicing + """
      ie and ei
        believe         bel[ie]ve           2 tries
          Copy out: I believe my friend saw a volcano.
        friend          fr[ie]nd            2 tries
          Copy out: I believe my friend saw a volcano.
        Tip: It's often ie, and often ei after c.

      """
  })
}

test "either style of apostrophe will do, and a fluent word gets no sentence" with scenarios {
  first = typing(
    "I ran becuse "
      + "«because it was late. It’s very cold. I think its "
      + "«it's time for us to go."
  )
  later = typing("I sat because I could. I ate because I could. I left because I could.")
  with_tool(() => {
    expect sentences_for([first, later]) == practicing + """
      Words that sound alike
        it's                                2 tries
          Copy out: It’s very cold.
        Tip: Put each one in a little sentence of its own.

      Words that come easily now
      --------------------------
        because: once a fight, and since then typed straight off 3 times

      """
  })
}

test "a word that was set aside gets no sentence" with scenarios {
  student = typing("It was enormous. The dog was enormus «big.")
  with_tool(() => {
    list = sentences_for([student])
    expect list.contains("enormous: you wrote \"big\"") and not list.contains("Copy out")
  })
}

test "attempts and text don't take --sentences" with scenarios {
  with_tool(() => {
    outcome = run_command("{each("attempts", "text")} --sentences hello")
    expect outcome.exit_code == 2
      and outcome.stdout == ""
      and outcome.stderr.contains("--sentences")
  })
}

test "a sentence with a leftover isn't given, though one with a name is" with scenarios {
  first = typing("My frend «friend saw a volcanoe. My friend met zara.")
  later = typing("My friend and Zara saw it.")
  with_tool(() => {
    write_file("words", "volcano met")
    expect not sentences_for([first], "--words words").contains("Copy out")
    expect sentences_for([first, later], "--words words")
      .starts_with(friend_with("My friend and Zara saw it."))

    // Without a word list, there are no leftovers.
    expect sentences_for([first, later]) == friend_with("My friend met zara.")
  })
}

test "a sentence with an unknown spelling that any log flags isn't given" with scenarios {
  first = typing("My frend «friend Definately came. My friend came to paris.")
  var later = typing("It is definately paris to a friend.")
  for word in ["definately", "paris", "friend"] { later.flag(word) }
  later.accept("definately", "definitely")
  later.accept("paris", "Paris")
  with_tool(() => {
    expect sentences_for([first]) == friend_with("My friend Definately came.")

    // A flag counts for nothing on a known word, or if it was answered by case alone.
    expect sentences_for([first, later]).contains("Copy out: My friend came to paris.\n")
  })
}

test "however an essay was edited, a sentence is in its final text and has its word" (
  actions: List<Action>,
) with scenarios {
  var student = typing("My frend «friend came to tea. It was enuf «enough for us. ")
  student.act(actions)
  text = Text.from_chars(student.text).words().list().join(" ")
  with_tool(() => {
    write_file("words", "volcano")
    lines = sentences_for([student], each("", "--all --words words")).lines()
    for number, line in lines {
      sentence = line.strip_prefix("    Copy out: ") else continue
      word = lines[number - 1].trim().cut(' ').0.lower_ascii()
      expect text.contains(sentence)
      expect page.words_in(sentence.lower_ascii()).has(word)
    }
  })
}

const setting_aside = fights + """
  Words you set aside
  -------------------
  You reached for these, and they're still yours to use.

  """

// What the command prints for these essays, which are written a day apart.
fn printed(command: Str, essays: [Typist]) -> Text {
  var line = "{command}"
  for day, essay in essays {
    var dated = copy essay
    for edit change in dated.edits { change.at += 24h * day }
    write_file("{day}", dated.export())
    line.add(" {day}")
  }

  outcome = run_command(line)
  expect outcome == CommandResult { stdout: outcome.stdout }
  outcome.stdout
}

test "a word that only looks like the one that was given up isn't taught" with scenarios {
  with_tool(() => {
    expect printed("practice", [typing("It was terible «horrible today.")])
      == "{setting_aside}  terrible (a guess): you wrote \"horrible\" instead\n"
  })
}

test "the word that was written instead is the first that was typed" with scenarios {
  student = typing("It was dificult «hard but different. It was dangerus «fun so we ran.")
  with_tool(() => {
    expect printed("practice", [student]) == setting_aside + """
        difficult (a guess): you wrote "hard" instead
        dangerous (a guess): you wrote "fun" instead

      """
  })
}

test "a later word takes over the tries only if it puts the old spelling right" with scenarios {
  student = typing(
    "We saw a giraff «girafe «horse. A pirat «pirate came. "
      + "It was beutiful «nice and beautiful. It was enormus «very big."
  )
  with_tool(() => {
    expect printed("attempts", [student]) == """
      set aside    giraff → girafe, replaced by "horse"
      finger slip  pirat → pirate
      struggle     beutiful → beautiful
      set aside    enormus, replaced by "big"

      """
  })
}

test "a misplaced space is no fight, and takes away no fluency" with scenarios {
  var student = typing("My frend «friend came. My friend sat. My friend ate. My friend left. ")
  student.press("We went toschool today. It was beau tiful there. I saw myfriend ")
  student.press_after("went to", " ")
  student.press_after("beau", ">")
  student.accept("myfriend", "my friend")
  student.press("go.")
  with_tool(() => {
    expect printed("practice", [student]) == fights + """
      Words that come easily now
      --------------------------
        friend: once a fight, and since then typed straight off 3 times

      """
  })
}

test "going back to the first spelling leaves the fight" with scenarios {
  var student = typing("I beleive «believe «beleive you.")
  if each(false, true) { student.flag("beleive") }
  expected = practicing + """
    ie and ei
      believe         bel[ie]ve           3 tries
      Tip: It's often ie, and often ei after c.

    """
  with_tool(() => {
    expect printed("practice", [student]) == expected
    expect practice_with("volcano", [student])
      == "{expected}\n{second_look}\n  believe (a guess): you wrote \"beleive\"\n"
  })
}

test "and takes away the word's fluency" with scenarios {
  first = typing("My frend «friend came. My friend sat. My friend ate. My friend left. ")
  var later = typing("My freind «friend «freind came.")
  later.flag("freind")
  with_tool(() => {
    expect printed("practice", [first, later]) == practicing + """
      ie and ei
        friend          fr[ie]nd            5 tries
        Tip: It's often ie, and often ei after c.

      """
  })
}

test "a sentence with a spelling that was put right or set aside isn't given" with scenarios {
  first = typing(
    "I Beleive my friend. My friend is beutiful. It was beutiful «nice. "
      + "We went to the park with my friend."
  )
  later = typing(
    "My freind «friend is my best freind. I beleive «believe that we can all go there. "
      + "We swam in the sea on Wensday «Wednesday after tea. "
  )
  with_tool(() => {
    expect sentences_for([first, later]) == practicing + """
      ie and ei
        friend          fr[ie]nd            2 tries
          Copy out: We went to the park with my friend.
        believe         bel[ie]ve           2 tries
          Copy out: I believe that we can all go there.
        Tip: It's often ie, and often ei after c.

      Silent letters
        Wednesday       We[d]nesday         2 tries
          Copy out: We swam in the sea on Wednesday after tea.
        Tip: Say it the silly way, sounding every letter.

      Words you set aside
      -------------------
      You reached for these, and they're still yours to use.
        beautiful (a guess): you wrote "nice" instead

      """
  })
}

// What happens to some spellings in a sentence, and which of them mustn't then be copied out.
table Trouble    | keys: Str                         | wrong: Str            | fine: Str {
  fight          | "beleive «believe"                | "beleive"             | "believe"
  long_fight     | "crocadile «crokodile «crocodile" | "crocadile crokodile" | "crocodile"
  slip           | "wrold «world"                    | "wrold"               | "world"
  given_up       | "giraff «girafe «zebra"           | "giraff girafe"       | "zebra"
  left_out       | "rinos «rhinoss «"                | "rinos rhinoss"       | ""
  gone_back      | "sed «said «sed"                  | "sed"                 | "said"
  slip_again     | "teh «the «teh"                   | "teh"                 | "the"
  slip_replaced  | "hgouse «house «cabin"            | "hgouse"              | "house cabin"
  new_ending     | "fone «phone «phoning"            | "fone"                | "phone phoning"
  run_together   | "toschool «to school"             | "toschool"            | "school"
  sound_alike    | "there «their"                    | ""                    | "there their"
  known_given_up | "wud «would «can"                 | "wud"                 | "would"
  change_of_mind | "gentle «kind, strolls «strolled" | ""                    | "gentle strolls"
  number         | "1984 «1985"                      | ""                    | "1984"
}

data Troubled { trouble: Trouble, is_in_later_log: Bool, is_deleted: Bool }

test "a sentence is passed over just when it has an unknown spelling that was put right or set aside" (
  drawn: List<Troubled>,
  target: Trouble,
  pick: u8,
  is_shouted: Bool,
) with scenarios {
  spellings = "{target.wrong} {target.fine}".words().map(word => "{word}")
  spelling = spellings[Int(pick) % spellings.size]
  short = "My friend {if is_shouted { spelling.upper_ascii() } else { spelling }}."
  var essays = [typing("{short} We all went with my frend «friend. "), typing("Hello. ")]
  var is_ruled_out = false
  for Troubled { trouble, is_in_later_log, is_deleted } in drawn.first_items(4) {
    edit essay = essays[if is_in_later_log { 1 } else { 0 }]
    start = essay.text.size
    for change in typing("Sam {trouble.keys}. ").edits {
      essay.change(
        :typed,
        start + change.position,
        change.removed.size,
        Text.from_chars(change.inserted),
      )
    }

    if is_deleted {
      essay.change(:typed, start, essay.text.size - start, "")
    } else if trouble.wrong.words().has(spelling) {
      is_ruled_out = true
    }
  }

  expected = if is_ruled_out { "We all went with my friend." } else { short }
  with_tool(() => {
    expect sentences_for(essays, "--all").contains("2 tries\n    Copy out: {expected}\n")
  })
}

test "a sentence that comes back in a pasted revision keeps its fight" with scenarios {
  var student = typing("My frend «friend came. I beleive «believe it rained. We had tea.")
  student.cut("My friend came. I believe it rained. We had tea.")
  student.paste("My friend came. I believe it poured. We had cake.")
  with_tool(() => {
    expect printed("attempts", [student])
      == "struggle   frend → friend\nrewritten  7 words in deleted sentences\n"
  })
}
