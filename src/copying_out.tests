// What `--sentences` adds to the practice list.
import server/scenarios { CommandResult, run_command, write_file }
import ./page
import ./printouts { practicing }
import ./runs { printed, with_tool }
import ./typist { Action, Typist, typing }

// The list for someone who fought with "friend" alone.
fn friend_with(sentence: Str) -> Text {
  practicing + """
    ie and ei
      friend          fr[ie]nd            2 tries
        Copy out: {sentence}
      Tip: It's often ie, and often ei after c.

    """
}

// The list with sentences, for essays that are written a day apart.
fn sentences_for(essays: [Typist], options: Str = "") -> Text {
  list = printed("practice --sentences {options}", essays)
  backward = List.filled_by(essays.size, day => "{day}").reversed().join(" ")
  expect run_command("practice {options} --sentences {backward}") == CommandResult { stdout: list }

  // The option only adds its lines.
  others = list.split('\n').filter(line => not line.starts_with("    Copy out: "))
  expect printed("practice {options}", essays) == others.join("\n")
  list
}

test "a word to practice gets one of the student's own sentences" with scenarios {
  student = typing("It was a good day. My frend «friend came to tea. We had fun.")
  with_tool(() => {
    expect sentences_for([student]) == friend_with("My friend came to tea.")
  })
}

test "the sentence may come from an essay with no fight" with scenarios {
  first = typing("We met a friend. My friend came over to play. A FRIEND is good.")
  later = typing("I went to the sea with my frend «friend and her dog.")
  with_tool(() => {
    expect sentences_for([first, later]) == friend_with("A FRIEND is good.")
  })
}

test "a sentence that was deleted, or has another form of the word, isn't given" with scenarios {
  var student = typing("My friends came. My friend's dog ran. My friend sat.")
  earlier = copy student
  student.cut("My friend sat.")
  student.insert("We all sat down to eat with my frend ")
  student.cut("frend ")
  student.insert("friend and her dog.")
  expected = friend_with("We all sat down to eat with my friend and her dog.")
  with_tool(() => {
    expect sentences_for([student]) == expected

    // An earlier export of the same essay doesn't count.
    write_file("earlier", earlier.export())
    expect run_command("practice --sentences earlier 0").stdout == expected
  })
}

test "a word gets no line if its sentences are too short or too long" with scenarios {
  student = typing(
    "My Friend\nWe had enuf "
      + "«enough time to go down to the sea and play in the sun all day with our dog. Then my frend "
      + "«friend and I had to go back home in the car but we did not want to go yet."
  )
  with_tool(() => {
    expect sentences_for([student]) == practicing + """
      ie and ei
        friend          fr[ie]nd            2 tries
        Tip: It's often ie, and often ei after c.

      Words with gh
        enough          en[ough]            2 tries
          Copy out: We had enough time to go down to the sea and play in the sun all day with our dog.
        Tip: Learn these letters together, as one chunk.

      """
  })
}

test "a sentence is printed on one line, with its closing marks" with scenarios {
  student = typing(
    "I said, \"Stop!\"  “Is  Mr. Hill\tyour frend "
      + "«friend?!” It was fun.\n  Is 3.50 enuf "
      + "«enough for it  "
  )
  with_tool(() => {
    expect sentences_for([student]) == friend_with("“Is Mr. Hill your friend?!”") + """

      Words with gh
        enough          en[ough]            2 tries
          Copy out: Is 3.50 enough for it
        Tip: Learn these letters together, as one chunk.

      """
  })
}

test "two words may get the same sentence, with --all and a word list" with scenarios {
  student = typing("I beleive «believe my frend «friend saw a volcano. It had lava.")
  with_tool(() => {
    write_file("words", "volcano lava\n")
    expect sentences_for([student], "--all --words words") == practicing + """
      ie and ei
        believe         bel[ie]ve           2 tries
          Copy out: I believe my friend saw a volcano.
        friend          fr[ie]nd            2 tries
          Copy out: I believe my friend saw a volcano.
        Tip: It's often ie, and often ei after c.

      """
  })
}

test "either style of apostrophe will do, and a fluent word gets no sentence" with scenarios {
  first = typing(
    "I ran becuse "
      + "«because it was late. It’s very cold. I think its "
      + "«it's time for us to go."
  )
  later = typing("I sat because I could. I ate because I could. I left because I could.")
  with_tool(() => {
    expect sentences_for([first, later]) == practicing + """
      Words that sound alike
        it's                                2 tries
          Copy out: It’s very cold.
        Tip: Put each one in a little sentence of its own.

      Words that come easily now
      --------------------------
        because: once a fight, and since then typed straight off 3 times

      """
  })
}

test "a word that was set aside gets no sentence" with scenarios {
  student = typing("It was enormous. The dog was enormus «big.")
  with_tool(() => {
    list = sentences_for([student])
    expect list.contains("enormous: you wrote \"big\"") and not list.contains("Copy out")
  })
}

test "a sentence with a leftover isn't given, though one with a name is" with scenarios {
  first = typing("My frend «friend saw a volcanoe. My friend met zara.")
  later = typing("My friend and Zara saw it.")
  with_tool(() => {
    write_file("words", "volcano met")
    expect not sentences_for([first], "--words words").contains("Copy out")
    expect sentences_for([first, later], "--words words")
      .starts_with(friend_with("My friend and Zara saw it."))

    // Without a word list, there are no leftovers.
    expect sentences_for([first, later]) == friend_with("My friend met zara.")
  })
}

test "a sentence with an unknown spelling that any log flags isn't given" with scenarios {
  first = typing("My frend «friend Definately came. My friend came to paris.")
  var later = typing("It is definately paris to a friend.")
  for word in ["definately", "paris", "friend"] { later.flag(word) }
  later.accept("definately", "definitely")
  later.accept("paris", "Paris")
  with_tool(() => {
    expect sentences_for([first]) == friend_with("My friend Definately came.")

    // A flag counts for nothing on a known word, or if it was answered by case alone.
    expect sentences_for([first, later]).contains("Copy out: My friend came to paris.\n")
  })
}

test "however an essay was edited, a sentence is in its final text and has its word" (
  actions: List<Action>,
) with scenarios {
  var student = typing("My frend «friend came to tea. It was enuf «enough for us. ")
  student.act(actions)
  text = Text.from_chars(student.text).words().list().join(" ")
  with_tool(() => {
    write_file("words", "volcano")
    lines = sentences_for([student], each("", "--all --words words")).lines()
    for number, line in lines {
      sentence = line.strip_prefix("    Copy out: ") else continue
      word = lines[number - 1].trim().cut(' ').0.lower_ascii()
      expect text.contains(sentence)
      expect page.words_in(sentence.lower_ascii()).has(word)
    }
  })
}

test "a sentence with a spelling that was put right or set aside isn't given" with scenarios {
  first = typing(
    "I Beleive my friend. My friend is beutiful. It was beutiful «nice. "
      + "We went to the park with my friend."
  )
  later = typing(
    "My freind «friend is my best freind. I beleive «believe that we can all go there. "
      + "We swam in the sea on Wensday «Wednesday after tea. "
  )
  with_tool(() => {
    expect sentences_for([first, later]) == practicing + """
      ie and ei
        friend          fr[ie]nd            2 tries
          Copy out: We went to the park with my friend.
        believe         bel[ie]ve           2 tries
          Copy out: I believe that we can all go there.
        Tip: It's often ie, and often ei after c.

      Silent letters
        Wednesday       We[d]nesday         2 tries
          Copy out: We swam in the sea on Wednesday after tea.
        Tip: Say it the silly way, sounding every letter.

      Words you set aside
      -------------------
      You reached for these, and they're still yours to use.
        beautiful (a guess): you wrote "nice" instead

      """
  })
}

// What happens to some spellings in a sentence, and which of them mustn't then be copied out.
table Trouble    | keys: Str                         | wrong: Str            | fine: Str {
  fight          | "beleive «believe"                | "beleive"             | "believe"
  long_fight     | "crocadile «crokodile «crocodile" | "crocadile crokodile" | "crocodile"
  slip           | "wrold «world"                    | "wrold"               | "world"
  given_up       | "giraff «girafe «zebra"           | "giraff girafe"       | "zebra"
  left_out       | "rinos «rhinoss «"                | "rinos rhinoss"       | ""
  gone_back      | "sed «said «sed"                  | "sed"                 | "said"
  slip_again     | "teh «the «teh"                   | "teh"                 | "the"
  slip_replaced  | "hgouse «house «cabin"            | "hgouse"              | "house cabin"
  new_ending     | "fone «phone «phoning"            | "fone"                | "phone phoning"
  run_together   | "toschool «to school"             | "toschool"            | "school"
  sound_alike    | "there «their"                    | ""                    | "there their"
  known_given_up | "wud «would «can"                 | "wud"                 | "would"
  change_of_mind | "gentle «kind, strolls «strolled" | ""                    | "gentle strolls"
  number         | "1984 «1985"                      | ""                    | "1984"
}

data Troubled { trouble: Trouble, is_in_later_log: Bool, is_deleted: Bool }

test "a sentence is passed over just when it has an unknown spelling that was put right or set aside" (
  drawn: List<Troubled>,
  target: Trouble,
  pick: u8,
  is_shouted: Bool,
) with scenarios {
  spellings = "{target.wrong} {target.fine}".words().map(word => "{word}")
  spelling = spellings[Int(pick) % spellings.size]
  short = "My friend {if is_shouted { spelling.upper_ascii() } else { spelling }}."
  var essays = [typing("{short} We all went with my frend «friend. "), typing("Hello. ")]
  var is_ruled_out = false
  for Troubled { trouble, is_in_later_log, is_deleted } in drawn.first_items(4) {
    edit essay = essays[if is_in_later_log { 1 } else { 0 }]
    start = essay.text.size
    for change in typing("Sam {trouble.keys}. ").edits {
      essay.change(
        :typed,
        start + change.position,
        change.removed.size,
        Text.from_chars(change.inserted),
      )
    }

    if is_deleted {
      essay.change(:typed, start, essay.text.size - start, "")
    } else if trouble.wrong.words().has(spelling) {
      is_ruled_out = true
    }
  }

  expected = if is_ruled_out { "We all went with my friend." } else { short }
  with_tool(() => {
    expect sentences_for(essays, "--all").contains("2 tries\n    Copy out: {expected}\n")
  })
}
