// The command line: what each command prints, what it refuses, and naming several logs.
import server/scenarios { CommandResult, run_command, write_file }
import ./printouts { friend_to_practice, practicing, preamble }
import ./runs { hello, printed, with_tool }
import ./typist { Typist, typing }

test "text prints the final text, and adds nothing" with scenarios {
  with_tool(() => {
    expect run_command("text hello") == CommandResult { stdout: "Hello" }
  })
}

test "text replays every kind of edit, by code points" with scenarios {
  var student = typing("My 🐕 frendd<")
  student.caret = 0
  student.paste("Café\r\n")
  student.flag("frend")
  student.accept("frend", "friend")
  student.insert(" ran. ")
  with_tool(() => {
    expect printed("text", [student]) == "Café\r\nMy 🐕 friend ran. "
  })
}

test "practice shows the eight hardest words, and counts the rest" with scenarios {
  student = typing(
    "My frend «friend came. I beleive «believe it. We stay untill «until dark. "
      + "It is realy «really hot. We recieve «receive it. It is wierd «weird here. "
      + "We go tomorow «tomorrow at ten. I ate a peice «piece of it. "
      + "It is nesesary «necesary «necessary to go."
  )
  with_tool(() => {
    expect printed("practice", [student]) == practicing + """
      One letter or two
        necessary       nece[ss]ary         3 tries
        until           unti[l]             2 tries
        really          rea[ll]y            2 tries
        tomorrow        tomo[rr]ow          2 tries
        Tip: Tap the word out, with two taps for a double.

      ie and ei
        friend          fr[ie]nd            2 tries
        believe         bel[ie]ve           2 tries
        receive         rec[ei]ve           2 tries
        weird           w[ei]rd             2 tries
        Tip: It's often ie, and often ei after c.

      That's plenty for now. Add --all to see 1 more word.

      """
  })
}

test "attempts shows each attempt's flag, pauses and help" with scenarios {
  var student = typing("My fr~end ")
  student.flag("frend")
  student.accept("frend", "friend")
  student.press("came. It was enuf «")
  student.paste("enough")
  student.press(" for a cro~cod~ile.")
  with_tool(() => {
    expect printed("attempts", [student]) == """
      struggle  frend (flagged, 1 pause) → friend (suggested)
      struggle  enuf → enough (pasted)
      struggle  crocodile (2 pauses)

      """
  })
}

test "attempts shows each trail and its verdict" with scenarios {
  var student = typing("Teh<<he enormus<<<<<<<big dog is my fr~end. It ran.<<<<<<<")
  student.flag("frend")
  student.accept("frend", "friend")
  expected = """
    finger slip  Teh → The
    set aside    enormus, replaced by "big"
    struggle     frend (flagged, 1 pause) → friend (suggested)
    rewritten    2 words in deleted sentences

    """
  with_tool(() => {
    write_file("log", student.export())
    expect run_command("attempts log hello log") == CommandResult { stdout: expected }
  })
}

test "a missing or damaged log is named" with scenarios {
  with_tool(() => {
    expect run_command("text x")
      == CommandResult { exit_code: 2, stderr: "fought: x: no such file or folder\n" }

    write_file("bad", hello.replace("insert", "delete"))
    expect run_command("text bad") == CommandResult {
      exit_code: 1,
      stderr: "fought: bad: line 1: this edit doesn't match the text so far\n",
    }
  })
}

test "one log that doesn't add up stops the whole list" with scenarios {
  with_tool(() => {
    write_file("good", typing("My frend «friend came.").export())
    write_file("bad", "{typing("We had tea.").export()}\n{`{"op":"final","text":"We had cake."}`}")
    expect run_command("practice good bad") == CommandResult {
      exit_code: 1,
      stderr: "fought: bad: line 12: the edits don't add up to this final text\n",
    }
  })
}

test "a log that's cut off inside a character is damaged" with scenarios {
  with_tool(() => {
    write_file("bad", concat([hello, "\n", "é".bytes[..1]]))
    expect run_command("text bad")
      == CommandResult { exit_code: 1, stderr: "fought: bad: it isn't UTF-8 text\n" }
  })
}

test "whatever byte is damaged, a log gives its text or exits with 1" with scenarios {
  log = "{hello}\n{`{"op":"final","text":"Hello"}`}".replace("Hello", "Café")
  with_tool(() => {
    for position in 0..log.size {
      var damaged = copy log.bytes
      damaged[position] = if position % 2 == 0 { 0xff } else { 'x' }
      write_file("bad", damaged)
      outcome = run_command("text bad")
      expect (outcome.exit_code, outcome.stdout) is (0, "Café") | (1, "")
    }
  })
}

test "a list that's missing, isn't UTF-8 or has no word is named" with scenarios {
  (file, problem) = each(
    ("missing", "no such file or folder"),
    ("bad", "it isn't UTF-8 text"),
    ("empty", "it has no words"),
  )
  with_tool(() => {
    write_file("words", "volcano\n")
    write_file("bad", concat(["caf", "é".bytes[..1]]))
    write_file("empty", each("", "\n--\n", "' ’"))
    expect run_command("{each("practice", "attempts")} --words words --words {file} hello")
      == CommandResult { exit_code: 2, stderr: "fought: {file}: {problem}\n" }
  })
}

test "attempts and text don't take --sentences" with scenarios {
  with_tool(() => {
    outcome = run_command("{each("attempts", "text")} --sentences hello")
    expect outcome.exit_code == 2
      and outcome.stdout == ""
      and outcome.stderr.contains("--sentences")
  })
}

test "practice gathers several essays, in whatever order they're named" with scenarios {
  first = typing("My frend<<<iend came becos<<ause teh<<he dog was enormus<<<<<<<big.")
  var second = typing("")
  second.now += 24h
  second.press("I recieve<<<<eive it because it is nes<ces~ary<<<sary, because, because.")
  expected = """
    Words I fought with
    ===================

    Finished writing hides the work that went into it. Here's some of yours.

    Worth a little practice
    -----------------------
    One letter or two
      necessary       nece[ss]ary         3 tries, 1 pause
      Tip: Tap the word out, with two taps for a double.

    ie and ei
      friend          fr[ie]nd            2 tries
      receive         rec[ei]ve           2 tries
      Tip: It's often ie, and often ei after c.

    Words you set aside
    -------------------
    You reached for these, and they're still yours to use.
      enormous (a guess): you wrote "big" instead

    Words that come easily now
    --------------------------
      because: once a fight, and since then typed straight off 3 times

    """
  with_tool(() => {
    write_file("a", first.export())
    write_file("b", second.export())
    expect run_command("practice a b") == CommandResult { stdout: expected }
    expect run_command("practice --all b a") == CommandResult { stdout: expected }
  })
}

test "a fight in a later essay undoes fluency, in whatever order they're named" with scenarios {
  first = typing("Becos<<ause because because because.")
  var second = typing("")
  second.now += 24h
  second.press("So becos<<ause.")
  with_tool(() => {
    write_file("a", first.export())
    write_file("b", second.export())
    expect run_command("practice a").stdout.contains("come easily now")
    for logs in ["a b", "b a"] {
      list = run_command("practice {logs}").stdout
      expect list.contains("bec[au]se") and not list.contains("come easily now")
    }
  })
}

test "a log that's the beginning of another adds no uses" with scenarios {
  keys = "My frend «friend came. My friend sat. My friend ate. "
  with_tool(() => {
    write_file("a", typing(keys).export())
    write_file("b", typing("{keys}The end.").export())
    expect run_command("practice a b") == CommandResult { stdout: friend_to_practice }
  })
}

test "the order of logs doesn't matter even if all their times tie" with scenarios {
  (one, other) = each(
    ("My frend<<<iend.", "We beleive<<<<ieve."),
    ("So enormus<<<<<<<big.", "So enormus<<<<<<<fat."),
    ("Fosel<<sel.", "fosel<<sel."),
    ("My frend<<<iend said.", "My friend sed<<aid."),
  )
  with_tool(() => {
    write_file("words", "fossil")
    write_file("a", typing(one.pad_end(21)).export())
    write_file("b", typing(other.pad_end(21)).export())
    command = each("practice", "practice --words words")
    list = run_command("{command} a b").stdout
    expect list.starts_with(preamble) and list == run_command("{command} b a").stdout
  })
}

test "a tie falls in the same way with a list and without" with scenarios {
  essays = [("a", "My frend came.", "frend", "friend"), ("b", "It is enuf now.", "enuf", "enough")]
  with_tool(() => {
    write_file("words", "fossil")
    for (name, text, wrong, right) in essays {
      var student = Typist {}
      student.insert(text)
      student.cut(wrong)
      student.insert(right)
      write_file(name, student.export())
    }

    list = run_command("practice {each("a b", "b a")}").stdout
    expect list.cut_text("enough").1?.contains("friend") == true
    expect list == run_command("practice --words words a b").stdout
  })
}
