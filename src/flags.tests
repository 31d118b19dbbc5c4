// A flagged spelling is in doubt in every log that is named.
import server/scenarios { CommandResult, run_command, write_file }
import ./runs { with_tool }
import ./typist { Typist, typing }

test "a spelling that one essay flags isn't praised for being typed in the next" with scenarios {
  var first = typing("It was definatly<<ely good."), second = typing("")
  first.flag("definately")
  second.now += 24h
  second.press("Definately yes. Definately no. Definately not.")
  expected = """
    Words I fought with
    ===================

    Finished writing hides the work that went into it. Here's some of yours.

    Worth looking up with someone
    -----------------------------
      the word you tried as "definately": you kept at it, but the checker wasn't sure

    """
  with_tool(() => {
    write_file("a", first.export())
    write_file("b", second.export())
    expect run_command("practice {each("a b", "b a")}") == CommandResult { stdout: expected }
  })
}

type Case = small | capital | shouted

fn Case.of(self, word: Str) -> Text {
  match self {
    :small => "{word}"
    :capital => word[..1].upper_ascii() + word[1..]
    :shouted => word.upper_ascii()
  }
}

// What the student does about a flag.
table Answer        | is_by_case_alone: Bool {
  nothing           | false
  word_deleted      | false
  sentence_deleted  | false
  replaced          | false
  respelled         | false
  recased_and_back  | false
  recased_respelled | false
  another_recased   | false
  first_key         | true
  typed_again       | true
  suggestion        | true
  after_a_move      | true
  recased_replaced  | true
  recased_then_gone | true
}

// Writes a sentence at the essay's start, in which the word is flagged while it's being typed.
fn Typist.answer_flag(edit self, word: Str, answer: Answer) {
  other = if word == word.lower_ascii() { Case.capital.of(word) } else { word.lower_ascii() }
  @caret = 0
  @press("So {word} ")
  @flag(word)
  @press("will do. ")
  if answer == :after_a_move {
    @cut("So {word} will do. ")
    @press("Yes. ")
    @paste("So {word} will do. ")
  }

  is_recased = answer is :after_a_move | :typed_again | :recased_and_back | :recased_respelled
    | :recased_replaced | :recased_then_gone
  if is_recased { @press_after(word, "<".repeat(word.size) + other) }
  match answer {
    :nothing | :typed_again | :after_a_move => {}
    :word_deleted => @cut(" {word}")
    :sentence_deleted => @cut("So {word} will do. ")
    :recased_then_gone => @cut("So {other} will do. ")
    :replaced | :recased_replaced | :respelled | :recased_respelled => {}
    :recased_and_back => @press("<".repeat(word.size) + word)
    :another_recased => @press_after("will ", "{word} <{"<".repeat(word.size)}{other} ")
    :first_key => @press_after("So ", ">{other[..1]}")
    :suggestion => @accept(word, other)
  }

  replacement = match answer {
    :replaced | :recased_replaced => "mud"
    :respelled | :recased_respelled => "kangaroo"
    else => return
  }

  @press_after("So ", ">".repeat(word.size) + replacement)
}

type Use = typed(Case) | fought(Case) | suggested(Case) | flagged(Case, Answer)

type Uses = List<Use> where it.size <= 4

test "an unknown spelling is praised or taught just when no log has a flag that counts" (
  essays: [Uses; 3],
  first_named: u8,
) with scenarios {
  var logs: List<Text> = [typing("A cangaru<<<<<<<kangaru hid.").export()], is_doubted = false
  for day, uses in essays {
    var student = typing("")
    student.now += 24h * day
    if day == 0 {
      student.press("A kangaruu<<u hid. kangaru? Kangaru! KANGARU. kangarU. ")
    }

    for use in uses {
      student.caret = 0
      match use {
        :typed(case) => student.press("A {case.of("kangaru")} ran. ")
        :fought(case) => student.press("A cangaru<<<<<<<{case.of("kangaru")} ran. ")
        :suggested(case) => {
          student.press("A cangaru ran. ")
          student.accept("cangaru", case.of("kangaru"))
          student.cut(" {case.of("kangaru")}")
        }
        :flagged(case, answer) => {
          student.answer_flag(case.of("kangaru"), answer)
          if not answer.is_by_case_alone { is_doubted = true }
        }
      }
    }

    logs.push(student.export())
  }

  with_tool(() => {
    for day, log in logs { write_file("{day}", log) }
    names = [0, 1, 2, 3].map(day => "{(day + Int(first_named)) % 4}").join(" ")
    list = run_command("practice --all {names}").stdout.lower_ascii()
    expect list.contains("\n  kangaru") == not is_doubted
    expect list.contains("the word you tried as \"kangaru\"") or not is_doubted
  })
}
