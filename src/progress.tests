import ./typist { Typist, typing }

const fight = "becos<<ause "

fn standings(student: Typist) -> List<(Text, Standing)> {
  student.hard_words().map(word => (word.spelling else "?", word.standing))
}

test "three unaided uses after a fight make a word fluent" {
  expect standings(typing("{fight} because Because")) == [("because", :practicing)]
  expect standings(typing("{fight} because Because because")) == [("because", :fluent(3))]
}

test "uses that came before the latest fight don't count" {
  expect standings(typing("{fight} because because because {fight}")) == [("because", :practicing)]

  var student = typing("becos because because because")
  student.press_after("becos", "<<ause")
  expect standings(student) == [("because", :practicing)]
}

test "a use that's pasted, suggested or hesitant doesn't count" {
  var student = typing("{fight} because because bec~ause ")
  student.paste("because ")
  student.press("becuase")
  student.accept("becuase", "because")
  expect standings(student) == [("because", :practicing)]
}

test "a word is set aside until the student writes it" {
  giving_up = "so enormus<<<<<<<big "
  expect standings(typing("enormous {giving_up}")) == [("enormous", :set_aside("big"))]
  expect standings(typing("{giving_up} enormous")) == [("enormous", :practicing)]
}

test "a flagged spelling never becomes fluent" {
  var student = typing("rinos<ceros rinoceros rinoceros rinoceros")
  student.flag("rinoceros")
  expect standings(student) == [("?", :unconfirmed)]
}

test "the hardest word comes first, and a name keeps its capital" {
  expect standings(typing("{fight} Febuary<<<<ruery<<<ary")).map(word => word.0)
    == ["February", "because"]
}

test "text that's typed straight off has no hard words" (text: Text) {
  var student = typing("")
  for char in text.chars { student.change(:typed, student.caret, 0, "{char}") }
  expect standings(student) == []
}

test "a later fight counts, whatever its case, apostrophe or way of writing an accent" {
  (word, keys) = each(
    ("because", "BECOS<<AUSE"),
    ("doesn't", "dusn’t<<<<<oesn’t"),
    ("café", "caffay<<<e\u{301}"),
    ("enormous", "enormus<<<<<<<big"),
  )
  found = standings(typing("{word} {word} {word} so {keys} "))
  expect found is [(_, :practicing | :set_aside(_))]
}

test "a slip stays off the list when another word was a fight" {
  expect standings(typing("teh<<he {fight} wrold<<<<orld")) == [("because", :practicing)]
}

test "uses from before a fight don't count after the clock is set back" {
  var student = typing("because because because ")
  student.now -= 1h
  student.press(fight)
  expect standings(student) == [("because", :practicing)]
}

test "a word that's parted from another hasn't just been typed" {
  var student = typing("wonderfulbecause {fight} because because beautiful")
  student.paste("because")
  student.press_after(each("wonderful", "beautiful"), " ")
  expect standings(student).has(("because", :practicing))
}

table Use    | keys: Str {
  unaided    | "because "
  in_a_row   | "Because because "
  fought     | "becos<<ause "
  slipped    | "becuase<<<<ause "
  hesitant   | "bec~ause "
  pasted     | ""
  other_word | "frend<<<iend "
}

test "a word is fluent only after three unaided uses that the log has after its last fight" (
  uses: List<(Use, i8)>,
  is_clock_steady: Bool,
) {
  var student = typing(fight), unaided = 0
  for (use, hours) in uses {
    if not is_clock_steady { student.now += 1h * Int(hours) }
    if use == :pasted { student.paste("because ") } else { student.press(use.keys) }
    if use == :fought { unaided = 0 }
    if use is :unaided | :in_a_row { unaided += use.keys.count("ecause") }
  }

  deserved: Standing = if unaided >= 3 { :fluent(unaided) } else { :practicing }
  found = standings(student).first_where(word => word.0 == "because") else panic("it was a fight")

  // A clock that was set back can hide a success, but can't make one up.
  if is_clock_steady { expect found.1 == deserved }
  if found.1 is :fluent(count) { expect 3 <= count <= unaided }
}

test "moving or capitalizing an old fight doesn't undo fluency" {
  var student = typing("So {fight}it fell. because because because. ")
  if each(false, true) {
    student.press_after("So ", ">B")
  } else {
    student.cut("So because it fell. ")
    student.caret = student.text.size
    student.paste("So because it fell. ")
  }

  expect standings(student) == [("because", :fluent(3))]
}

test "uses from before a word was mended at its front don't count" {
  var student = typing("A nife. knife knife knife.")
  student.press_after("A ", "k")
  expect standings(student) == [("knife", :practicing)]
}

test "a use counts even if it takes the place of an older word" {
  var student = typing("I left as it fell. So {fight} because because")
  student.press_after("as", "<<because")
  expect standings(student) == [("because", :fluent(3))]
}

test "changing a replacement doesn't set aside a word that's been written since" {
  var student = typing("So enormus<<<<<<<big it is. We saw an enormous dog.")
  student.press_after("big", "<<<tall")
  expect standings(student) == [("enormous", :practicing)]
}

type Visit = write | write_over_old_word | fight | mend_front | give_up | move(u8) | capitalize(u8)

test "a word's standing follows the order of the log, wherever on the page it's written" (
  visits: List<Visit>,
) {
  var student = typing("a nife. a cup. ".repeat(visits.size) + "a nife<<<<knife. ")
  var unaided = 0, deserved = Standing.practicing
  for visit in visits {
    student.caret = student.text.size
    text = Text.from_chars(student.text)
    sentences = text.trim_suffix(". ").split_text(". ").map(words => "{words}. ")
    match visit {
      :write => student.press("a knife. ")
      :write_over_old_word => student.press_after("up", "<<<knife")
      :fight => student.press("a nife<<<<knife. ")
      :mend_front => student.change(:typed, student.find(" nife") + 1, 0, "k")
      :give_up => student.press("a nife<<<<knife<<<<<saw fell on my toe. ")
      :move(pick) | :capitalize(pick) => {
        number = Int(pick) % sentences.size
        (start, sentence) = (sentences[..number].sum(earlier => earlier.size), sentences[number])
        if visit is :move(_) {
          student.change(:typed, start, sentence.size, "")
          student.change(:pasted, 0, 0, sentence)
        } else if sentence != "a nife. " {
          student.caret = start + "a ".size
          student.press(">{sentence[2..3].upper_ascii()}")
        }

        continue
      }
    }

    unaided = if visit is :write | :write_over_old_word { unaided + 1 } else { 0 }
    deserved = if visit == :give_up { :set_aside("saw") } else { :practicing }
    if unaided >= 3 { deserved = :fluent(unaided) }
  }

  expect "{standings(student)}".lower_ascii() == "{[("knife", deserved)]}"
}

test "uses from before a word was given up don't count" {
  var student = typing("It was enormus<<os work.")
  student.flag("enormos")
  student.press(" An enormous dog. An enormous cat. An enormous rat.")
  student.cut("enormos ")
  expect standings(student) == [("enormous", :set_aside(none))]
}

type GivingUp = deleted | backspaced | replaced | replaced_twice | replaced_and_deleted
type UseCount = Int where 0 <= it <= 4

test "a fight ends just when its word is given up, however that's done" (
  before: UseCount,
  after: UseCount,
  last: UseCount,
  way: GivingUp,
) {
  var student = typing("It was enormus<<os work.")
  student.flag("enormos")
  student.press(" An enormous dog.".repeat(before))
  if way == :backspaced {
    student.press_after("enormos", "<<<<<<<")
  } else {
    student.cut("enormos")
  }

  if way is not :deleted | :backspaced { student.press("big") }
  student.caret = student.text.size
  student.press(" An enormous cat.".repeat(after))

  // What becomes of the replacement is no part of the fight.
  if way is :replaced_twice | :replaced_and_deleted { student.cut("big") }
  if way == :replaced_twice { student.press("hard") }
  student.caret = student.text.size
  student.press(" An enormous rat.".repeat(last))

  replacement: Text? = match way {
    :replaced => "big"
    :replaced_twice => "hard"
    else => none
  }

  deserved: Standing = match after + last {
    0 => :set_aside(replacement)
    1 | 2 => :practicing
    else => :fluent(after + last)
  }

  expect standings(student) == [("enormous", deserved)]
}
