// Mending a word into one that sounds like it.
import ./typist { Typist, typing }

test "a sound-alike is a struggle, however little its letters agree" {
  student = typing(
    "We past <<<<<passed the shop. Our team one <<<<won it. We had a guessed <<<<<<<<guest at home."
  )
  expect student.attempts()
    == "struggle  past → passed\nstruggle  one → won\nstruggle  guessed → guest\n"
}

test "a sound-alike is a struggle in the other direction too, and when it's mended later" {
  var student = typing("We ran passed the shop. We had won dog.")
  student.retype("passed", "past")
  student.retype("won", "one")
  expect student.attempts() == "struggle  passed → past\nstruggle  won → one\n"
}

const sound_alikes_file: [u8] = embed "words/sound_alikes.txt"

// Every two words that the program knows to sound alike, in both directions.
fn all_pairs() -> List<(Text, Text)> {
  var pairs = List<(Text, Text)>()
  for line in sound_alikes_file.utf8_lossy().lines() {
    for one in line.words() {
      for other in line.words().filter(word => word != one) { pairs.push((one, other)) }
    }
  }

  pairs
}

type Mending =
  | backspaced
  | before_its_space
  | selected_later
  | only_the_wrong_letters
  | with_a_slip
  | after_a_stray_key
  | by_way_of_another_word
  | by_way_of_a_lookalike
  | there_and_back
  | suggested
  | pasted
  | typed_behind_it
  | typed_in_front_of_it
  | behind_a_new_word
  | with_its_neighbors
  | with_two_later_words
  | flagged_and_wiped_out
  | then_deleted
  | then_replaced

fn mending(wrong: Str, right: Str, way: Mending) -> Typist {
  var student = typing("I woke. Sam {wrong}")
  if way is not :backspaced | :before_its_space { student.press(" jumps flatly up pink kilns.") }
  start = "I woke. Sam ".size
  student.caret = start + wrong.size
  wipe = "<".repeat(wrong.size)
  match way {
    :backspaced => student.press(" <{wipe}{right} jumps.")
    :before_its_space => student.press("{wipe}{right} jumps.")
    :selected_later | :then_deleted | :then_replaced => {
      student.change(:typed, start, wrong.size, "")
      student.insert(right)
      if way != :selected_later { student.press("<".repeat(right.size)) }
      if way == :then_replaced { student.press("rabbit") }
    }
    :only_the_wrong_letters => student.correct(wrong, right)
    :with_a_slip => student.press("{wipe}{right[..1]}q<{right[1..]}")
    :after_a_stray_key => student.press("{wipe}x<{right}")
    :by_way_of_another_word => student.press("{wipe}rabbit<<<<<<{right}")
    :by_way_of_a_lookalike => student.press("{wipe}{wrong}d<{wipe}{right}")
    :there_and_back => for word in [right, wrong, right] {
      student.change(:typed, start, student.caret - start, "")
      student.press("{word} ")
    }
    :suggested => student.change(:suggested, start, wrong.size, right)
    :pasted => {
      student.press(wipe)
      student.paste(right)
    }
    :typed_behind_it => {
      student.press(" {right}")
      student.change(:typed, start, wrong.size + 1, "")
    }
    :typed_in_front_of_it => student.press_after("Sam ", "{right} {">".repeat(wrong.size + 1)}")
    :behind_a_new_word => student.press("{wipe}gladly {right}")
    :with_its_neighbors => student.retype("Sam {wrong} jumps", "Sam gladly {right} jumps")
    :with_two_later_words => student.retype("{wrong} jumps flatly", "{right} digs")
    :flagged_and_wiped_out => {
      student.change(:flagged, start, wrong.size, wrong)
      student.retype("{wrong} jumps flatly up pink", "{right} digs")
    }
  }

  student
}

test "every two sound-alikes are a fight, however the one is mended into the other" {
  way = each(Mending.all)
  var lost = List<Text>()
  for (wrong, right) in all_pairs() {
    // Until it's typed past, "to" is just the beginning of "too".
    if way == :before_its_space and right.starts_with(wrong) { continue }
    fights = mending(wrong, right, way).fights()
    is_found = fights is [fight] and fight.attempts[0].spelling == wrong and fight.spelling == right
    if not is_found { lost.push("{wrong}>{right}") }
  }

  expect lost.join(" ") == ""
}

test "a sound-alike that wasn't typed past is no fight if it's just the other's beginning" {
  pairs = all_pairs().filter(((short, long)) => long.starts_with(short))
  expect pairs.has(("to", "too")) and pairs.has(("breath", "breathe"))
  for (short, long) in pairs {
    findings = mending(short, long, :before_its_space).findings()
    expect not findings.any(finding => finding.verdict.is_fight())
  }
}

test "a deleted sentence isn't marked when the new one begins with a sound-alike" {
  (front, back) = each(("", ""), ("", " pink kilns."), ("Sam ", ""))
  var marked = List<Text>()
  for (was, now) in all_pairs() {
    // After a deletion in two goes, a longer word counts as mended, and keeps its sentence.
    if front + back != "" and was.replace("'", "").size > 3 { continue }
    var student = typing("I woke. {front}{was} jumps pink kilns. Dad left.")
    student.retype("{was} jumps pink kilns.".trim_suffix(back), "{now} digs.")
    for rest in [front, back] { student.cut(rest) }
    findings = student.findings()
    if findings.any(finding => finding.verdict is not :smooth | :rewritten) { marked.push(was) }
  }

  expect marked.join(" ") == ""
}
