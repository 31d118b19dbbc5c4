// A deleted word's old spelling comes again, in what's typed in its place.
import server/scenarios { run_command, write_file }
import ./journal
import ./printouts { preamble }
import ./runs { practice_with, with_tool }
import ./typist { Typist, typing }

test "a fight stays when its old spelling follows" {
  expect typing("It was to <<<too hot to play.").attempts() == "struggle  to → too\n"
}

test "an echo hides no finger slip, and no fight that had later words or took more tries" {
  var student = typing("I no there ")
  student.retype("no there ", "know there is no time. We saw teh ")
  student.retype("teh ", "the dog and teh cat. My frend ")
  student.retype("frend ", "freind ")
  student.retype("freind ", "friend and her freind came.")
  expect student.attempts() == """
    struggle     no → know
    finger slip  teh → the
    struggle     frend → freind → friend

    """
}

test "a word that comes back first, a deleted neighbor and a new sentence make no fight" {
  var student = typing("I want to <<<you to come. It was too hot to ")
  student.retype("too hot to ", "to play out in the sun. To be fair it rained.")
  student.retype("To be fair it rained.", "Two dogs came to us.")
  expect student.attempts() == """
    change of mind  too
    change of mind  hot
    rewritten       5 words in deleted sentences

    """
}

const mended_pairs: List<(Text, Text)> = [
  ("to", "too"),
  ("were", "where"),
  ("their", "there"),
  ("one", "won"),
  ("passed", "past"),
  ("frend", "friend"),
  ("untill", "until"),
  ("goverment", "government"),
  ("teh", "the"),
  ("wrold", "world"),
  ("walk", "walks"),
  ("form", "from"),
]

// Nothing else in these essays is like it.
const unrelated = "quiz"

type Few = Int where 0 <= it <= 3
type Manner = straight_off | with_a_slip | with_a_slip_mended_later | typed_in_front
type Afterward = nothing | sentence_deleted | front_deleted_too | mend_deleted

data Revision {
  pick: u8,
  is_flagged: Bool,
  takes_earlier_word: Bool,  // It's typed again.
  later_words: Few,          // These are deleted too,
  retyped: Few,              // and up to this many are typed again.
  has_new_word_first: Bool,
  words_between: Few,
  manner: Manner,
  afterward: Afterward,
}

fn Revision.mend(self) -> (Text, Text) { mended_pairs[Int(@pick) % mended_pairs.size] }

// The word is deleted, and its mend is typed in its place, with `follower` soon after.
fn Revision.followed_by(self, follower: Str) -> Typist {
  (wrong, right) = @mend()
  later = [" jumps", " gladly", " backward"].first_items(@later_words)
  ending = if @afterward == :front_deleted_too { "." } else { "" }
  var student = typing("I slid. Big Sam {wrong}{later.join("")}{ending}")
  if ending == "" { student.press(" daily.") }
  student.press(" Dad sang.")
  if @is_flagged { student.flag(wrong) }

  tried = match @manner {
    :with_a_slip => "{right[..1]}x<{right[1..]}"
    :with_a_slip_mended_later => right + right[right.size - 1..]
    else => right
  }

  rest = (later.first_items(@retyped) + [" pink", " mice", " digs"][..@words_between]).join("")
  earlier = if @takes_earlier_word { "Sam " } else { "" }
  opening = if @has_new_word_first { "lazy " } else { "" }
  keys = "{opening}{tried}{rest} {follower} milk{ending}"
  deleted = "{wrong}{later.join("")}{ending}"
  if @manner == :typed_in_front {
    student.press_after("Sam ", "{keys} {">".repeat(deleted.size + 1)}")
  } else {
    student.retype(earlier + deleted, earlier + keys)
  }

  if @manner == :with_a_slip_mended_later { student.press_after(tried, "<") }
  student
}

fn Revision.go_on(self, edit student: Typist) {
  right = @mend().1
  (start, end) = (student.find("Big Sam"), student.find(" Dad sang"))
  match @afterward {
    :nothing => {}
    :sentence_deleted => student.change(:typed, start, end - start, "")
    :front_deleted_too =>
      student.change(:typed, start, student.find(right) + right.size - start, "")
    :mend_deleted => {
      student.press_after("Dad sang", " on")  // Or the follower may be a retry, typed beside it.
      student.cut(" {right}")
    }
  }
}

// The slips and fights that began with this spelling.
fn Typist.marks_on(self, spelling: Str) -> List<Text> {
  marked = @findings().filter(finding => finding.verdict is :slip | :struggle | :given_up(_))
  own = marked.filter(finding => finding.attempts[0].spelling == spelling)
  own.map(finding => journal.write([finding]))
}

fn Typist.straight_off(self, spelling: Str) -> Int {
  @findings()
    .count(use => use.verdict == :smooth and use.attempts is [only] and only.spelling == spelling)
}

test "a slip or a fight is what it would be with an unrelated word for its old spelling" (
  revisions: List<Revision>,
) {
  for revision in revisions {
    (wrong, right) = revision.mend()
    var echoed = revision.followed_by(wrong), plain = revision.followed_by(unrelated)
    is_mend = plain.marks_on(wrong).any(mark => mark.contains("→"))
    expect echoed.marks_on(wrong).any(mark => mark.contains("→")) == is_mend
    if not is_mend { continue }

    revision.go_on(edit echoed)
    revision.go_on(edit plain)
    expect echoed.marks_on(wrong) == plain.marks_on(wrong)
    expect echoed.straight_off(right) == 0
    expect echoed.straight_off(wrong) == plain.straight_off(unrelated)
  }
}

test "a try that's only put right after the old spelling has followed is still a mend" {
  (deleted, wrong, tried, right) =
    each(("were", "were", "wheer", "where"), ("frend came up here", "frend", "firend", "friend"))
  var student = typing("I woke. Sam {deleted} today.")
  student.retype(deleted, "{tried} and {wrong}")
  student.retype(tried, right)
  expect student.marks_on(wrong) == ["struggle  {wrong} → {tried} → {right}\n"]
}

test "a word in front of the old spelling that was no try at it doesn't become one" {
  var student = typing("I woke. Sam to <<<you to come.")
  student.retype("you", "two")
  expect student.attempts() == "change of mind  you\n"
}

test "the old spelling is the same word if nothing in front of it is a mend of it" {
  (deleted, keys) = each(
    ("to", "today to"),
    ("to", "to be too"),
    ("friend", "freind and friend"),
    ("we were", "where we were"),
    ("to hot too", "too hot to"),
  )
  var student = typing("I woke. Sam {deleted} ran.")
  student.retype(deleted, keys)
  expect student.attempts() == "Every word went down in one go.\n"
}

test "in a rewording, the old spelling is the same word unless the first new word is a retry" {
  (deleted, keys, gone) = each(
    ("their was snow outside", "there is their", ["was", "snow", "outside"]),
    ("their was the snow", "there is their", ["was", "the", "snow"]),
    ("teh big dog barked", "the cat and teh", ["big", "dog", "barked"]),
  )
  var student = typing("I woke. Sam {deleted} today.")
  student.retype(deleted, keys)
  expect student.attempts() == gone.map(word => "change of mind  {word}\n").join("")
}

test "a word that was deleted along with it is no try at it, however far it has moved" {
  var student = typing("I woke. Sam frend came up with my friend today.")
  student.retype("frend came up with my friend", "friend and frend")
  expect student.marks_on("frend") == []
}

test "a word that was put right isn't tried again by a lookalike in front of it" {
  (wrong, right, other) = each(("wich", "which", "with"), ("teh", "the", "ten"))
  var student = typing("Sam {wrong} ran.")
  student.retype(wrong, right)
  expected = student.attempts()
  student.retype(right, "{other} {right}")
  expect student.attempts() == expected
}

test "a deleted word is mended, and a later one with its spelling is typed again" {
  var student = typing("It was to hot two <<<<to play.")
  student.retype("to hot to", "too hot to")
  expect student.attempts() == "struggle  to → too\nstruggle  two → to\n"
}

test "an echo may be the mend of another deleted word" {
  var student = typing("It was to hot two play.")
  student.retype("to hot two", "too hot to go and")
  expect student.attempts() == "struggle  to → too\nstruggle  two → to\n"
}

test "an echo doesn't keep a sentence whose first new word only looks like a retry" {
  var student = typing("I woke. My frend came home early. We left.")
  student.retype("frend came home early.", "{each("", "x<")}Friend ships and frend sail.")
  student.cut("My ")
  expect student.attempts().ends_with("5 words in deleted sentences\n")
  expect student.marks_on("frend") == []
}

test "a word that had to be mended isn't fluent because its old spelling followed" with scenarios {
  first = typing("He asked were <<<<<where it was.")
  var later = Typist { now: first.now + 24h }
  later.press(
    "He asked were <<<<<where we were going. I know were <<<<<where they were. "
      + "Tell me were <<<<<where you were."
  )
  with_tool(() => {
    write_file("a", first.export())
    write_file("b", later.export())
    expect run_command("practice a b").stdout == preamble + """
      Worth a little practice
      -----------------------
      Words that sound alike
        where                               8 tries
        Tip: Put each one in a little sentence of its own.

      """
  })
}

test "an old spelling that follows its mend may be a leftover" with scenarios {
  student = typing("I went with my frend <<<<<<friend. My frend saw a volcano.")
  with_tool(() => {
    list = practice_with("volcano", [student])
    expect list.contains("\n  friend          fr[ie]nd            2 tries\n")
    expect list.ends_with("\n  friend (a guess): you wrote \"frend\"\n")
  })
}
