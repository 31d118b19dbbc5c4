import ./episodes { Attempt }
import ./progress { Standing }
import ./typist { built_in }

fn word(spelling: Text?, standing: Standing) -> HardWord {
  HardWord { spelling, is_guess: false, standing, attempts: [Attempt { spelling: "rinos" }] }
}

test "with no hard words, the report says so" {
  expect write([], [], false, built_in).ends_with("nothing to practice.\n")
}

test "a word whose spelling is unknown is named by its last try" {
  text = write([word(none, :set_aside(none)), word(none, :unconfirmed)], [], false, built_in)
  expect text.contains("the word you tried as \"rinos\": you left it out\n")
  expect text.contains("the word you tried as \"rinos\": you kept at it")
}

type Count = Int where 0 <= it <= 12

test "every word is either shown or counted as waiting" (practicing: Count, others: Count) {
  standing = each(Standing.unconfirmed, Standing.set_aside("big"), Standing.fluent(3))
  words = List.filled(others, word("zebra", standing))
    + List.filled(practicing, word("zebra", :practicing))
  expect write(words, [], true, built_in).count("  zebra") == words.size

  text = write(words, [], false, built_in)
  shown = min(practicing, 8) + min(others, 4)
  expect text.count("  zebra") == shown
  expect text.contains("Add --all to see {words.size - shown} more") == (shown < words.size)
}

test "each section prints its first words, under its own heading" (counts: [Count; 4]) {
  sections = [
    ("Worth a little practice", Standing.practicing, 8),
    ("Words you set aside", Standing.set_aside("big"), 4),
    ("Worth looking up with someone", Standing.unconfirmed, 4),
    ("Words that come easily now", Standing.fluent(3), 4),
  ]

  var words = List<HardWord>(), expected = List<Text>(), waiting = 0
  for rank in 0..12 {
    for index, (_, standing, _) in sections {
      if rank < counts[index] { words.push(word("zebra{index}x{rank}", standing)) }
    }
  }

  for index, (heading, _, room) in sections {
    if counts[index] > 0 { expected.push(heading) }
    for rank in 0..counts[index] {
      if rank < room { expected.push("zebra{index}x{rank}") } else { waiting += 1 }
    }
  }

  text = write(words, [], false, built_in)
  var printed = List<Text>()
  for line in text.lines() {
    if sections.any(section => section.0 == line) { printed.push(line) }
    if line.starts_with("  zebra") { printed.push(line.trim().cut(' ').0.trim_suffix(":")) }
  }

  expect printed == expected
  expect if waiting == 0 { not text.contains("--all") } else { text.contains("see {waiting} more") }
}

test "every leftover is shown, or joins the count" (fights: Count, count: Count, shows_all: Bool) {
  words = List.filled(fights, word("zebra", :fluent(3)))
  left = List.filled_by(count, rank => Leftover { word: "yak{rank}", guess: none, times: [] })
  text = write(words, left, shows_all, built_in)
  room = if shows_all { 12 } else { 4 }
  expect text.lines().filter(line => line.contains("yak")).map(line => "{line}")
    == List.filled_by(min(count, room), rank => "  the word you wrote as \"yak{rank}\"")

  waiting = max(fights - room, 0) + max(count - room, 0)
  expect if waiting == 0 { not text.contains("--all") } else { text.contains("see {waiting} more") }
  expect text.contains("No word put up a fight") == (fights == 0)
  expect text.cut_text("come easily now").0.contains("second look") == (count > 0)
}
