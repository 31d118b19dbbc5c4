import ./episodes { Attempt }
import ./progress { Standing }

fn word(spelling: Text?, standing: Standing) -> HardWord {
  HardWord { spelling, is_guess: false, standing, attempts: [Attempt { spelling: "rinos" }] }
}

test "with no hard words, the report says so" {
  expect write([], false).ends_with("nothing to practice.\n")
}

test "a word whose spelling is unknown is named by its last try" {
  text = write([word(none, :set_aside(none)), word(none, :unconfirmed)], false)
  expect text.contains("the word you tried as \"rinos\": you left it out\n")
  expect text.contains("the word you tried as \"rinos\": you kept at it")
}

type Count = Int where 0 <= it <= 12

test "every word is either shown or counted as waiting" (practicing: Count, others: Count) {
  standing = each(Standing.unconfirmed, Standing.set_aside("big"), Standing.fluent(3))
  words = List.filled(others, word("zebra", standing))
    + List.filled(practicing, word("zebra", :practicing))
  expect write(words, true).count("  zebra") == words.size

  text = write(words, false)
  shown = min(practicing, 8) + min(others, 4)
  expect text.count("  zebra") == shown
  expect text.contains("Add --all to see {words.size - shown} more") == (shown < words.size)
}
