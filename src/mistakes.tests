import ./typist { built_in }

// Returns the pairs, written as in "teh>the", that aren't classified as expected.
fn exceptions(pairs: Str, expected: Mistake?, is_finished: Bool = true) -> List<Str> {
  pairs.words().filter(pair => {
    (spelling, some(word)) = pair.cut('>') else panic("a pair has an arrow")
    classify(Attempt { spelling, is_finished }, word, built_in) != expected
  })
}

test "swapped, neighboring and bounced keys are slips" {
  expect exceptions("teh>the becuase>because thos>this th3>the wprk>work", :slip) == []
  expect exceptions("tthe>the thhe>the welll>well hgouse>house", :slip) == []
}

test "a wrong key that was caught before the word's end is a slip" {
  pairs = "chane>change distrubut>distribute eceiv>receive frreed>freedom woerk>work"
  expect exceptions(pairs, :slip, is_finished: false) == []
}

test "a space in the wrong place is a slip" {
  expect exceptions("becaus>because becausei>because", :slip) == []
}

test "letters that were chosen by ear, or mirrored, are misspellings" {
  expect exceptions("becos>because frend>friend untill>until runing>running", :misspelling) == []
  expect exceptions("recieve>receive littel>little bisk>disk dont>don't", :misspelling) == []
  expect exceptions("hopeing>hoping babys>babies there>their to>too", :misspelling) == []
}

test "a missing sound could be a slip or a misspelling" {
  expect exceptions("goverment>government wrd>word nolij>sausage", :unclear) == []
}

test "another word, or another form of it, is no mistake" {
  expect exceptions("house>horse run>ran bad>dad he>she The>the", none) == []
  expect exceptions("walks>walked making>make tries>try stopped>stop", none) == []
}

test "a false start is no mistake" {
  expect exceptions("bec>because tha>the wa>we", none, is_finished: false) == []
}

const alphabet = "abcdefghijklmnopqrstuvwxyz"

test "b and d, and p and q, are the only mirrored letters, whichever was typed" {
  var pairs = List<Text>()
  for one in alphabet.chars {
    for other in alphabet.chars {
      if are_mirrored(one, other) { pairs.push("{one}{other}") }
    }
  }

  expect pairs == ["bd", "db", "pq", "qp"]
}

test "a mirrored letter is spelling wherever it is, and even if the word was broken off" {
  var missed = List<Text>()
  for word in "park happen sleep queen square bottle rabbit club dragon garden friend".words() {
    for at in 0..word.size {
      mirrored = match word[at] {
        'b' => "d"
        'd' => "b"
        'p' => "q"
        'q' => "p"
        else => continue
      }

      spelling = word[..at] + mirrored + word[at + 1..]
      for is_finished in [true, false] {
        // A last key that's stopped at once may have been brushed on the way to the right one.
        if not is_finished and at + 1 == word.size { continue }
        if classify(Attempt { spelling, is_finished }, word, built_in) != :misspelling {
          missed.push(spelling)
        }
      }
    }
  }

  expect missed == []
}

// In each, the e is beside a key that it could have been brushed with.
test "an e that's added at the end or before an ending is spelling, and elsewhere is a slip" {
  spelling = """
    useing>using confuseing>confusing adviseable>advisable desireable>desirable nerveous>nervous
    ridiculouse>ridiculous humoreous>humorous adviseor>advisor kindely>kindly sadely>sadly
    noisey>noisy scarey>scary windey>windy carde>card
    """
  expect exceptions(spelling, :misspelling) == []
  expect exceptions("woerk>work gaerden>garden dreum>drum", :slip) == []
}

test "whether an e beside its neighbor is a stray key goes by just what follows it" {
  begins_an_ending = alphabet.char_list().filter(next => not is_stray(['n', 'r', 'e', next], 2))
  expect Text.from_chars(begins_an_ending) == "ailoy"
}

// These three try each letter in the other rules that tell spelling from a slip of one key.
fn letters_that_are_spelling(pair: fn(Char) -> (Text, Text)) -> Text {
  Text.from_chars(alphabet.char_list().filter(letter => {
    (typed, wanted) = pair(letter)
    by_one_key(typed.char_list(), wanted.char_list(), true) != :slip
  }))
}

test "doubling a letter is spelling just if English might double it" {
  expect letters_that_are_spelling(letter => ("tu{letter}{letter}1", "tu{letter}1"))
    == "bcdefglmnoprstz"
}

test "leaving off a first letter is spelling just if it may be silent" {
  expect letters_that_are_spelling(letter => ("12", "{letter}12")) == "ghkpw"
}

test "swapping an e with another letter is spelling just in ie, ei and a final le" {
  expect letters_that_are_spelling(letter => ("1e{letter}9", "1{letter}e9")).replace("e", "") == "i"
  expect letters_that_are_spelling(letter => ("1{letter}e9", "1e{letter}9")).replace("e", "") == "i"
  expect letters_that_are_spelling(letter => ("1e{letter}", "1{letter}e")).replace("e", "") == "il"
}
