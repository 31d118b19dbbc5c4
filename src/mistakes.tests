// Returns the pairs, written as in "teh>the", that aren't classified as expected.
fn exceptions(pairs: Str, expected: Mistake?, is_finished: Bool = true) -> List<Str> {
  pairs.words().filter(pair => {
    (spelling, some(word)) = pair.cut('>') else panic("a pair has an arrow")
    classify(Attempt { spelling, is_finished }, word) != expected
  })
}

test "swapped, neighboring and bounced keys are slips" {
  expect exceptions("teh>the becuase>because thos>this th3>the wprk>work", :slip) == []
  expect exceptions("tthe>the thhe>the welll>well hgouse>house", :slip) == []
}

test "so are slips that were caught before the word's end" {
  pairs = "chane>change distrubut>distribute eceiv>receive frreed>freedom woerk>work"
  expect exceptions(pairs, :slip, is_finished: false) == []
}

test "a space in the wrong place is a slip" {
  expect exceptions("becaus>because becausei>because", :slip) == []
}

test "letters that were chosen by ear, or mirrored, are misspellings" {
  expect exceptions("becos>because frend>friend untill>until runing>running", :misspelling) == []
  expect exceptions("recieve>receive littel>little bisk>disk dont>don't", :misspelling) == []
  expect exceptions("hopeing>hoping babys>babies there>their to>too", :misspelling) == []
}

test "a missing sound could be either" {
  expect exceptions("goverment>government wrd>word nolij>sausage", :unclear) == []
}

test "another word, or another form of it, is no mistake" {
  expect exceptions("house>horse run>ran bad>dad he>she The>the", none) == []
  expect exceptions("walks>walked making>make tries>try stopped>stop", none) == []
}

test "nor is a false start" {
  expect exceptions("bec>because tha>the wa>we", none, is_finished: false) == []
}
