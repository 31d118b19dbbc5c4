// Drawn essays, revised in many ways, against a model that knows only sentences and words. It says
// which words are on the list: those that were fought with, in the sentences that are still there.
import ./likeness
import ./typist { Typist }

// No two of these words are alike, and none is used twice, so none can come back by chance.
const plain_words = """
  garden window yellow market pocket button silver rabbit candle forest chalk sphinx umbrella
  lemon brush piano oxygen cloud bridge jigsaw queen zebra igloo violin shrimp scarf whisk onion
  desk flask nest jump kite harp dragon cactus helmet insect ocean puzzle tulip walnut
  acorn giraffe squid yacht vulture
  """

const hard_words: List<(Text, Text)> = [
  ("frend", "friend"),
  ("becos", "because"),
  ("untill", "until"),
  ("nuckle", "knuckle"),
  ("tomorow", "tomorrow"),
  ("beleive", "believe"),
  ("crocadile", "crocodile"),
]

const slips: List<(Text, Text)> = [("wrold", "world"), ("hgouse", "house"), ("musoc", "music")]

test "no two of the model's words are alike" {
  words = plain_words.words().map(word => ("{word}", "{word}")) + hard_words + slips
  var alike = List<Text>()
  for one in words {
    for other in words.filter(word => word != one) {
      is_alike = [one.0, one.1].any(
        was => [other.0, other.1].any(now => likeness.compare(was, now, false) is not none)
      )
      if is_alike { alike.push("{one.1} {other.1}") }
    }
  }

  expect alike.join(", ") == ""
}

data Word { text: Text, first_try: Text, is_hard: Bool = false, is_mended: Bool = true }

// Its `anchor` is a word that goes only when the whole sentence does.
data Sentence {
  words: List<Word>,
  anchor: Text,
  fights: List<Word> = [],
  has_lost_letters: Bool = false,
}

fn Word.shown(self) -> Text {
  if @is_mended { @text } else { @first_try }
}

fn Sentence.shown(self) -> Text { "{@words.map(word => word.shown()).join(" ")}. " }

type Spelling = plain | slip | fight | fight_left_for_later
type Deleting = selecting | backspacing | word_by_word

type Step =
  | add_sentence(place: u8, [Spelling; 3], anchor: u8)
  | add_word(sentence: u8, place: u8, Spelling)
  | mend(sentence: u8)
  | delete_word(sentence: u8, word: u8, Deleting)
  | retype_word(sentence: u8, word: u8, Deleting)
  | delete_sentence(sentence: u8, Deleting)
  | rewrite_sentence(sentence: u8, split: u8, is_front_first: Bool, [Spelling; 3])
  | move_sentence(sentence: u8, place: u8, follows_a_stray_key: Bool)
  | copy_then_delete(sentence: u8, place: u8, Deleting, split: u8?)
  | delete_and_undo(sentence: u8, Deleting, is_undone_at_once: Bool)
  | paste_revision(first: u8, count: u8, changed: u8, Deleting)

type Steps = List<Step> where it.size <= 10

type Essay {
  student: Typist = Typist {},
  sentences: List<Sentence> = [],
  used: Set<Text> = Set(),
  first_hard_word: Int,
}

fn pick(choice: u8, count: Int) -> Int { Int(choice) % count }

fn Essay.start_of(self, sentence: Int) -> Int {
  @sentences[..sentence].sum(earlier => earlier.shown().size)
}

fn Essay.start_of_word(self, sentence: Int, word: Int) -> Int {
  @start_of(sentence) + @sentences[sentence].words[..word].sum(earlier => earlier.shown().size + 1)
}

// Types a word that hasn't been used yet.
fn Essay.type_word(edit self, spelling: Spelling) -> Word {
  choices: List<(Text, Text)> = match spelling {
    :plain => []
    :slip => slips
    :fight | :fight_left_for_later => hard_words[@first_hard_word..] + hard_words
  }

  all = choices + plain_words.words().map(word => ("{word}", "{word}"))
  (first_try, text) = all.first_where(pair => not @used.has(pair.1)) else panic("there are enough")
  @used.add(text)
  is_hard = hard_words.any(pair => pair.1 == text)
  is_mended = not (is_hard and spelling == :fight_left_for_later)
  @student.press(first_try)
  if is_mended { @student.correct(first_try, text) }
  Word { text, first_try, is_hard, is_mended }
}

fn Essay.type_sentence(edit self, spellings: [Spelling], anchor: u8) -> Sentence {
  var plan = copy spellings, words = List<Word>()
  place = pick(anchor, plan.size + 1)
  plan.insert(place, :plain)
  for spelling in plan {
    words.push(@type_word(spelling))
    @student.press(if words.size == plan.size { ". " } else { " " })
  }

  fights = words.filter(word => word.is_hard and word.is_mended)
  Sentence { words, anchor: words[place].text, fights }
}

// Returns the pieces that the passage went in, from left to right.
fn Typist.wipe(edit self, start: Int, passage: Str, way: Deleting) -> List<Text> {
  var pieces: List<Text> = [""]
  for char in passage.chars {
    pieces[pieces.size - 1].push_char(char)
    if way == :backspacing or (way == :word_by_word and char == ' ') { pieces.push("") }
  }

  pieces.retain(piece => not piece.is_empty())
  @caret = start + passage.size
  for piece in reverse pieces { @change(:typed, @caret - piece.size, piece.size, "") }
  pieces
}

fn Essay.add_sentence(edit self, place: Int, spellings: [Spelling], anchor: u8) {
  @student.caret = @start_of(place)
  sentence = @type_sentence(spellings, anchor)
  @sentences.insert(place, sentence)
}

fn Essay.add_word(edit self, sentence: Int, choice: u8, spelling: Spelling) {
  place = pick(choice, @sentences[sentence].words.size)
  @student.caret = @start_of_word(sentence, place)

  // A word that's typed between two deletions is a new one, whose fight may outlive the sentence.
  word = @type_word(if @sentences[sentence].has_lost_letters { :slip } else { spelling })
  @student.press(" ")
  @sentences[sentence].words.insert(place, word)
  if word.is_hard and word.is_mended { @sentences[sentence].fights.push(word) }
}

fn Essay.mend(edit self, sentence: Int) {
  place = @sentences[sentence].words.find_where(word => not word.is_mended) else return
  word = @sentences[sentence].words[place]
  @student.caret = @start_of_word(sentence, place) + word.first_try.size
  @student.correct(word.first_try, word.text)
  @sentences[sentence].words[place].is_mended = true
  @sentences[sentence].fights.push(word)
  if word.first_try.starts_with(word.text) { @sentences[sentence].has_lost_letters = true }
}

fn Essay.delete_word(edit self, sentence: Int, choice: u8, way: Deleting) {
  place = pick(choice, @sentences[sentence].words.size)
  word = @sentences[sentence].words[place]
  if word.text == @sentences[sentence].anchor or not word.is_mended { return }

  // Taking off its last letter, and then the rest at once, is just how any word is backspaced.
  is_still_deleting = @student.edits.last() is some(last)
    and last.inserted.is_empty()
    and last.position == @start_of_word(sentence, place) + word.text.size
  if is_still_deleting and word.is_hard and word.first_try.starts_with(word.text) { return }

  // A new sentence would take a lost opening's place, and whose fight that is is an open question.
  rest = @sentences[sentence].words[1..].map(other => other.text)
  if place == 0 and @sentences[sentence].fights.any(fight => not rest.has(fight.text)) { return }

  start = @start_of_word(sentence, place)
  _ = if place == 0 {
    @student.wipe(start, "{word.text} ", way)
  } else {
    @student.wipe(start - 1, " {word.text}", way)
  }

  @sentences[sentence].words.remove(place)
  @sentences[sentence].has_lost_letters = true
}

fn Essay.retype_word(edit self, sentence: Int, choice: u8, way: Deleting) {
  place = pick(choice, @sentences[sentence].words.size)
  text = @sentences[sentence].words[place].shown()
  if text == @sentences[sentence].anchor { return }
  _ = @student.wipe(@start_of_word(sentence, place), text, way)
  @student.press(text)
}

// Deletes one half, types a new sentence in its place, and then deletes the other half.
fn Essay.rewrite(edit self, sentence: Int, split: u8, is_front_first: Bool, spellings: [Spelling]) {
  (start, text) = (@start_of(sentence), @sentences[sentence].shown())
  middle = @start_of_word(sentence, pick(split, @sentences[sentence].words.size)) - start
  (front, back) = (text[..middle], text[middle..])
  _ = @student.wipe(
    if is_front_first { start } else { start + middle },
    if is_front_first { front } else { back },
    :selecting,
  )
  @sentences[sentence] = @type_sentence(spellings, split)
  @sentences[sentence].has_lost_letters = not is_front_first  // It began with the old front.
  _ = @student.wipe(
    if is_front_first { @student.caret } else { start },
    if is_front_first { back } else { front },
    :selecting,
  )
}

fn Essay.move(edit self, sentence: Int, place: Int, follows_a_stray_key: Bool) {
  start = @start_of(sentence)
  moved = @sentences.remove(sentence)
  @student.caret = start
  if follows_a_stray_key { @student.press("x<") }
  _ = @student.wipe(start, moved.shown(), :selecting)
  @student.caret = @start_of(place)
  @student.paste(moved.shown())
  @sentences.insert(place, moved)
}

// With a `split`, the original goes in two pieces, and a new sentence is typed between them.
fn Essay.copy_then_delete(edit self, sentence: Int, place: Int, way: Deleting, split: u8?) {
  moved = @sentences[sentence]
  @student.caret = @start_of(place)
  @student.paste(moved.shown())
  @sentences.insert(place, moved)
  original = if place <= sentence { sentence + 1 } else { sentence }
  if split is some(choice) {
    @rewrite(original, choice, choice % 2 == 0, [:plain, :plain, :plain])
  } else {
    _ = @student.wipe(@start_of(original), moved.shown(), way)
    @sentences.remove(original)
  }
}

// Deletes some sentences, and pastes them back with a new one in the place of one of them.
fn Essay.paste_revision(edit self, first: Int, end: Int, changed: Int, way: Deleting) {
  // Otherwise the last step's deletion would be the first go of this one, and its sentence changed.
  if @student.edits.last() is some(last) and last.inserted.is_empty() {
    @student.caret = @student.text.size
    @student.press(" <")
  }

  passage = @sentences[first..end].map(sentence => sentence.shown()).join("")
  _ = @student.wipe(@start_of(first), passage, way)
  student = replace(edit @student, Typist {})  // The new one is typed somewhere else.
  @sentences[changed] = @type_sentence([:plain, :plain, :plain], 0)
  @student = student
  @student.paste(@sentences[first..end].map(sentence => sentence.shown()).join(""))
}

fn Essay.revise(edit self, step: Step) {
  if @sentences.is_empty() { @add_sentence(0, [:plain, :fight], 0) }
  count = @sentences.size
  match step {
    :add_sentence(place, spellings, anchor) =>
      @add_sentence(pick(place, count + 1), spellings, anchor)
    :add_word(sentence, place, spelling) => @add_word(pick(sentence, count), place, spelling)
    :mend(sentence) => @mend(pick(sentence, count))
    :delete_word(sentence, word, way) => @delete_word(pick(sentence, count), word, way)
    :retype_word(sentence, word, way) => @retype_word(pick(sentence, count), word, way)
    :delete_sentence(choice, way) => {
      sentence = pick(choice, count)
      _ = @student.wipe(@start_of(sentence), @sentences[sentence].shown(), way)
      @sentences.remove(sentence)
    }
    :rewrite_sentence(sentence, split, is_front_first, spellings) =>
      @rewrite(pick(sentence, count), split, is_front_first, spellings)
    :move_sentence(sentence, place, follows_a_stray_key) =>
      @move(pick(sentence, count), pick(place, count), follows_a_stray_key)
    :copy_then_delete(sentence, place, way, split) =>
      @copy_then_delete(pick(sentence, count), pick(place, count + 1), way, split)
    :paste_revision(choice, more, changed, way) => {
      first = pick(choice, count)
      size = 1 + pick(more, count - first)
      @paste_revision(first, first + size, first + pick(changed, size), way)
    }
    :delete_and_undo(choice, way, is_undone_at_once) => {
      sentence = pick(choice, count)
      pieces = @student.wipe(@start_of(sentence), @sentences[sentence].shown(), way)
      if is_undone_at_once {
        @student.paste(pieces.join(""))
      } else {
        for piece in pieces { @student.paste(piece) }
      }
    }
  }
}

// Each word on the list, with the attempts that its fights took.
fn Essay.listed(self) -> List<Text> {
  words = @student.hard_words()
  expect words.all(word => word.tries() == word.attempts.size)  // Moving a word isn't help with it.
  words.map(word => word.attempts.map(attempt => attempt.spelling).join(">")).sorted()
}

fn Essay.deserved(self) -> List<Text> {
  fights = @sentences.flat_map(sentence => sentence.fights)
  fights.map(word => "{word.first_try}>{word.text}").sorted()
}

test "the list has each fight of the sentences that are left, as one episode, and nothing else" (
  steps: Steps,
  first_hard_word: u8,
  is_mended_first: Bool,
) {
  var essay = Essay { first_hard_word: pick(first_hard_word, hard_words.size) }
  essay.add_sentence(0, [:fight, :slip, :plain], 0)
  essay.add_sentence(1, [:fight, :plain, :fight_left_for_later], 2)
  if is_mended_first { essay.mend(1) }
  for step in steps { essay.revise(step) }
  expect Text.from_chars(essay.student.text) == essay.sentences.map(left => left.shown()).join("")
  expect essay.listed() == essay.deserved()
}

test "however two sentences are each rewritten twice, none of their fights is left" {
  var essay = Essay { first_hard_word: 0 }
  for place in 0..2 { essay.add_sentence(place, [:fight, :plain, :plain], 2) }
  essay.move(1, 1, follows_a_stray_key: true)
  for sentence in [0, 1, 0, 1] {
    essay.rewrite(sentence, each(0, 2), each(false, true), [:plain, :plain, :plain])
  }

  expect essay.listed() == []
}

test "a sentence that's only seen to be deleted once its neighbor has moved can move too" {
  var essay = Essay { first_hard_word: 0 }
  for place in 0..2 {
    essay.add_sentence(place, [:fight, :plain, :plain], 1 + u8(place))
  }

  essay.copy_then_delete(1, 2, :selecting, 1)
  essay.add_sentence(1, [:plain, :plain, :plain], 0)
  essay.copy_then_delete(0, 1, :selecting, 1)
  essay.copy_then_delete(4, 0, :selecting, none)
  expect essay.listed() == ["becos>because", "frend>friend"]
}

test "the word that a copy was pasted over doesn't move on with it" {
  var essay = Essay { first_hard_word: 0 }
  essay.add_sentence(0, [:fight, :slip, :plain], 0)
  essay.add_sentence(1, [:fight, :plain, :fight_left_for_later], 2)
  steps: List<Step> = [
    :delete_sentence(4, :selecting),
    :copy_then_delete(7, 2, :backspacing, 3),
    :rewrite_sentence(11, 1, false, [:plain, :fight_left_for_later, :plain]),
    :copy_then_delete(4, 7, :word_by_word, 4),
    :retype_word(11, 3, :word_by_word),
    :copy_then_delete(10, 6, :word_by_word, 1),
  ]
  for step in steps { essay.revise(step) }
  expect essay.listed() == ["becos>because"]
}

test "typing a word again doesn't begin to delete its sentence, though it was mended at its front" {
  var essay = Essay { first_hard_word: 2 }
  essay.add_sentence(0, [:fight, :slip, :plain], 0)
  essay.add_sentence(1, [:fight, :plain, :fight_left_for_later], 2)
  essay.retype_word(1, 0, :word_by_word)
  essay.add_word(1, 0, :fight_left_for_later)
  essay.rewrite(1, 1, true, [:plain, :plain, :plain])
  expect essay.listed() == ["untill>until"]
}
