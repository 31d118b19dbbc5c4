// A pretend student, whose typing the tests turn into edits.
import json
import time
import ./edits { Edit, Kind }
import ./journal
import ./lexicon { Lexicon }
import ./passes { Followed }
import ./progress { HardWord }
import ./report
import ./verdicts { Finding }

// What's known for a student with no word list.
pub const built_in = Lexicon([])

pub data Typist {
  edits: List<Edit> = [],
  text: List<Char> = [],
  caret: Int = 0,
  now: Moment = Moment.epoch(),
}

pub fn typing(keys: Str) -> Typist {
  var typist = Typist {}
  typist.press(keys)
  typist
}

// `<` is Backspace, `>` is Delete, and `~` waits for three seconds. `«` deletes the word before the
// caret, along with the space that follows it, in one edit.
pub fn Typist.press(edit self, keys: Str) {
  for key in keys.chars {
    match key {
      '~' => @now += 3s
      '<' => if @caret > 0 { @change(:typed, @caret - 1, 1, "") }
      '«' => {
        start = (@text[..@caret - 1].find_last(' ') else -1) + 1
        @change(:typed, start, @caret - start, "")
      }
      '>' => if @caret < @text.size { @change(:typed, @caret, 1, "") }
      else => @change(:typed, @caret, 0, "{key}")
    }
  }
}

// Clicks just after the first `landmark` in the text, and types there.
pub fn Typist.press_after(edit self, landmark: Str, keys: Str) {
  @caret = @find(landmark) + landmark.char_count()
  @press(keys)
}

// Changes just the wrong letters of the word before the caret, and goes back to its end.
pub fn Typist.correct(edit self, wrong: Str, right: Str) {
  var front = 0, back = 0
  shortest = min(wrong.size, right.size)
  while front < shortest and wrong[front] == right[front] { front += 1 }
  while front + back < shortest and wrong.ends_with(right.last_bytes(back + 1)) { back += 1 }
  @caret -= back
  @press("<".repeat(wrong.size - front - back) + right[front..right.size - back])
  @caret += back
}

pub fn Typist.cut(edit self, passage: Str) {
  @change(:typed, @find(passage), passage.char_count(), "")
}

// Deletes the passage, and types in its place.
pub fn Typist.retype(edit self, passage: Str, keys: Str) {
  @cut(passage)
  @press(keys)
}

// Types a whole passage, which is logged as one edit.
pub fn Typist.insert(edit self, passage: Str) { @change(:typed, @caret, 0, passage) }

pub fn Typist.paste(edit self, passage: Str) { @change(:pasted, @caret, 0, passage) }

pub fn Typist.accept(edit self, was: Str, suggestion: Str) {
  @change(:suggested, @find(was), was.char_count(), suggestion)
  @caret = @text.size
}

pub fn Typist.flag(edit self, word: Str) {
  caret = @caret
  @change(:flagged, @find(word), word.char_count(), word)
  @caret = caret
}

pub fn Typist.change(edit self, kind: Kind, position: Int, count: Int, text: Str) {
  @now += 200ms
  removed = copy @text[position..position + count]
  inserted = text.char_list()
  @edits.push(Edit { at: @now, kind, position, removed, inserted })
  @text = @text[..position] + inserted + @text[position + count..]
  @caret = position + inserted.size
}

pub fn Typist.find(self, passage: Str) -> Int {
  (before, some(_)) = Text.from_chars(@text).cut_text(passage) else panic("it isn't in the text")
  before.char_count()
}

pub fn Typist.followed(self, known: Lexicon = built_in) -> Followed { passes.follow(@edits, known) }

pub fn Typist.findings(self) -> List<Finding> {
  @followed().episodes.flat_map(episode => verdicts.judge(episode, built_in))
}

pub fn Typist.fights(self) -> List<Finding> { @findings().filter(use => use.verdict.is_fight()) }

pub fn Typist.hard_words(self) -> List<HardWord> { progress.hard_words(@findings(), Map()) }

// These two give what their commands would print.
pub fn Typist.attempts(self) -> Text { journal.write(@findings()) }
pub fn Typist.practice(self) -> Text { report.write(@hard_words(), [], false, built_in) }

// The slips and fights, each as `attempts` would print it by itself.
pub fn Typist.marks(self) -> List<Text> {
  marked = @findings().filter(use => use.verdict is :slip | :struggle | :given_up(_))
  marked.map(finding => "{journal.write([finding]).trim_end()}")
}

// Each word that isn't in a deleted sentence, with its attempts and its verdict.
pub fn Typist.judged_words(self) -> List<Text> {
  judged = @findings().filter(finding => finding.verdict != :rewritten)
  judged.map(word => "{word.attempts.map(attempt => attempt.spelling)} {word.verdict}").sorted()
}

pub fn Typist.export(self) -> Text { @edits.map(change => log_line(change)).join("\n") }

fn log_line(change: Edit) -> Text {
  was = Text.from_chars(change.removed)
  text = Text.from_chars(change.inserted)
  op = match change.kind {
    :typed => if was.is_empty() { "insert" } else { "delete" }
    :pasted => "paste"
    :suggested => "suggestion"
    :flagged => "flag"
  }

  line =
    json.object().put("at", time.format_ms(change.at)).put("op", op).put("pos", change.position)
  line.put("was", was).put("text", if op == "delete" { was } else { text }).finish()
}

// Generated editing, with few enough pieces that they often meet.
pub table Piece | text: Str {
  word          | "friend "
  misspelling   | "frend"
  letter        | "é"
  apostrophe    | "'"
  space         | " "
  stop          | ". "
  sentence      | "We don't go.\n"
  pause         | "~"
  backspace     | "<"
  backspaces    | "<<<<<<"
  delete        | ">>"
}

pub type Action =
  | press(Piece)
  | click(u8)
  | cut(u8)
  | paste_last_cut
  | accept(count: u8, Piece)
  | flag(u8)

pub fn Typist.act(edit self, actions: [Action]) {
  var clipboard = ""
  for action in actions {
    room = @text.size - @caret + 1
    match action {
      :press(piece) => @press(piece.text)
      :click(position) => @caret = Int(position) % (@text.size + 1)
      :cut(count) => {
        clipboard = Text.from_chars(@text[@caret..@caret + Int(count) % room])
        @change(:typed, @caret, clipboard.char_count(), "")
      }
      :paste_last_cut => @paste(clipboard)
      :accept(count, piece) => @change(:suggested, @caret, Int(count) % room, piece.text)
      :flag(count) => @flag(Text.from_chars(@text[@caret..@caret + Int(count) % room]))
    }
  }
}

// Makes the edits that the actions would make to an empty page, at this offset.
pub fn Typist.act_at(edit self, offset: Int, actions: [Action]) {
  var other = typing("")
  other.act(actions)
  for change in other.edits {
    inserted = Text.from_chars(change.inserted)
    @change(change.kind, offset + change.position, change.removed.size, inserted)
  }
}
