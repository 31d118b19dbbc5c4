// Reads an exported editing log, which has one JSON object on each line.
import json { Json }
import ./edits { Edit }

type Line =
  | insert(Passage)
  | delete(Passage)
  | paste(Passage)
  | flag(Passage)
  | suggestion(Suggestion)
  | final(Final)

data Passage { at: Moment, pos: Size, text: Text }
data Suggestion { at: Moment, pos: Size, was: Text, text: Text }
data Final { text: Text }

Line is Json { tag = :member("op") }

// The history of one piece of writing.
pub type Essay { pub readonly edits: List<Edit>, pub readonly text: Text }
  claim edits.all_fit(@edits)
  claim utf8_chars(@text) == edits.text_after(@edits).map(char => Int(u32(char)))

pub type Problem = malformed(Text) | misfit | wrong_final | after_final
pub data BadLine { number: Int, problem: Problem }

pub fn Problem.message(self) -> Text {
  match self {
    :malformed(reason) => reason
    :misfit => "this edit doesn't match the text so far"
    :wrong_final => "the edits don't add up to this final text"
    :after_final => "nothing may follow the final text"
  }
}

pub fn parse(log: Str) -> Essay {
  var history = List<Edit>(), line_numbers = List<Int>()
  var final: (Int, Text)? = none
  for index, source in log.trim_prefix("\u{feff}").lines() {
    number = index + 1
    if source.is_blank() { continue }
    if final is not none { fail BadLine { number, problem: :after_final } }
    line = json.decode<Line>(source) catch e { fail BadLine { number, problem: :malformed("{e}") } }
    change = match line {
      :insert(passage) => passage.to_edit(:typed, "", passage.text)
      :delete(passage) => passage.to_edit(:typed, passage.text, "")
      :paste(passage) => passage.to_edit(:pasted, "", passage.text)
      :flag(passage) => passage.to_edit(:flagged, passage.text, passage.text)
      :suggestion(Suggestion { at, pos, was, text }) =>
        Passage { at, pos, text }.to_edit(:suggested, was, text)
      :final(Final { text }) => {
        final = (number, text)
        continue
      }
    }

    history.push(change)
    line_numbers.push(number)
  }

  text = Text.from_chars(edits.replay(history)) catch misfit {
    fail BadLine { number: line_numbers[misfit.index], problem: :misfit }
  }

  if final is some((number, expected)) and expected != text {
    fail BadLine { number, problem: :wrong_final }
  }

  Essay { edits: history, text }
}

fn Passage.to_edit(self, kind: edits.Kind, removed: Str, inserted: Str) -> Edit {
  Edit {
    at: @at,
    kind,
    position: @pos,
    removed: removed.char_list(),
    inserted: inserted.char_list(),
  }
}

// An essay that was exported twice counts once, by its longer history.
pub fn without_repeats(take essays: List<Essay>) -> List<Essay> {
  var distinct = List<Essay>()
  essays.sort_by(essay => -essay.edits.size)
  for essay in take essays {
    is_repeat = distinct.any(longer => longer.edits.first_items(essay.edits.size) == essay.edits)
    if not is_repeat { distinct.push(essay) }
  }

  distinct
}

// Puts essays in an order that depends only on what's in them, since even their times may tie.
pub fn sort(edit essays: [Essay]) {
  essays.sort_with((one, other) => comes_before(one.edits, other.edits))
}

fn comes_before(one: [Edit], other: [Edit]) -> Bool {
  for index, change in one {
    rival = other.get(index) else return false
    if change != rival { return rank(change) < rank(rival) }
  }

  one.size < other.size
}

fn rank(change: Edit) -> (Moment, Int, Size, [Char], [Char]) {
  (change.at, Int(change.kind), change.position, change.removed, change.inserted)
}
