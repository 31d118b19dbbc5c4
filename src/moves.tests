// Sentences that are moved by pasting a copy, and then deleting the original.
import ./journal
import ./tracker
import ./typist { Typist, typing }
import ./verdicts

fn Typist.attempts(self) -> Text {
  journal.write(tracker.follow(@edits).episodes.flat_map(episode => verdicts.judge(episode)))
}

const sentence = "My friend came round. "
const fight = "struggle  frend → friend\n"

fn with_a_copy() -> Typist {
  var student = typing("I woke up. My frend<<<iend came round. We ate lunch. ")
  student.paste(sentence)
  student
}

test "a sentence that's copied and then deleted keeps its fight" {
  var student = with_a_copy()
  student.cut(sentence)
  expect student.attempts() == fight
}

type Step = paste(place: u8) | delete(u8) | change(u8) | type_again(place: u8)

// One of the places where the sentence stands. `is_copy` says that it was pasted while the sentence
// with the fight was on the page.
data Instance { has_the_fight: Bool = false, is_copy: Bool = false, is_changed: Bool = false }

fn Instance.text(self) -> Str {
  if @is_changed { "My friend came right round. " } else { sentence }
}

test "among any number of copies, a fight counts once while it has an unchanged one to go to" (
  steps: List<Step>,
) {
  var student = typing("I woke up. My frend<<<iend came round. We ate lunch. ")
  var instances: List<Instance> = [Instance { has_the_fight: true }]
  for step in steps.first_items(8) {
    pick = match step {
      :paste(place) | :type_again(place) => Int(place) % (instances.size + 1)
      :delete(choice) | :change(choice) => Int(choice) % instances.size
    }

    student.caret = "I woke up. ".size + instances[..pick].sum(instance => instance.text().size)
    has_copy = instances.any(one => one.is_copy and not one.is_changed and not one.has_the_fight)
    match step {
      // Once it's been deleted or changed, a paste is that of a cut, or no copy of it.
      :paste(_) if instances.any(one => one.has_the_fight and not one.is_changed) => {
        student.paste(sentence)
        instances.insert(pick, Instance { is_copy: true })
      }
      :type_again(_) => {
        student.press(sentence)
        instances.insert(pick, Instance {})
      }
      :change(_) if not instances[pick].is_changed and not instances[pick].has_the_fight => {
        student.change(:typed, student.caret + "My friend came ".size, 0, "right ")
        instances[pick].is_changed = true
      }
      :delete(_) if instances.size > 1 => {
        student.change(:typed, student.caret, instances[pick].text().size, "")
        student.press_after("woke", " x<<")
        if instances.remove(pick).has_the_fight and has_copy {
          heirs = instances.filter(one => one.is_copy and not one.is_changed)
          expect student.attempts().count("frend → friend") == 1
          if heirs.size > 1 { break }  // The program may choose any of them.
          for edit one in instances { one.has_the_fight = one.is_copy and not one.is_changed }
        }
      }
      else => {}
    }

    deserved = instances.count(instance => instance.has_the_fight)
    expect student.attempts().count("frend → friend") == deserved
  }
}
