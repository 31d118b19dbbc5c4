import ./typist { built_in }

// The questions that say yes, when the one finished spelling is followed by the other.
fn agreeing(wrong: Str, right: Str, is_flagged: Bool = false) -> Text {
  was = Attempt { spelling: wrong, is_finished: true, is_flagged }
  next = Attempt { spelling: right, is_finished: true }
  episode = Episode { began: Moment.epoch(), last_touched: Moment.epoch(), attempts: [was] }
  answers = [
    ("in_place", corrects_in_place(was, right, built_in)),
    ("survives", survives_rewording(was, right, built_in)),
    ("try", looks_like_a_try(was, right, built_in)),
    ("plain", plainly_corrects(was, next, built_in)),
    ("wipe", is_retry_after_wipe(was, [next], built_in)),
    ("nearest", is_nearest_correction(was, next, built_in)),
    ("ends_up", ends_up_as(episode, [next], built_in)),
    ("judged", makes_a_slip_or_fight(episode, [next], built_in)),
  ]
  answers.filter(answer => answer.1).map(answer => answer.0).join(" ")
}

test "every question takes a plain misspelling to be mended, and none takes an unrelated word" {
  expect agreeing("frend", "friend") == "in_place survives try plain wipe nearest ends_up judged"
  expect agreeing("frend", "zebra") == ""
  expect agreeing("terible", "horrible") == ""
}

test "the questions differ over slips, known words, unclear mistakes and endings" {
  expect agreeing("wrold", "world") == "try nearest ends_up judged"
  expect agreeing("their", "there") == "in_place try plain nearest ends_up judged"
  expect agreeing("goverment", "government") == "try plain wipe nearest ends_up judged"
  expect agreeing("frend", "frond") == "in_place survives try plain wipe judged"
  expect agreeing("zoll", "zol") == "survives try plain wipe nearest ends_up judged"
  expect agreeing("walk", "walks") == "try ends_up"
  expect agreeing("friend", "friend") == "survives try"
}

test "a flag makes a correction plain, but doesn't make one in place" {
  expect agreeing("phon", "phone") == "try nearest ends_up judged"
  expect agreeing("phon", "phone", is_flagged: true) == "try plain wipe nearest ends_up judged"
}
