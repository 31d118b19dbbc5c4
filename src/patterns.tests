import ./typist { built_in }

fn explained(spellings: Str, word: Str) -> Text {
  attempts = spellings.words().map(spelling => Attempt { spelling, is_finished: true })
  diagnosis = diagnose(word, attempts, built_in)
  "{spellings}: {diagnosis.highlight(word)} {diagnosis.pattern.name}"
}

test "each pattern is found where the attempts went astray" {
  cases = """
    there: their sound_alikes
    dont: don[']t apostrophes
    recieve: rec[ei]ve ie_and_ei
    frend: fr[ie]nd ie_and_ei
    enuf: en[ough] gh
    nite: n[igh]t gh
    nesesary necesary: nece[ss]ary double_letters
    tommorow: to[m]o[rr]ow double_letters
    untill: unti[l] double_letters
    nife: [kn]ife silent_letters
    goverment: gover[n]ment silent_letters
    stashun: sta[tion] endings
    babys: bab[ies] endings
    hopeing: hop[ing] endings
    beutiful: b[eau]tiful vowel_teams
    seperate: sep[a]rate vowels
    withe: with final_e
    bisk: [d]isk mirrored
    elefant: ele[ph]ant consonants
    becuase: because whole_word
    """
  found = cases.lines().map(line => {
    (spellings, some(rest)) = line.cut_text(": ") else panic("a case has a colon")
    explained(spellings, rest.cut(' ').0.replace("[", "").replace("]", ""))
  })

  expect found.join("\n") == cases
}

test "highlighting never changes a word's letters" (cut: u8, extra: Text) {
  word = each("thoughtlessly", "naïve")
  letters = word.char_list()
  at = Int(cut) % letters.size
  spelling = Text.from_chars(letters[..at]) + extra + Text.from_chars(letters[at + 1..])
  shown = diagnose(word, [Attempt { spelling }], built_in).highlight(word)
  expect shown.replace("[", "").replace("]", "") == word
}
