# Reviews

## 2027-01-08, of commit 1fab26a

I ran the built program on about 250 small logs, most of them typed a key at a time: misplaced spaces,
words spelled by ear, words given up, pastes, suggestions, flags, fluency, word lists and `--sentences`. I
also tried a log that was empty, cut short, linked, piped or named twice. 40,000 random logs gave no panic
or hang. A 10,000-word essay takes 0.3 s, and the slowest that I made took 10 s (all of it backspaced, and
then undone a key at a time). `--sentences` broke none of its rules.

Below, `<` is Backspace.

### Bugs, worst first

**1. A missed or early space puts a rightly spelled word on the practice list.**

    {"at":"2027-01-04T16:00:00Z","op":"insert","pos":0,"text":"I went toschool today."}
    {"at":"2027-01-04T16:00:01Z","op":"insert","pos":9,"text":" "}

- Right: a finger slip, and nothing to practice. NOTES.md calls a misplaced space a slip, and rule 4 says
  that a quickly mended slip is never given to practice.
- Got: `struggle  toschool → school`, and "school" is given to practice, with 2 tries.
- The same comes of "myfriend", of "t oschool" put right, and of a suggestion of "to school", and a word list
  doesn't help. With "the" run into each of the 405 words in tricky.txt, 396 were struggles. One
  autocorrected "myfriend" also takes away the fluency of "friend". But "friendcame" is a slip.

**2. A word that's spelled by ear and then put right is no fight, and is praised as typed straight off.**
Type `We caugt <<<<<<caught a fish in the river. `, and then three times
`We cort <<<<<caught a fish in the river. `.

- Right: four fights, and "caught" is to practice. One attempt that sounds right and is spelled wrong makes a
  struggle (NOTES.md), and a word that had to be mended never counts as typed straight off (rules 5 and 12).
- Got: `change of mind  cort` three times, and `caught: once a fight, and since then typed straight off 3
  times`. It's the same if each "cort" is flagged, or with a word list that has "caught".
- These mends are also a change of mind: bort to brought, shor to sure, oshun to ocean, yot to yacht, hoo to
  who, wun to one, and yooneek to unique.
- If "oshun" is flagged, mending it sets it aside: `the word you tried as "oshun": you wrote "ocean"
  instead`. With a word list, that's `shut (a guess): you wrote "ocean" instead`.

**3. A second wrong try can hide a word that was given up.** Type
`It was beutiful <<<<<<<<<buetiful <<<<<<<<<nice today.`

- Right: `beautiful (a guess): you wrote "nice" instead`. Showing such words is SPEC.md's main promise, and the
  program gives that answer for "beutiful" alone, or for the two tries in the other order.
- Got: `change of mind  beutiful → buetiful`, and "No word put up a fight this time". If "beautiful" was
  fluent before, it's still called fluent.
- The same comes of diferent and difrent, faverite and favrite, or enormus and enromus, though the first of
  each pair is set aside by itself. Listing the right word doesn't help.

**4. Pasting a revised essay over the old one loses every fight, even in sentences that didn't change.**

    {"at":"2027-01-04T16:00:00Z","op":"insert","pos":0,"text":"My frend "}
    {"at":"2027-01-04T16:00:01Z","op":"delete","pos":3,"text":"frend "}
    {"at":"2027-01-04T16:00:02Z","op":"insert","pos":3,"text":"friend came. We had tea."}
    {"at":"2027-01-04T16:00:03Z","op":"delete","pos":0,"text":"My friend came. We had tea."}
    {"at":"2027-01-04T16:00:04Z","op":"paste","pos":0,"text":"My friend came. We had cake."}

- Right: "friend" is to practice. Its sentence is back in its own place, letter for letter. README.md says that
  a word that was pasted back hasn't gone, and rule 7 keeps a fight in a sentence that's still on the page.
  README.md's limit is for pasting more or less "somewhere else".
- Got: `rewritten  6 words in deleted sentences`, and "No word put up a fight this time". The fight stays if the
  paste comes before the deletion.

### Known gaps that could hurt, for the owner to decide
README.md or NOTES.md allows each of these.

- **A sentence to copy out can have a misspelling that the same list is teaching against.** With no flag and no
  word list, mend "frend" and "beleive" once each, and also leave "My friend can beleive." The list teaches
  `bel[ie]ve`, and says `Copy out: My friend can beleive.` It can even give "My frend, my friend." for "friend".
- **A sentence to copy out can have the wrong sound-alike.** After "there" is mended to "their", the shorter
  "Their is one." is given for it.
- **Without a word list, a word stays fluent after a flagged misspelling of it is handed in.** Mend "frend",
  type "friend" three times, and then leave a flagged "frend". With a list, it's to practice again.
- **Adding a prefix can be a fight,** if the program doesn't know the first word: "un" in front of "usual", "dis"
  in front of "appeared", or "in" in front of "dependent".
- **A sentence to copy out is printed with its control characters,** so an escape code that was pasted into an
  essay reaches the terminal.

## 2027-01-08, of commit ed19a18

A second review of the same code, looking where the first didn't. I tried words that were given up in the
middle of a run of typing, going back and forth between spellings, drafts that share a beginning, odd times,
accents, and word lists with a BOM or in UTF-16. Generated logs covered wrong keys that were noticed late
(12,000) and ten ways of mending among harmless edits (10,000). Those showed only one more input for
bug 1. 200 essays together take 2 s. The slowest that I made took 14 s (3,000 made-up words, against a
made-up list of 500,000). Nothing panicked or hung.

Each input is typed a key at a time, and `<` is Backspace. A word list doesn't cure bugs 5 to 7.

### Bugs, worst first

**5. A word that was given up is blamed on a different word, which was typed straight off.** Type
`It was dificult <<<<<<<<<hard but different.`

- Right: `difficult (a guess): you wrote "hard" instead`, as with "hard but fun". Rule 4 says that a word typed
  straight off is never given to practice, and showing given-up words is SPEC.md's main promise.
- Got: `struggle  dificult → different`. "different" is to practice, with 2 tries, and "difficult" is nowhere.
- It reaches into the next sentence. `We saw a giraff <<<<<<<girafe <<<<<<<horse. A pirat <<<<<<pirate came.`
  gives `[p]ira[t]e`, with 4 tries, and nothing is set aside.
- The replacement itself can be blamed too, though it's a different, known word. `It was terible
  <<<<<<<<horrible today.` teaches `ho[rr]ible`. The same comes of sucessful to useful, and of a flagged Wensday
  to Sunday (`S[un]day`, under "Silent letters") or Febuary to January.

**6. Going back and forth between two spellings, and settling on the wrong one, is no fight.** Type
`I beleive <<<<<<<<believe <<<<<<<<beleive you.`

- Right: a fight. NOTES.md says that one attempt that sounds right and is spelled wrong makes a struggle, and
  that a word that was mended and then changed is judged as it was mended. The first two tries alone are one.
- Got: `change of mind  beleive → believe → beleive`, and "No word put up a fight this time". It's the same with
  five tries, or if "beleive" is flagged. A word list only adds the leftover.
- With no list, if "believe" was fluent before, it's still said to come easily (rule 5).
- All ten other pairs that I tried did the same, such as freind, thier, wich, seperate and untill.

**7. "You wrote … instead" names the wrong word, if the student types on after the replacement.** Type
`It was beutiful <<<<<<<<<nice but cold.`

- Right: `beautiful (a guess): you wrote "nice" instead`, as with "nice and cold".
- Got: `beautiful (a guess): you wrote "but" instead`.
- `It was terible <<<<<<<<bad. The horrible man came.` gives `you wrote "The" instead`. It went wrong for 20 of
  900 pairs of a given-up word and a common next word.
- `I definately <<<<<<<<<<<really like cake.` gives `you wrote "like" instead`, and changing "extremly" to "so"
  before typing "hot" gives `you wrote "hot" instead`.

**8. Mending a misspelling and changing its ending in one go is a finger slip.** Type
`We beleive <<<<<<<<believed you.`

- Right: a fight. NOTES.md says that swapping ie and ei is spelling, and it's a fight if the mend and the "d"
  are two steps.
- Got: `finger slip  beleive → believed`, and nothing to practice. If "believe" was fluent, it still is.
- The same comes of recieve to receiving, frend to friend's, and beutiful to beautifully. But recieve to
  received is a struggle, and so is each of these if it's flagged.

**9. Two drafts that share a beginning count it twice, and can make a word fluent.** Type
`My frend <<<<<<friend came. My friend sat. My friend ate. `, and copy the log, as saving a copy of the essay
would. End one with `The end.` and the other with `Bye.`, and name both.

- Right: "friend" is to practice, as it is with either log. It was fought once and then typed twice, and the
  shared lines are the same to the millisecond. NOTES.md speaks only of a log that's wholly another's beginning.
- Got: `friend: once a fight, and since then typed straight off 4 times`, and `attempts` shows the fight twice.

**10. The brackets miss the hard letters after an accent that's a code point of its own.** Mend "éclare" to
"éclair", with each é as e and U+0301.

- Right: `écl[ai]r`, as with U+00E9.
- Got: `éc[la]ir`.

**More inputs for bug 1.** A space inside a word does it too.

- Type `It was beau tiful today.`, go back, and delete the space. That teaches `[beau]tiful`, under "Silent
  letters". So does "to gether", with `[to]gether`.
- Type `My freind came to tea.`, put a space after "fr" and backspace it, and then replace "freind" with "friend
  Sam". That gives `friend: you wrote "Sam" instead`, though "friend" is on the page.

### Known gaps that could hurt, for the owner to decide
README.md or NOTES.md allows each of these.

- **With no flag and no word list, a misspelling is taught, even of a hard word that the program knows.**
  `I beleive <<<<<<<<beleve you.` teaches `bel[e]ve`, and with `--sentences` says `Copy out: I beleve you.`
- **Backspacing to mend a sentence's first word loses the fight,** once three words are typed. "Tomorow we will
  go", all backspaced and typed again with "Tomorrow", is a deleted sentence. So is a title or a line of one
  word, if Enter was pressed before it was backspaced and put right.
- **Only a typed retry counts beside a misspelling.** Paste a looked-up "necessary" beside a flagged "nesesary",
  or type "nice" beside a flagged "beutiful", and then delete the misspelling. Neither is on the list.
