# Reviews

## 2027-01-08, of commit 1fab26a

I ran the built program on about 250 small logs, most of them typed a key at a time: misplaced spaces,
words spelled by ear, words given up, pastes, suggestions, flags, fluency, word lists and `--sentences`. I
also tried a log that was empty, cut short, linked, piped or named twice. 40,000 random logs gave no panic
or hang. A 10,000-word essay takes 0.3 s, and the slowest that I made took 10 s (all of it backspaced, and
then undone a key at a time). `--sentences` broke none of its rules.

Below, `<` is Backspace.

### Bugs, worst first

**1. A missed or early space puts a rightly spelled word on the practice list.**

    {"at":"2027-01-04T16:00:00Z","op":"insert","pos":0,"text":"I went toschool today."}
    {"at":"2027-01-04T16:00:01Z","op":"insert","pos":9,"text":" "}

- Right: a finger slip, and nothing to practice. NOTES.md calls a misplaced space a slip, and rule 4 says
  that a quickly mended slip is never given to practice.
- Got: `struggle  toschool → school`, and "school" is given to practice, with 2 tries.
- The same comes of "myfriend", of "t oschool" put right, and of a suggestion of "to school", and a word list
  doesn't help. With "the" run into each of the 405 words in tricky.txt, 396 were struggles. One
  autocorrected "myfriend" also takes away the fluency of "friend". But "friendcame" is a slip.

**2. A word that's spelled by ear and then put right is no fight, and is praised as typed straight off.**
Type `We caugt <<<<<<caught a fish in the river. `, and then three times
`We cort <<<<<caught a fish in the river. `.

- Right: four fights, and "caught" is to practice. One attempt that sounds right and is spelled wrong makes a
  struggle (NOTES.md), and a word that had to be mended never counts as typed straight off (rules 5 and 12).
- Got: `change of mind  cort` three times, and `caught: once a fight, and since then typed straight off 3
  times`. It's the same if each "cort" is flagged, or with a word list that has "caught".
- These mends are also a change of mind: bort to brought, shor to sure, oshun to ocean, yot to yacht, hoo to
  who, wun to one, and yooneek to unique.
- If "oshun" is flagged, mending it sets it aside: `the word you tried as "oshun": you wrote "ocean"
  instead`. With a word list, that's `shut (a guess): you wrote "ocean" instead`.

**3. A second wrong try can hide a word that was given up.** Type
`It was beutiful <<<<<<<<<buetiful <<<<<<<<<nice today.`

- Right: `beautiful (a guess): you wrote "nice" instead`. Showing such words is SPEC.md's main promise, and the
  program gives that answer for "beutiful" alone, or for the two tries in the other order.
- Got: `change of mind  beutiful → buetiful`, and "No word put up a fight this time". If "beautiful" was
  fluent before, it's still called fluent.
- The same comes of diferent and difrent, faverite and favrite, or enormus and enromus, though the first of
  each pair is set aside by itself. Listing the right word doesn't help.

**4. Pasting a revised essay over the old one loses every fight, even in sentences that didn't change.**

    {"at":"2027-01-04T16:00:00Z","op":"insert","pos":0,"text":"My frend "}
    {"at":"2027-01-04T16:00:01Z","op":"delete","pos":3,"text":"frend "}
    {"at":"2027-01-04T16:00:02Z","op":"insert","pos":3,"text":"friend came. We had tea."}
    {"at":"2027-01-04T16:00:03Z","op":"delete","pos":0,"text":"My friend came. We had tea."}
    {"at":"2027-01-04T16:00:04Z","op":"paste","pos":0,"text":"My friend came. We had cake."}

- Right: "friend" is to practice. Its sentence is back in its own place, letter for letter. README.md says that
  a word that was pasted back hasn't gone, and rule 7 keeps a fight in a sentence that's still on the page.
  README.md's limit is for pasting more or less "somewhere else".
- Got: `rewritten  6 words in deleted sentences`, and "No word put up a fight this time". The fight stays if the
  paste comes before the deletion.

### Known gaps that could hurt, for the owner to decide
README.md or NOTES.md allows each of these.

- **A sentence to copy out can have a misspelling that the same list is teaching against.** With no flag and no
  word list, mend "frend" and "beleive" once each, and also leave "My friend can beleive." The list teaches
  `bel[ie]ve`, and says `Copy out: My friend can beleive.` It can even give "My frend, my friend." for "friend".
- **A sentence to copy out can have the wrong sound-alike.** After "there" is mended to "their", the shorter
  "Their is one." is given for it.
- **Without a word list, a word stays fluent after a flagged misspelling of it is handed in.** Mend "frend",
  type "friend" three times, and then leave a flagged "frend". With a list, it's to practice again.
- **Adding a prefix can be a fight,** if the program doesn't know the first word: "un" in front of "usual", "dis"
  in front of "appeared", or "in" in front of "dependent".
- **A sentence to copy out is printed with its control characters,** so an escape code that was pasted into an
  essay reaches the terminal.
