# Notes

## Open questions about the spec
None.

## Rules that must always hold
1. Replaying my log gives my final text exactly. A log that doesn't add up is refused.
2. When I come back to a word, it's the same episode, however far the text has shifted.
3. Deleting a whole sentence, with no copy of it left, never marks its words as misspelled, wherever it
   stood, in however many pieces it went, and whatever I typed between them, even if my new sentence
   shares short words with it.
4. A quickly mended finger slip, or a word that I typed straight off, is never given to me to practice. A
   word that I spelled right the first time is never blamed for another word's tries, or for a space.
5. I'm only told that a word is fluent if I've typed it unaided since I last fought with it. A word that
   I had to mend never counts as typed straight off.
6. My practice list is short, and says so when it leaves words out. Each leftover is shown or counted.
7. A fight in a sentence that's still on the page stays on my list, whatever words I type after it.
8. A doubtful spelling is never held up as right. A leftover, or a flagged spelling that the program
   doesn't know, is never praised, taught or given to me to copy out. Nor am I given an unknown spelling
   to copy out, once I've put it right or set it aside.
9. The order of my logs never changes my practice list, with or without a word list. Nor does the order
   of my lists, or of the words in them.
10. `--sentences` only adds its "Copy out" lines. Each has a sentence that's in one of my final texts, and
    that has the word that it stands under.

## Other rules that a user would notice
These are the rules that neither SPEC.md nor README.md gives.

### Slips and fights
- A pause is a wait inside a word of at least 2 seconds, and at least four times the student's usual
  wait between keys. A minute or more is a break, and doesn't count.
- A slip is a swapped, neighboring, brushed or bounced key, or a misplaced space. But swapping ie and
  ei or a final le, or mirroring b and d or p and q, is spelling. So is doubling a letter that English
  might double, or adding an e at the end or before an ending.
- One attempt that sounds right and is spelled wrong makes a struggle. So, in a word of five letters
  or more, do two pauses, a mistake with a pause, three discarded tries, or two unexplained mistakes.
  One unexplained mistake is enough if the word needed help, was flagged or is a well-known hard one.
- Three slips in one word are a fight, and so are two in an unknown word that's then replaced. A slip
  that makes a sound-alike ("buy" for "by") is spelling.
- A misplaced space that's put right adds nothing to a word's other slips, mistakes or pauses. The word that
  it's shown under in `attempts` doesn't count as typed straight off.
- Pauses alone don't mark a word that's then just deleted.
- Changing case, a number or an ending (walks to walked), or swapping one known word for another,
  isn't spelling, unless the two sound alike.
- A word that was mended and then changed is judged as it was mended. A new ending doesn't set it aside.
  If the program doesn't know the word and it lost letters (phone to phoning), or the checker objects to
  either form, its attempts count as attempts at the word that was handed in, and a fight stays one. The
  endings are -s, -'s, -ed, -ing, -er, -est, -ly, -ful, -less, -ment, -ness and -ship.
- A word that went back to its misspelling, by typing or by Undo, and was then replaced or deleted is set
  aside or practiced as if it had stayed right. It's no guess.
- Deleting letters, or adding some at a word's front, makes an attempt once something is typed in or
  beside the word, or the log ends. If it puts a misspelling right, moving the caret away is enough,
  except where an unknown word has only lost its end.

### Replacements and retries
- A word is set aside if it showed trouble and then was deleted or replaced, until it's next written.
  A replacement has to be typed after the deletion, and stay, or the word counts as left out. Any
  replacement counts as an easier word. A known word that was put right and then just deleted is one to
  practice.
- A later word can take over an old one's tries if it's one of the three after the first. It puts the old
  spelling right if it would as a retry (below), if it mends a slip of one key, or if it begins with the same
  letter or sound and is very close or a well-known hard word. But it doesn't if another hard word is nearer
  to the old spelling, or as near while the later word is unknown. A stray key in a known word is overlooked.
  Finishing a word that was broken off counts too, and so does a new ending on a known or retried one.
- A word that's typed after I've ended the old word's sentence is no replacement for it. It can still be the
  old word again, or its mend, unless its own sentence is deleted.
- If "very" or the like is deleted along with a word, the replacement stands for that word.
- A lookalike that README.md's rule takes for a replacement ("terible" to "horrible") is like any other
  word there. It's no retry beside the old spelling or after a wipe, either.
- Changing three or more words at once is rewording, and no new word is taken to replace an old one,
  except for the retries below. A word at its edge that kept some letters goes on if it's the same word,
  or a misspelling put right.
- A word that's typed beside a misspelling and puts it right is a retry, if the misspelling is deleted
  next. It may be on either side, with a space or without, and the same run of typing may go on past it.
  The deletion may take other words too, but not the whole sentence.
- The first word that's typed in a misspelling's place is a retry too, after that was wiped out with any
  number of later words, if it puts it right and its sentence stays. In a rewording, a known word ("their")
  counts as a misspelling only if it's flagged, and the retry keeps its sentence unless it ends up opening
  one. Words that come back alike, as "there" does, don't count toward a rewording's three.
- For those two kinds of retry, a word puts a misspelling right if the two sound the same, or are very
  close and the old one was flagged or the new one is a well-known hard word. A finger slip isn't a
  misspelling, and an unknown spelling that the log flags puts nothing right.
- A mend counts in front of its old spelling even if I deleted earlier words too, but not if it stands in
  front of one of those that I typed again ("we were" becomes "where we were"). It counts if it was pasted,
  or if I only got it right later ("wheer we were", and then "where").
- Once a word has been put right, only a sound-alike in front of it is another try at it. So "wich, which"
  and then "with which" is still a fight with "which".

### Deleted and moved sentences
- A sentence ends at `.`, `!`, `?`, `…` or any of Unicode's line breaks, except for the full stops that
  README.md gives. One that has no end yet needs three words, and letters that run together are one.
- An unfinished sentence starts to go with a deletion of one word in front of an older sentence, or of
  two at the end of the essay or of a line. What's typed before that is part of the sentence.
- A word hasn't gone while any of its letters is on the page, or if only its ending was changed. A
  known word that was wiped out for a lookalike (The to Then) has.
- Typing a sentence's last remaining word again doesn't keep the sentence.
- A deleted first word goes with a finished sentence that's typed in its place and deleted too.
- The whole word that a short one is deleted along with may be anywhere in the essay. Part of a word, a
  stray key or two, and a word that's corrected or pasted back don't count. An apostrophe isn't a
  letter. A paste or a suggestion between two deletions parts them, as typing does.
- A short word that was typed again before its sentence began to go is counted once among the rewritten
  words. So are words that were all typed again, and then went with the rest of the same sentence.
- Words that were added inside a sentence before it began to go are among its words. Words that were
  added in front of it needn't go for it to be deleted. It doesn't begin to go with the space in front of
  it, or with a stray key or two in the word that's being typed.
- A suggestion that replaces a whole sentence deletes it, unless it repeats half of its words, or one of
  four letters or more.
- Text that's cut and pasted keeps its episodes, and so does what Undo brings back, even a piece at a
  time. But once a word has been written again, only Undo brings back what it lost before. A deleted
  sentence that's typed again starts afresh.
- Of several unchanged copies, a sentence moves into the first that stays. If two sentences move into one
  copy, each word's attempts are put together. An original that comes back, by Undo or a paste, keeps its
  fights if the copy is deleted. After Undo, it keeps them in any case.
- A paste is in a deleted sentence's place if no older word stands between them. It may be one of several
  pastes. A suggestion between the deletion and the paste parts them, as typing does.
- If I copy a sentence, cut the original and paste that elsewhere, and then change it and delete the copy,
  its fight stays.

### Flags and times
- A flag is answered by case alone if that very word was last seen in another case, and its letters
  weren't put right afterward.
- A tie between fights in different logs, at the very same time, is settled by what's in the logs.
- A log's lines are replayed in the order that they're written, even if its clock goes backward. A
  use then counts toward fluency only once the clock has passed every time that it showed before the fight.
- A fight ends with its last attempt or pause, or when its word is given up. Moving a word or changing
  its case is neither a new fight nor a new use.
- A word that's parted from another by a space counts as written when, and how, its letters were.

### With a word list
- A listed word isn't a well-known hard word, and beginning one counts for nothing.
- A pasted copy of a leftover adds nothing to how often I left it, if its original stays.
- A suggested or pasted word becomes my own once I change its spelling, unless I change it back.
- A suggested or pasted spelling that I also left as a leftover isn't taught. Its fight ends in the leftover.
- The name "Zara" is taught, with its capital, even if I also left "zara". But if a fight that ended in
  "zara" is to be looked up, they're looked up together.
- A word is capitalized if its first letter is a capital. "Zara's" is a name only by its own uses.
- A tie between guesses goes to well-known hard words, then the program's other words, then alphabetical
  order. In that order an apostrophe comes before a, and accented letters come after z.
- A guess that's only known with capitals is shown as it's listed, and as "Egypt" sooner than "EGYPT".
- A fight also ends in a leftover if its last spelling would have been one, and I only added an ending
  ("fosel", "fossel", "fossels").
- A guess is marked as one unless I've written the word right, and didn't reword that or delete its sentence.
- Moving a leftover, changing its case or typing it again in its place doesn't restart its guess's fluency.
- A leftover that was no fight adds no tries, and doesn't bring back a guess that I'd set aside.
- When a set-aside word needs a guess from the known words, it's made from the last attempt.

### With `--sentences`
- Words are counted as they are in an essay, so "well-known", "3.50" and "e.g." are two each, and a dash
  is none.
- The closing marks that a sentence keeps are `" ' ” ’ ) ]`, in any order among its stops. It keeps nothing
  from beyond a line break.
- White space is all that Unicode calls so, including a no-break space.
- A word that's a guess gets a sentence only if one has the guessed spelling.
- A spelling was put right even if it was pasted, or its word was then replaced, deleted or changed back.
  Changing a number or an ending puts nothing right. Every try at a set-aside word rules out its sentences.
