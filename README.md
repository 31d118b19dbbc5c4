# Words I Fought With

A student with dyslexia may hand in a clean essay that hides which words took all the effort. This command
replays the student's editing log, and follows each word through deletions, retries, pauses and spelling
suggestions. It then prints a short, kindly worded practice list, grouped by letter pattern. The list also
shows the words that were given up for easier ones, and the words that now come easily. Finger slips and
rewritten sentences are left off it.

## Making a practice list
Build the program, and then name one log for each essay. Run these from the top of the project, where
examples/ has two logs to try.

    stet build -o tmp/fought
    tmp/fought practice examples/*.jsonl

The list ends like this, with the hard letters of each word in brackets:

    ie and ei
      friend          fr[ie]nd            2 tries
      believe         bel[ie]ve           2 tries
      Tip: It's often ie, and often ei after c.

    Words you set aside
    -------------------
    You reached for these, and they're still yours to use.
      beautiful (a guess): you wrote "nice" instead
      enormous (a guess): you wrote "big" instead

    Words that come easily now
    --------------------------
      because: once a fight, and since then typed straight off 3 times

The list has at most 8 words to practice and 4 in each other section, and `--all` shows the rest. You can name
the logs in any order. If one log is the beginning of another, only the longer one counts.

Two more commands show what the list was made from. `attempts` prints each word's attempts and how they were
judged, and `text` prints the final text of one log, exactly.

    tmp/fought attempts examples/*.jsonl
    tmp/fought text examples/seaside.jsonl

The program can read only the files that you name, and can't save or send anything. It exits with 1 for a
damaged log, and with 3 if output was lost. It exits with 2 for a wrong command line, a file that can't be
read or a bad word list.

### The log
A log is one essay's history from an empty page, with a JSON object on each line:

    {"at":"2027-01-04T16:00:00.250Z","op":"insert","pos":0,"text":"My frendd"}
    {"at":"2027-01-04T16:00:01Z","op":"delete","pos":8,"text":"d"}
    {"at":"2027-01-04T16:00:02Z","op":"paste","pos":8,"text":" Sam"}
    {"at":"2027-01-04T16:00:03Z","op":"flag","pos":3,"text":"frend"}
    {"at":"2027-01-04T16:00:07Z","op":"suggestion","pos":3,"was":"frend","text":"friend"}
    {"op":"final","text":"My friend Sam"}

- `pos` counts Unicode code points from 0.
- `insert` is typing. Log one key to a line if you can, so that pauses show.
- `paste` is also for text that Undo brings back.
- `flag` is the spelling checker's underline, and `suggestion` is a correction that was accepted or
  automatic.
- `final` is optional. Without it, a log that was cut short can't be noticed.

## What is proved, and what is only tested
The judgments are rules of thumb for English on a QWERTY keyboard, and not a diagnosis. They have been tried on
made-up typing, and not on real students'. This page calls a real struggle with a spelling a *fight*.

The compiler proves these things, for every run that finishes:
- Replaying a log gives exactly the text that its edits describe, and an edit that doesn't fit is refused.
- A word's letters keep their history, however far the text shifts.
- A word that has been marked as deleted with its sentence is never a slip or a fight.
- A word is listed only if a use of that same word was judged to be a fight.
- A word is said to come easily only after three uses that were judged unaided, since its last fight.
- The hardest words of each kind are chosen for the list, and it says how many it leaves out.
- A spelling that has been put in doubt is never listed as the right one.

Each proof covers one stage of the program, so no rule is proved all the way from log to list. Most of the
judging is only tested. That includes telling a slip from a misspelling, deciding which attempts are at the same
word, and following a word that was wiped out or moved. Handing one stage's answer to the next, ignoring case,
and printing the list are only tested too. The tests revise made-up essays at random, and compare their lists
with a simple model's. "The proofs, rule by rule", at the end of this page, says just what each proof covers.

`stet prove` checks the proofs, and `stet test --scripts` runs the tests.

## Known limits
The program carries no full dictionary, only about 1,200 words in src/words/. So without a word list, the
spelling that was handed in is taken to be right, unless a log flags it or you went back to it from the right
one. A good word that's neither among them nor listed can pass for a misspelling once it's replaced, by typing
or by a suggestion. So changing "battle" to "bottle" is a fight, and replacing "maintain" sets aside "mountain".

It also gives these wrong answers:
- A word that's spelled by ear, far from its real letters, may be no fight when it's put right ("cort" to
  "caught", or "oshun" to "ocean"). The mend then counts as typed straight off, and can make the word fluent.
- A second wrong try can hide a word that was given up. Trying "beutiful", then "buetiful" and then "nice" sets
  nothing aside.
- Mending a misspelling and changing its ending in one go ("beleive" to "believed") can pass for a finger slip.
- Two drafts that share a beginning and then differ count that beginning twice, which can make a word fluent.
- The brackets miss the hard letters after an accent that's a code point of its own. You then get "éc[la]ir" in
  place of "écl[ai]r".
- A fight is lost if its mend runs into a longer word, and the space is put in without backspacing. If you
  change "sed" to "saidnothing", and then part that, "said" isn't listed.

The sections below give the limits of their own rules.

## Two options
### Word lists
`practice` and `attempts` take `--words FILE`, any number of times. A list is UTF-8 text with at least
one word, and is split into words as an essay is. Case and the style of apostrophe don't matter. Its
words are then known, so with "battle" listed, changing that to "bottle" is no fight.

With a list, `practice` also shows your *leftovers*: unknown words that you typed and left in a final
text. In this example "fossil" is listed, and the student changes "nesesary" to "necesary", and "fosel" to
"fossel".

    tmp/fought practice --words examples/word_list/words.txt examples/word_list/essay.jsonl

The list ends like this:

    One letter or two
      necessary (a guess)  nece[ss]ary         2 tries
      Tip: Tap the word out, with two taps for a double.

    Worth looking up with someone
    -----------------------------
      the word you tried as "fossel": you kept at it, but the checker wasn't sure

    Worth a second look
    -------------------
    These are in your writing, but not in your word list.
      fossil (a guess): you wrote "fossel"
      necessary (a guess): you wrote "necesary"

- Suggested words, words pasted from elsewhere, single letters, words with a digit, known words plus 's
  and names aren't leftovers. A name is a capitalized word that one of your final texts has capitalized
  after a sentence's first word.
- The guess is the known word that's fewest edits away: at most two, or one for under five letters. A
  set-aside word that would have no guess gets one in the same way.
- A fight that ends in a leftover is a fight with its guess, if that's a well-known hard word or has eight
  letters or more. Any other is to be looked up, unless you'd put it right and gone back.
- A leftover restarts its guess's fluency, even if it was no fight.

That has limits.
- A short list makes good words leftovers. It needs each form of a word: "wave" doesn't cover "waves".
- A misspelling that's a listed word ("solder" for "soldier") goes unseen, and mending it is no fight.
- Names can be mistaken. One that only ever opens a sentence is a leftover, and a misspelling in a title
  ("My Best Freind") passes for a name.
- Guesses can be mistaken, since they go by letters and not by sound or meaning. "fosel" gets "feel", and
  "enuf" never gets "enough". A wrong guess can be taught, and can restart the wrong word's fluency.
- A log doesn't say where a paste came from. A pasted word counts as yours, and as moved, only if you'd
  typed that spelling in the same log and the one that you typed has gone.

### Sentences to copy out
With `--sentences`, each word under "Worth a little practice" gets one of your own sentences to copy out by
hand. Only `practice` takes it, and it works with `--all` and `--words`.

    tmp/fought practice --sentences examples/*.jsonl

Part of the list then reads:

    ie and ei
      friend          fr[ie]nd            2 tries
        Copy out: On Saturday I went to the sea with my friend.

- The sentence is from the final text of any log that counts, whether or not you fought with the word there.
- It has 3 to 20 words, and has the whole word, in any case and with either style of apostrophe. "Friend"
  will do for "friend", but "friends" and "friend's" won't.
- It has no leftover, and no flagged spelling that the program doesn't know, since you'd be practicing those.
- Nor has it an unknown spelling that you put right, in a fight or a slip, or set aside. That's in any case and
  in any log that counts, but not in a deleted sentence. A known word ("there") rules nothing out.
- You get the one with the fewest words, and a tie goes to the first by Unicode code points. If none will
  do, the word gets no such line.
- It's printed as you wrote it, with its stops and the closing quotes or brackets straight after them. It's
  on one line, and each run of white space is one space.

That has limits.
- A misspelling that the program can't see may be in the sentence. Without a word list, that's any that
  no log flags, and that you never put right or set aside.
- A short word list makes good words leftovers, so fewer sentences will do. A flagged name rules out its
  sentences too, and so does a good but unknown word, once it's taken to be mended or set aside.
- An abbreviation such as "Prof." cuts a sentence in two (see "Where a sentence ends").

## How the editing is read
These are the fine points. NOTES.md has the smaller rules that this page leaves out.

### Words that sound alike
Mending a word into one that sounds like it ("past" to "passed", or "won" to "one") is a fight, in either
direction, however little their letters agree. The program knows only a fixed set of such words, in
src/words/sound_alikes.txt, and a word list doesn't add to it. A word that you haven't typed past yet
("to") counts as just the beginning of a longer one ("too"), so backspacing over it and typing that is no
fight.

### Words that you set aside
The word that you wrote instead is the first that you typed in the old one's place, passing over "a", "very"
and the like. A later word takes over the old one's tries only if it's the old spelling, or ends up putting
that right, as when "beutiful" becomes "nice and beautiful".

A word that looks like the one that you deleted may be a mend or a replacement, so one rule decides. It's a
replacement if the old spelling has seven letters or more, and is within two edits of a well-known hard word
that's nearer to it than the new word is. So changing "terible" to "horrible" sets aside "terrible". The new
word has to be known, or begin with another letter. It's still a mend if it sounds the same as the old
spelling, differs by a finger slip, is that hard word with another ending or a variant of it ("favourite"),
or was a suggestion.

That's a guess, and it has limits.
- Any other lookalike passes for a mend, and may be taught: "girafe" to "pirate", or "terible" to "terrific".
- A real mend passes for a replacement if your spelling was nearer to another hard word. So if you meant
  "different" by "diffrence", you aren't given it to practice.

### Misplaced spaces
Adding, removing or moving only a space is at most a finger slip, whether you type it or accept a suggestion.
If you mend a misspelling there too ("myfrend" to "my friend"), that's a fight, with just the word that was
misspelled.

That has limits.
- Words that are really written together or apart ("alot", "no where") are slips too, and aren't taught.
- If you move a letter across a space in two goes, and the first leaves a word looking mended ("withe
  veryone" to "with veryone") or adds the letter ("t oschool" to "to oschool"), each go is judged by itself.
  That may make a fight.

### Going back to a misspelling
If putting an unknown spelling right was a fight with a known word, going back to that spelling leaves it a
fight with that word, and every try counts. So "beleive", "believe" and "beleive" again gives you "believe" to
practice, with 3 tries, flagged or not. With a word list, "beleive" is a leftover too.

That needs the very spelling that you had before, and a word that the program knows. Otherwise what you hand
in is taken to be right, as usual.

### When the old spelling comes again
If you delete a word, and what you type in its place makes a fight or a finger slip, it does so even if the
old spelling follows. So deleting "to " and typing "too hot to play" is a fight. The later "to" is a word
of its own: it has its own attempts, may be a leftover, and doesn't count as the old word typed again.

The old spelling is the same word if it comes back before any other try ("to" becomes "you to come"). A
word that you deleted along with it and typed again is no try at it ("too hot to" becomes "to play").

That has a limit, since a log can't tell a mend from a new word that happens to sound alike. Changing
"I want to" into "I want two dogs to play with" is a fight too.

### Deleted sentences
A struggle doesn't count once its sentence is deleted. `attempts` counts those words as rewritten,
and names none of them.

- A finished sentence is deleted once its ending and all its words have gone, whatever was typed
  between the deletions. A word that was mended, typed again in its place (within three words) or
  pasted back hasn't gone. The new words are judged by their own attempts alone.
- But a word of three letters or fewer has gone if it was deleted along with another whole word, with
  no typing between, even if that word or one like it is then typed in its place.
- Three or more words that were typed in front of a sentence that was already there, or at the
  essay's end, and were then all deleted, are a deleted sentence.

The second rule has a limit, since a log can't tell whether a word came back by chance. Short words
that were typed again on purpose have gone too, so if nothing else is left of their sentence, a fight
in it is left off the list. A longer word that comes back by chance still keeps the old sentence, and
its fights. So does a short one that was deleted on its own, and a lookalike ("jacket") in the place of a
word that the program doesn't know ("market"), or a sound-alike ("There" for "Their").

The third rule has a limit, since a log can't tell a new sentence from a new opening for an old
one. A scrapped opening of three or more words counts as a sentence, so a fight in it is left off the
list. A scrapped sentence that had only one or two words and no ending doesn't, so a fight in it stays.
And until whole words have gone from an unfinished sentence, more typing is taken to carry it on.
Once they have, what's typed next is taken for a new sentence. So a word that you gave up while writing
a sentence can drop off the list if you later reword everything before it.

### Moved sentences
A sentence that's cut and pasted keeps its fights. A finished sentence has also moved if a whole copy,
pasted while it was on the page, is there unchanged when it's deleted. Its fights go on in the copy,
and count once. So it is if you delete first, in one go or several, and then paste in that place with
nothing typed between: each finished sentence that comes back letter for letter has moved, and one that
changed is deleted. Any other copy starts afresh.

That has limits, since a log doesn't say where a paste came from.
- A copy is known by its text, which has to match from the first letter through the stop, even in case
  and spacing. It may be part of a longer paste, and may have come from anywhere.
- So a fight is left off the list if you delete the original after changing the copy, or if the copy
  was typed, lacks its stop, or is of an unfinished sentence.
- It's left off too if you delete first, and then paste more or less than you deleted, somewhere else or
  after typing even one key.
- A sentence is read as it was when a run of deleting began. So if you drop its first word, and go straight on
  to delete the rest, a copy without that word has changed.
- What you change in the original after copying it isn't in the copy, so a fight that you have in
  making that change is deleted along with the original.

### Where a sentence ends
A full stop doesn't end a sentence between two digits, or in Mr., Mrs., Ms., Dr., e.g. or i.e., in any
case. Other stops do. That has limits.
- Any other abbreviation ("Prof.", "a.m.", "e.g" without its last stop) ends a sentence, so deleting all
  that follows it leaves a fight there off the list.
- A sentence that really ends in one of those six ("I saw the Dr.") runs on into the next, so a fight
  in either stays until both have gone.
- A stop is judged by the text as it is just before each deletion. Once the "50" of "3.50" has been
  deleted on its own, what follows "3." is a sentence.

### Flagged spellings
A spelling that the program doesn't know is never called fluent, or given to you to practice, if any
log that you name flags it, in any case. A fight with it goes under "Worth looking up with someone",
unless you set the word aside. A flag that you answered by changing case alone ("paris" to "Paris")
doesn't count for this.

That has limits, since a log doesn't say why a word was flagged, or when a flag was lifted.
- A good word, such as a name, stays in doubt for as long as you name a log that flags it, even if the
  checker has learned it since. So does one that was flagged for its case, if you left it, deleted it,
  or deleted its sentence and typed that again.
- A misspelling whose case you changed is trusted, unless it's flagged again or you go on to mend it.
- A misspelling is trusted if none of the logs that you name flags just that word. A flag on
  "definately" says nothing about "definately's", and a flag on a phrase says nothing about its words.

## The proofs, rule by rule
The numbers below are those of the rules in NOTES.md.

An *attempt* is one spelling that you tried, and an *episode* is all the attempts in one word's place. The
*tries at a word* are those of them that the program takes to be aimed at the same word.

1. **Replaying.** It is proved that replaying gives exactly the text that the edits describe, and fails just
   when one doesn't fit. Every later pass over the log arrives at that same text. A character counts as gone
   just when neither it nor a recognized copy of it is in the final text.
   - Every run checks that the text equals the log's `final` line, if it has one. It also checks that it's
     unchanged by reading a retry that was typed beside its misspelling as if that had been deleted first.
   - Only tests cover reading the log's lines, and recognizing a paste as a copy of earlier text.
2. **Coming back to a word.** It is proved that no letter loses its episode when the text shifts. When the
   program looks at an edited word again, it continues that word's episode, unless the word was split, was
   joined to another, or lost letters where a new word appeared. A new attempt never erases a finished one.
   - Only tests cover those three exceptions, noticing which words were edited, and following a word that was
     wiped out, retried beside itself, or moved.
3. **Deleted sentences.** It is proved that a word that's marked as deleted with its sentence is never a slip
   or a fight. Nor is a word that had one attempt and was then just removed. Words get that mark in two ways.
   - It is proved that a deletion that leaves a sentence with no letter marks all its words, if its stop went
     too, or it had two words and a stop, or three at the essay's end.
   - It is proved that a finished sentence that went in pieces is found, even if you typed between the
     deletions. It counts as deleted once its stop goes, or three letters of one of its own words that you
     don't mend, unless you type one of its words again.
   - Only tests cover where sentences end; what counts as mended or typed again; other unfinished sentences;
     marking the right attempts when old and new words were mixed; that a paste or a suggestion doesn't
     wrongly undo a mark; and which sentences have moved into a copy.
4. **No blame.** It is proved that a word is listed only if a use of that same word was judged a fight. A word
   in the final text is no fight if you typed it with no pause, straight off or after one or two mistakes that
   were judged slips, and never gave it another ending. A known word that you typed straight off is no fight,
   whatever became of it.
   - Only tests cover telling a slip from a misspelling; that a change of spaces alone is no fight; which
     attempts are tries at the same word; and which word is taken for a replacement or a mend.
5. **Fluency.** It is proved that a word that you fought with is called fluent just when three or more of its
   uses count, and the number given is exact. A use counts if it has just one try, which was typed with no
   pause or help, in a spelling that's trusted. It has to begin after every fight with the word, and after
   every leftover that was found with the word as its guess. Uses that were reworded, or in deleted sentences,
   don't count.
   - Only tests cover seeing that a mend and the spelling that it mends are tries at the same word. If that's
     missed, the mend counts as typed straight off.
   - Only tests cover each use's times, pauses and help; guessing a given-up word; and that nothing else
     starts the count again.
6. **A short list.** It is proved that the 8 hardest words to practice and the 4 hardest of each other kind
   are chosen, or all there are, going by attempts and pauses. The first 4 leftovers, or all with `--all`, go
   to their section. If the list leaves any words or leftovers out, it ends with how many.
   - Only tests cover the printing of each chosen word, its letter pattern, and the order of the leftovers.
7. **Fights that stay.** It is proved that a sentence counts as deleted only when every letter of its own
   words has gone, as in 1. In any other sentence, the tries at a word are a fight if one was judged a
   misspelling of the last, unless that has a digit. Every fight's word is among those that the list is chosen
   from.
   - Only tests cover every other kind of fight, such as pauses, giving up a word that you never got right, or
     going back to a misspelling.
   - Only tests cover seeing that a deleted sentence is back, by a paste, Undo or a suggestion, or has moved
     into a copy. If that's missed, its fights are lost, though the same words are on the page.
   - Only tests cover what counts as a misspelling; which attempts are tries at the same word; which added
     words belong to a sentence; and seeing a retry beside its misspelling, or after you wiped that out.
8. **Doubtful spellings.** It is proved that a spelling that a flag has put in doubt is never listed as the
   right one. Nor is that of a leftover that was found, in any case, unless its capital makes it a name. A
   word with no right spelling is never fluent or given to practice. Giving a fight its guess adds and loses
   no fight or try.
   - It is proved that a sentence to copy out has no leftover that was found, and no spelling that was ruled
     out.
   - It is proved that every unknown try at a word that was set aside is ruled out, and so is every one that
     was judged to be put right. That rules out no known word, and no spelling that's only in sentences marked
     as deleted.
   - Only tests cover which flags put a spelling in doubt, and gathering them from all the logs; finding
     leftovers and names; the guesses, and which fights get one; what counts as put right or set aside; and
     handing the doubted and ruled-out spellings on to the choice of sentences.
9. **Order.** It is only tested that the order of logs, of lists and of their words never changes the practice
   list.
10. **Sentences to copy out.** It is proved that a word's sentence comes from one unbroken passage of a final
    text, has that word, and has 3 to 20 words. If any sentence that was found will do, the word gets the one
    with the fewest words, and the first of those by code points.
    - Only tests check that `--sentences` adds its lines and changes nothing else.
    - Only tests cover where sentences end; tidying their white space; splitting them into words; which logs
      count; and putting each sentence under its word.

## Finding your way in the code
src/main.stet reads the files and prints the answer. src/passes.stet turns one log into episodes, and its first
lines list the passes in order. src/verdicts.stet judges each episode, src/progress.stet gathers the verdicts by
word, and src/report.stet words the list. src/mends.stet says which function to ask whether one spelling mends
another. Most tests are written with the pretend student in src/typist.tests.
