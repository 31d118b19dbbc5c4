# Words I Fought With

A clean essay hides which words took all the effort. This command replays a student's editing log,
follows each word through deletions, retries, pauses and spelling suggestions, and makes a short
practice list. Finger slips and rewritten sentences are left off it.

    stet build -o tmp/fought
    tmp/fought practice examples/*.jsonl    # the practice list; --all lists every hard word
    tmp/fought attempts examples/*.jsonl    # each word's attempts, and how they were judged
    tmp/fought text examples/seaside.jsonl  # the final text, exactly

Part of that practice list:

    ie and ei
      friend          fr[ie]nd            2 tries
      believe         bel[ie]ve           2 tries
      Tip: It's often ie, and often ei after c.

    Words you set aside
    -------------------
    You reached for these, and they're still yours to use.
      beautiful (a guess): you wrote "nice" instead
      enormous (a guess): you wrote "big" instead

    Words that come easily now
    --------------------------
      because: once a fight, and since then typed straight off 3 times

Name several logs, in any order, to see progress across essays. The program can read only the files
that you name, and can't save or send anything. It exits with 1 for a damaged log, 2 for a wrong
command line or a file that can't be read, and 3 if output was lost.

## The log
A log is one essay's history from an empty page, with a JSON object on each line:

    {"at":"2027-01-04T16:00:00.250Z","op":"insert","pos":0,"text":"My frendd"}
    {"at":"2027-01-04T16:00:01Z","op":"delete","pos":8,"text":"d"}
    {"at":"2027-01-04T16:00:02Z","op":"paste","pos":8,"text":" Sam"}
    {"at":"2027-01-04T16:00:03Z","op":"flag","pos":3,"text":"frend"}
    {"at":"2027-01-04T16:00:07Z","op":"suggestion","pos":3,"was":"frend","text":"friend"}
    {"op":"final","text":"My friend Sam"}

- `pos` counts Unicode code points from 0.
- `insert` is typing. Log one key to a line if you can, so that pauses show.
- `paste` is also for text that Undo brings back.
- `flag` is the spelling checker's underline, and `suggestion` is a correction that was accepted or
  automatic.
- `final` is optional. Without it, a log that was cut short can't be noticed.

## Deleted sentences
A struggle doesn't count once its sentence is deleted. `attempts` counts those words as rewritten,
and names none of them.

- A finished sentence is deleted once its ending and all its words have gone, whatever was typed
  between the deletions. A word that was mended, typed again in its place (within three words) or
  pasted back hasn't gone. The new words are judged by their own attempts alone.
- But a word of three letters or fewer has gone if it was deleted along with another whole word, with
  no typing between, even if that word or one like it is then typed in its place.
- Three or more words that were typed in front of a sentence that was already there, or at the
  essay's end, and were then all deleted, are a deleted sentence.

The second rule has a limit, since a log can't tell whether a word came back by chance. Short words
that were typed again on purpose have gone too, so if nothing else is left of their sentence, a fight
in it is left off the list. A longer word that comes back by chance still keeps the old sentence, and
its fights. So does a short one that was deleted on its own.

The third rule has a limit, since a log can't tell a new sentence from a new opening for an old
one. A scrapped opening of three or more words counts as a sentence, so a fight in it is left off the
list. A scrapped sentence that had only one or two words and no ending doesn't, so a fight in it stays.
And until whole words have gone from an unfinished sentence, more typing is taken to carry it on.
Once they have, what's typed next is taken for a new sentence. So a word that you gave up while writing
a sentence can drop off the list if you later reword everything before it.

## How far to trust it
The judgments are rules of thumb for English on a QWERTY keyboard, and not a diagnosis. There's no
dictionary, only about 1,200 words in src/words/, so the spelling that was handed in is taken to be
right unless the log flags it. The rules have been tried on made-up typing, and not on real students'.

**Proved**
- Replaying gives exactly the text that the edits describe, and fails just when one doesn't fit.
- No letter loses its episode by being shifted. Rereading the words at the edit is only tested.
- Once a sentence has been recognized as deleted, none of its words is judged a slip or a struggle.
  Nor is a word that had one attempt and was then removed.
- What's been judged a slip, a rewording or a deleted sentence can't by itself make a hard word.
- A word is called fluent only after three uses that were judged smooth, were typed with no pause or
  help, and came after every fight with it.
- The short list is cut to at most 20 words.

**Checked on every run:** the replayed text equals the log's `final` line, if it has one.

**Only tested:** reading the log; gathering letters into words and episodes, including through cut
and paste; recognizing a deleted sentence, including when a short word has gone, and telling its words
from those typed among them; keeping the fights in a sentence that's still there; telling slips from
struggles; gathering a word's uses; letter patterns and guesses; and what's printed.
