# Notes

## Open questions about the spec
- **Which editor's log?** SPEC.md names no format, so the program reads one of its own, which
  README.md gives. A real editor's export will need converting to it.
- **Does a real struggle still count once its sentence is deleted?** It doesn't today. That's the
  safer reading of "never marks its words as misspelled", but it hides a student who avoids a word
  by starting the whole sentence again.

## Rules that must always hold
1. Replaying my log gives my final text exactly. A log that doesn't add up is refused.
2. When I come back to a word, it's the same episode, however far the text has shifted.
3. Deleting a whole sentence never marks its words as misspelled, however I delete it.
4. A quickly mended finger slip, or a word that I typed straight off, is never given to me to practice.
5. I'm only told that a word is fluent if I've typed it unaided since I last fought with it.
6. My practice list is short, and says so when it leaves words out.
