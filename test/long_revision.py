#!/usr/bin/env python3
"""Pastes a revision over a 22,000-word essay, and checks that each of its fights counts once."""
import json
import os
import subprocess

REST = " came to the café with a dog today." + " We had tea and cake, and then went home." * 4

text, edits = "", []
for number in range(480):
    start = len(text) + len("My ")
    edits += [("insert", len(text), "My frend "), ("delete", start, "frend ")]
    edits.append(("insert", start, f"friend {number}{REST} "))
    text += f"My friend {number}{REST} "

# The first sentence has changed, and so is deleted.
edits += [("delete", 0, text), ("paste", 0, "Then " + text)]
with open("essay.jsonl", "w") as log:
    for op, pos, passage in edits:
        event = {"at": "2027-01-04T16:00:00Z", "op": op, "pos": pos, "text": passage}
        print(json.dumps(event), file=log)

shown = subprocess.check_output([os.environ["PROGRAM"], "attempts", "essay.jsonl"]).decode()
assert shown == "struggle   frend → friend\n" * 479 + "rewritten  11 words in deleted sentences\n"
