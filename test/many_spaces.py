#!/usr/bin/env python3
"""Checks that 20,000 words are quickly parted, after being typed with no spaces."""
import json
import os
import subprocess

words = ["because", "school", "friend", "beautiful"] * 5000
edits = [("insert", "".join(words)), ("delete", "".join(words)), ("insert", " ".join(words))]
with open("essay.jsonl", "w") as log:
    for op, text in edits:
        print(json.dumps({"at": "2027-01-04T16:00:00Z", "op": op, "pos": 0, "text": text}), file=log)

listed = subprocess.check_output([os.environ["PROGRAM"], "practice", "essay.jsonl"], timeout=100)
assert b"No word put up a fight" in listed, listed

# The processor's time doesn't depend on what else the machine is doing.
seconds = os.times().children_user + os.times().children_system
assert seconds < 15, seconds
