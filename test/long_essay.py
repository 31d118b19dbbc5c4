#!/usr/bin/env python3
"""Runs the built program on a 22,000-word essay that was logged a key at a time."""
import json
import os
import subprocess

SENTENCE = "My frend<<<iend came to teh<<he café with a dog today. "  # < is Backspace.

text = []
with open("essay.jsonl", "w") as log:
    for key in SENTENCE * 2200:
        if key == "<":
            event = {"op": "delete", "text": text.pop(), "pos": len(text)}
        else:
            event = {"op": "insert", "text": key, "pos": len(text)}
            text.append(key)
        print(json.dumps({"at": "2027-01-04T16:00:00Z", **event}), file=log)


def run(command):
    return subprocess.check_output([os.environ["PROGRAM"], command, "essay.jsonl"]).decode()


assert run("text") == "".join(text)
assert run("attempts") == "struggle     frend → friend\nfinger slip  teh → the\n" * 2200
listed = [line.split() for line in run("practice").splitlines() if "tries" in line]
assert listed == [["friend", "fr[ie]nd", "4,400", "tries"]], listed

# The whole essay is moved, by pasting a copy and then deleting the original.
with open("essay.jsonl", "a") as log:
    for op, pos in [("paste", len(text)), ("delete", 0)]:
        event = {"at": "2027-01-04T16:00:00Z", "op": op, "pos": pos, "text": "".join(text)}
        print(json.dumps(event), file=log)

assert run("attempts") == "struggle     frend → friend\nfinger slip  teh → the\n" * 2200
