#!/usr/bin/env python3
"""Checks that a sentence is found quickly among 100,000 words, beside one that's very long."""
import json
import os
import subprocess

rest = "My friend is " + "-" * 100_000 + ". " + "My friend is in it. " * 20_000 + "A friend came."
edits = [("insert", 0, "My frend "), ("delete", 3, "frend "), ("insert", 3, "friend. " + rest)]
with open("essay.jsonl", "w") as log:
    for op, pos, text in edits:
        event = {"at": "2027-01-04T16:00:00Z", "op": op, "pos": pos, "text": text}
        print(json.dumps(event), file=log)

command = [os.environ["PROGRAM"], "practice", "--sentences", "essay.jsonl"]
lines = subprocess.check_output(command).decode().splitlines()
assert [line for line in lines if "Copy out" in line] == ["    Copy out: A friend came."]

# The processor's time doesn't depend on what else the machine is doing.
seconds = os.times().children_user + os.times().children_system
assert seconds < 15, seconds
