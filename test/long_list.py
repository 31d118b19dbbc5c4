#!/usr/bin/env python3
"""Checks that a list of 300,000 words, with 500 different leftovers, adds under five seconds."""
import json
import os
import random
import subprocess

rng = random.Random(1)
words = set()
while len(words) < 300_000:
    words.add("".join(rng.choices("abcdefghijklmnopqrstuvwxyz", k=rng.randint(3, 12))))
words = sorted(words)
rng.shuffle(words)
with open("words.txt", "w") as file:
    file.write("\n".join(words))

# No listed word has an é, so each of these is two edits from its guess.
left = [f"é{word}é" for word in words[:500]]
with open("essay.jsonl", "w") as log:
    json.dump({"at": "2027-01-04T16:00:00Z", "op": "insert", "pos": 0, "text": " ".join(left)}, log)

command = [os.environ["PROGRAM"], "practice", "--all", "--words=words.txt", "essay.jsonl"]
lines = subprocess.check_output(command).decode().splitlines()
assert [line.split('"')[1] for line in lines if "(a guess)" in line] == sorted(left)

# The processor's time doesn't depend on what else the machine is doing.
seconds = os.times().children_user + os.times().children_system
assert seconds < 5, seconds
