#!/usr/bin/env python3
"""Runs each command that README.md shows, and checks the output that it shows below one."""
import os
import re
import subprocess
import textwrap

top = os.path.join(os.path.dirname(os.path.abspath(__file__)), "..")
with open(os.path.join(top, "README.md"), encoding="utf-8") as file:
    blocks = re.findall(r"\n\n(    \S.*\n(?:\n*    .*\n)*)", file.read())

printed, commands = "", 0
for block in map(textwrap.dedent, blocks):
    if "tmp/fought" in block:
        for arguments in re.findall(r"^tmp/fought (.*)", block, re.MULTILINE):
            printed = subprocess.check_output(f'"$PROGRAM" {arguments}', shell=True, cwd=top).decode()
            commands += 1
    elif block.startswith("{"):
        with open("log.jsonl", "w") as log:
            log.write(block)
        subprocess.check_output([os.environ["PROGRAM"], "text", "log.jsonl"])
    else:
        assert block in printed, block

assert commands == 5, commands
