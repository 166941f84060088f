#!/usr/bin/env python3
# Runs each command in README.md's examples, with $PROGRAM for tmp/main, and compares what it prints.
import os
import pathlib
import re
import subprocess

project = pathlib.Path(__file__).resolve().parent.parent
readme = (project / "README.md").read_text(encoding="utf-8")
blocks = re.findall(r"^```console\n(.*?)^```$", readme, re.MULTILINE | re.DOTALL)
assert blocks

for example in re.split(r"^\$ ", "".join(blocks), flags=re.MULTILINE)[1:]:
    command, shown = example.split("\n", 1)
    words = [os.environ["PROGRAM"] if word == "tmp/main" else word for word in command.split()]
    done = subprocess.run(words, cwd=project, capture_output=True, encoding="utf-8")
    assert (done.returncode, done.stdout, done.stderr) == (0, shown, ""), (command, done)
