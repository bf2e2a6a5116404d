#!/usr/bin/env python3
"""Runs the built program, $PROGRAM, on each example in README.md that shows its output."""
import os
import pathlib
import re
import subprocess
import textwrap

TOP = pathlib.Path(__file__).parent.parent
readme = (TOP / "README.md").read_text(encoding="utf-8")

# An example is an indented command, a blank line, and its indented output.
examples = re.findall(r"^    out/loopflow (.*)\n\n((?:    .*\n)+)", readme, re.MULTILINE)
assert examples and len(examples) == readme.count("\n    out/loopflow ")

for arguments, shown in examples:
    command = [os.environ["PROGRAM"]] + arguments.split()
    run = subprocess.run(command, cwd=TOP, stdin=subprocess.DEVNULL, capture_output=True, text=True)
    assert (run.returncode, run.stdout, run.stderr) == (0, textwrap.dedent(shown), ""), run
