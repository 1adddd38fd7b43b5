#!/usr/bin/env python3
"""Runs README.md's examples with the built program, $PROGRAM, and checks all that they print."""
import os
import re
import shlex
import subprocess
import textwrap
from pathlib import Path

project = Path(__file__).resolve().parent.parent
readme = (project / "README.md").read_text(encoding="utf-8")

# An example is an indented command, and the indented or empty lines that follow it.
examples = re.findall(r"^    \$ out/airtime (.*)\n((?:    .*\n|\n)*)", readme, re.MULTILINE)
assert examples, "README.md has no examples"

for arguments, shown in examples:
    command = [os.environ["PROGRAM"], *shlex.split(arguments)]
    result = subprocess.run(command, cwd=project, check=True, capture_output=True, encoding="utf-8")
    printed = result.stdout + result.stderr
    assert printed.strip() == textwrap.dedent(shown).strip(), f"{arguments} printed:\n{printed}"
