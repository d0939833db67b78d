#!/usr/bin/env python3
"""Runs the examples in README.md, and checks that each prints what's shown."""
import os
import re
import subprocess
import textwrap
from pathlib import Path

from practice import demo_tree

README = Path(__file__).parent.parent / "README.md"
SHOWN_TOP = "/tmp/practice"
EXAMPLE = r"^    \$ (.*)\n((?:\n*    [^$].*\n)*)"  # a command, and the indented lines below it

os.mkdir("tmp")  # The build makes this.
top = demo_tree("practice")
examples = re.findall(EXAMPLE, README.read_text(), re.M)
for command, shown in examples:
    script = f'pathdrill() {{ "$PROGRAM" "$@"; }}\n{command.replace(SHOWN_TOP, "practice")}'
    output = subprocess.check_output(["bash", "-c", script], text=True, timeout=60)
    lines = [line.rstrip() for line in output.replace(top, SHOWN_TOP).splitlines()]
    assert lines == textwrap.dedent(shown).splitlines(), (command, output)

assert len(examples) >= 5, examples
