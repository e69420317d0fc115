#!/usr/bin/env python3
"""Runs README.md's examples with the built program, $PROGRAM, and checks that they print what's shown."""
import os
import pathlib
import re
import shlex
import shutil
import subprocess
import textwrap

project = pathlib.Path(__file__).resolve().parent.parent
shutil.copytree(project / "examples", "examples")
readme = (project / "README.md").read_text(encoding="utf-8")

# An example is a command after "$ ", which a backslash may continue, and the indented lines below it.
examples = re.findall(r"^    \$ ((?:.*\\\n)*.*)\n((?:    [^$].*\n)*)", readme, re.MULTILINE)
assert len(examples) == readme.count("    $ ") > 0
for command, shown in examples:
    printed = subprocess.check_output(
        command.replace("out/cfm-mailer", shlex.quote(os.environ["PROGRAM"])),
        shell=True, stderr=subprocess.STDOUT, encoding="utf-8", timeout=60,
    )
    assert shown and printed == textwrap.dedent(shown), (command, printed)
