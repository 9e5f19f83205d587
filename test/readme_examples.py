#!/usr/bin/env python3
# Runs each command that README.md shows after a $, in order, and compares what it prints.
import os
import re
import shutil
import subprocess
import textwrap
from pathlib import Path

project = Path(__file__).resolve().parent.parent
shutil.copytree(project / "examples", "examples")
os.mkdir("tmp")
os.symlink(os.environ["PROGRAM"], "tmp/classlists")

readme = (project / "README.md").read_text(encoding="utf-8")
examples = re.findall(r"^    \$ (.*)\n((?:    (?!\$).*\n|\n)*)", readme, re.MULTILINE)
assert len(examples) == readme.count("$ ") > 0
for command, shown in examples:
    result = subprocess.run(command, shell=True, capture_output=True, text=True)
    assert (result.stdout.rstrip(), result.stderr) == (textwrap.dedent(shown).rstrip(), ""), result
