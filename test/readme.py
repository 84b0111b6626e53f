#!/usr/bin/env python3
"""Runs each command that README.md shows after a "$", and compares what it prints. Also checks the
syllabus that has every kind of line."""
import os
import re
import shutil
import subprocess
import textwrap
from pathlib import Path

project = Path(__file__).resolve().parent.parent
readme = (project / "README.md").read_text(encoding="utf-8")
shutil.copytree(project / "examples", "examples")
os.mkdir("tmp")
os.symlink(os.environ["PROGRAM"], "tmp/main")

examples = re.findall(r"^    \$ (.*)\n((?:    (?!\$ ).*\n|\n)*)", readme, re.MULTILINE)
assert examples, "README.md shows no command"
for command, shown in examples:
    run = subprocess.run(command, shell=True, capture_output=True, encoding="utf-8")
    printed = run.stdout + run.stderr
    assert printed.rstrip() == textwrap.dedent(shown).rstrip(), f"{command} printed:\n{printed}"

syllabus = re.search(r"^    title Riverside.*\n(?:    .*\n|\n)*", readme, re.MULTILINE)
Path("full.txt").write_text(syllabus[0], encoding="utf-8")
subprocess.run(["tmp/main", "check", "full.txt"], check=True, stdout=subprocess.DEVNULL)
