#!/usr/bin/env python3
"""Runs README.md's commands for backing up and restoring, just as it prints them."""
import itertools
import os
import re
import shlex
import shutil
import subprocess
import textwrap
from pathlib import Path

from harness import PROGRAM, make_store

README = (Path(__file__).resolve().parent.parent / "README.md").read_text()
SECTION = README.split("## Backing up and restoring\n")[1].split("\n## ")[0]
*SETUP, BACKUP, RESTORE = map(textwrap.dedent, re.findall(r"(?m)(?:^    .*\n)+", SECTION))

SITE_FILE, BACKUP_FILE = Path("tmp/site/defects.db"), Path("tmp/backup/defects.db")
JOBS = [(BACKUP, SITE_FILE, BACKUP_FILE), (RESTORE, BACKUP_FILE, SITE_FILE)]
SHELLS = [["sh"], ["sh", "-e"], ["bash"], ["bash", "-e"]]
NO_ROOM = "trap '' XFSZ; ulimit -f 8\n"

# This stands in for each program that the commands name. The one that's run nth fails, and does
# nothing.
STAND_IN = """#!/bin/sh
echo >> steps
if [ "$(wc -l < steps)" -eq "${{FAILING_STEP:-0}}" ]; then exit 1; fi
exec {program} "$@"
"""


def copies(shell, job, source, target, preamble=""):
    """Runs a job on files with these bytes, where None is a missing folder.

    Returns whether it exited with 0. Then it has to have made the copy, and otherwise none.
    """
    commands, source_file, target_file = job
    shutil.rmtree("tmp", ignore_errors=True)
    os.mkdir("tmp")
    for file, contents in [(source_file, source), (target_file, target)]:
        if contents is not None:
            file.parent.mkdir()
            file.write_bytes(contents)

    script = "".join([preamble, *SETUP, commands])
    done = subprocess.run([*shell, "-c", script], capture_output=True)
    left = [file.read_bytes() if file.exists() else None for file in (source_file, target_file)]
    assert left == [source, source if done.returncode == 0 else target], done
    return done.returncode == 0


def fail_each_step(shell, job, source, target):
    """Returns whether any of the runs made the copy."""
    outcomes = []
    for step in itertools.count(1):
        Path("steps").write_text("")
        outcomes.append(copies(shell, job, source, target, f"export FAILING_STEP={step}\n"))
        if len(Path("steps").read_text()) < step:
            return any(outcomes)


os.mkdir("path")
for word in set(re.findall(r"[a-z]+", "".join([*SETUP, BACKUP, RESTORE]))):
    if program := PROGRAM if word == "facets" else shutil.which(word):
        Path("path", word).write_text(STAND_IN.format(program=shlex.quote(program)))
        Path("path", word).chmod(0o755)
os.environ["PATH"] = os.path.abspath("path") + os.pathsep + os.environ["PATH"]
old, new = make_store("old", 1500), make_store("new", 2000)

for shell, job in itertools.product(SHELLS, JOBS):
    for target in [old, old[:-40], b"", None]:
        assert copies(shell, job, new, target)
        assert not copies(shell, job, new, target, NO_ROOM)
        for source in [new[:-40], new[:999] + b"\0" * 8 + new[1007:], b"", None]:
            assert not copies(shell, job, source, target)

    assert fail_each_step(shell, job, new, old)
    assert not fail_each_step(shell, job, new[:-40], old)
