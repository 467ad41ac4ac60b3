#!/usr/bin/env python3
"""Runs README.md's commands for backing up and restoring, just as it prints them."""
import itertools
import os
import re
import shutil
import subprocess
import textwrap
from pathlib import Path

PROGRAM = os.environ["PROGRAM"]
README = (Path(__file__).resolve().parent.parent / "README.md").read_text()
SECTION = README.split("## Backing up and restoring\n")[1].split("\n## ")[0]
*SETUP, BACKUP, RESTORE = map(textwrap.dedent, re.findall(r"(?m)(?:^    .*\n)+", SECTION))

SITE_FILE, BACKUP_FILE = Path("tmp/site/defects.db"), Path("tmp/backup/defects.db")
JOBS = [(BACKUP, SITE_FILE, BACKUP_FILE), (RESTORE, BACKUP_FILE, SITE_FILE)]
SHELLS = [["sh"], ["sh", "-e"], ["bash"], ["bash", "-e"]]
NO_ROOM = "trap '' XFSZ; ulimit -f 8\n"


def make_file(site, size):
    rows = "".join(f"{site}{n},,Tiling,Open,,Blk 1/L2\n" for n in range(size))
    sheet = "id,description,trade,status,contractor,locations\n" + rows
    subprocess.check_call([PROGRAM, site, "init"])
    subprocess.check_output([PROGRAM, site, "import", "-"], input=sheet.encode())
    return Path(site, "defects.db").read_bytes()


def copies(shell, job, source, target, preamble=""):
    """Runs a job on files with these bytes, where None is a missing folder.

    Returns whether it exited with 0. Then it has to have made the copy, and otherwise none.
    """
    commands, source_file, target_file = job
    shutil.rmtree("tmp", ignore_errors=True)
    os.mkdir("tmp")
    for file, contents in [(source_file, source), (target_file, target)]:
        if contents is not None:
            file.parent.mkdir()
            file.write_bytes(contents)

    script = "".join([preamble, *SETUP, commands])
    done = subprocess.run([*shell, "-c", script], capture_output=True)
    left = [file.read_bytes() if file.exists() else None for file in (source_file, target_file)]
    assert left == [source, source if done.returncode == 0 else target], done
    return done.returncode == 0


os.mkdir("path")
os.symlink(PROGRAM, "path/facets")
os.environ["PATH"] = os.path.abspath("path") + os.pathsep + os.environ["PATH"]
old, new = make_file("old", 1500), make_file("new", 2000)

for shell, job in itertools.product(SHELLS, JOBS):
    assert copies(shell, job, new, old)
    assert copies(shell, job, new, old[:-40])
    assert not copies(shell, job, new[:-40], old)
    assert not copies(shell, job, new, old, NO_ROOM)
