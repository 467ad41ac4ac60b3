#!/usr/bin/env python3
"""Puts another large store in the place of one that a real writer is busy with."""
import fcntl
import itertools
import os
import subprocess
import time
from pathlib import Path

from harness import make_store, run, start

REFUSED = (2, None, None)

WRITERS = [
    "update --set-status Closed --expect 200000",
    "compact",
    "add N --trade Tiling --status Closed --location L",
]

# Each command, and the folders in which it leaves a's file and b's.
SWITCHES = [
    ("ln -sfn b current", "a", "b"),
    ("mv a old; mv b a", "old", "a"),
    ("mkdir old; ln a/defects.db old; mv b/defects.db a", "old", "a"),
]


def start_over():
    subprocess.check_call("rm -rf a b old; mkdir a b; ln -sfn a current", shell=True)
    for site, contents in files.items():
        Path(site, "defects.db").write_bytes(contents)


def change_to(site, folder):
    """Returns None if a site's file still has its bytes, and otherwise what a query shows."""
    if Path(folder, "defects.db").read_bytes() != files[site]:
        return run(folder, "query", "--page-size", "1")


def outcome_alone(writer, site):
    start_over()
    return start(site, *writer.split()).wait(), change_to("a", "a"), change_to("b", "b")


files = {"a": make_store("a", 200_000), "b": make_store("b", 250_000)}
alone = {(writer, site): outcome_alone(writer, site) for writer in WRITERS for site in files}

for writer, (switch, a, b), delay in itertools.product(WRITERS, SWITCHES, [0, 0.01, 0.03]):
    start_over()
    process = start("current", *writer.split())
    time.sleep(delay)
    subprocess.check_call(switch, shell=True)
    outcome = (process.wait(), change_to("a", a), change_to("b", b))
    assert outcome in [REFUSED, alone[writer, "a"], alone[writer, "b"]], (writer, switch, outcome)

# A writer waits for a lock such as flock's, and isn't confirmed in a folder that has lost its place.
for writer, (switch, a, b) in itertools.product(WRITERS, SWITCHES[:2]):
    start_over()
    lock = os.open("current", os.O_RDONLY)
    fcntl.flock(lock, fcntl.LOCK_EX)
    process = start("current", *writer.split())
    time.sleep(0.3)
    assert process.poll() is None, writer
    subprocess.check_call(switch, shell=True)
    os.close(lock)
    outcome = (process.wait(), change_to("a", a), change_to("b", b))
    assert outcome in [REFUSED, alone[writer, "b"]], (writer, switch, outcome)
