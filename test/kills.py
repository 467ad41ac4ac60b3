#!/usr/bin/env python3
"""Kills real writers at random moments, while others write and read the same store."""
import json
import os
import random
import time
from concurrent.futures import ThreadPoolExecutor
from pathlib import Path

from harness import defect, run, sheet, start


def status_counts(trade):
    answer = json.loads(run("site", "query", "--json", "--trade", trade))
    return {choice["value"]: choice["count"] for choice in answer["counts"][1]["choices"]}


def start_import(trade, size, status):
    defects = (defect(f"{trade}{n}", trade, status, f"A/L{n % 9}") for n in range(size))
    Path(f"{trade}.csv").write_text(sheet(defects))
    return start("site", "import", f"{trade}.csv")


def start_update(trade, size, status):
    return start("site", "update", "--trade", trade, "--set-status", status, "--expect", str(size))


def write_and_kill(trade, size):
    """Each edit gives all of one trade's defects a new status, so a partial one would show."""
    rng = random.Random(size)
    first = start_import(trade, size, "first")
    began = time.monotonic()
    assert first.wait() == 0
    usual = time.monotonic() - began
    before = {"first": size}
    for turn, start_edit in enumerate([start_import, start_update] * 60):
        wanted = {f"turn {turn}": size}
        writer = start_edit(trade, size, f"turn {turn}")
        time.sleep(rng.uniform(0, 2 * usual + 0.01))
        writer.kill()
        exit_code = writer.wait()
        after = status_counts(trade)
        assert exit_code in (0, -9), exit_code
        assert after == wanted or (exit_code == -9 and after == before), (before, after, exit_code)
        run("site", "check")
        before = after
    return before


run("site", "init")
sizes = {"few": 3, "some": 300, "many": 3000}  # The last is too many for the log.
with ThreadPoolExecutor(len(sizes)) as pool:
    last_seen = list(pool.map(write_and_kill, sizes.keys(), sizes.values()))

assert [status_counts(trade) for trade in sizes] == last_seen
run("site", "compact")
assert os.listdir("site") == ["defects.db"], os.listdir("site")
