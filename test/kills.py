#!/usr/bin/env python3
"""Kills real writers at random moments, while others write and read the same store."""
import json
import os
import random
import subprocess
import time
from concurrent.futures import ThreadPoolExecutor

SITE = [os.environ["PROGRAM"], "site"]


def status_counts(trade):
    answer = json.loads(subprocess.check_output([*SITE, "query", "--json", "--trade", trade]))
    return {choice["value"]: choice["count"] for choice in answer["counts"][1]["choices"]}


def start_import(trade, size, status):
    with open(f"{trade}.csv", "w") as file:
        file.write("id,description,trade,status,contractor,locations\n")
        file.writelines(f"{trade}{n},,{trade},{status},,A/L{n % 9}\n" for n in range(size))
    return subprocess.Popen([*SITE, "import", f"{trade}.csv"], stdout=subprocess.DEVNULL)


def start_update(trade, size, status):
    arguments = ["update", "--trade", trade, "--set-status", status, "--expect", str(size)]
    return subprocess.Popen([*SITE, *arguments], stdout=subprocess.DEVNULL)


def write_and_kill(trade, size):
    """Each edit gives all of one trade's defects a new status, so a partial one would show."""
    rng = random.Random(size)
    began = time.monotonic()
    assert start_import(trade, size, "first").wait() == 0
    usual = time.monotonic() - began
    before = {"first": size}
    for turn, start in enumerate([start_import, start_update] * 60):
        wanted = {f"turn {turn}": size}
        writer = start(trade, size, f"turn {turn}")
        time.sleep(rng.uniform(0, 2 * usual + 0.01))
        writer.kill()
        exit_code = writer.wait()
        after = status_counts(trade)
        assert exit_code in (0, -9), exit_code
        assert after == wanted or (exit_code == -9 and after == before), (before, after, exit_code)
        subprocess.check_output([*SITE, "check"])
        before = after
    return before


subprocess.check_call([*SITE, "init"])
sizes = {"few": 3, "some": 300, "many": 3000}  # The last is too many for the log.
with ThreadPoolExecutor(len(sizes)) as pool:
    last_seen = list(pool.map(write_and_kill, sizes.keys(), sizes.values()))

assert [status_counts(trade) for trade in sizes] == last_seen
subprocess.check_call([*SITE, "compact"])
assert os.listdir("site") == ["defects.db"], os.listdir("site")
