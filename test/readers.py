#!/usr/bin/env python3
"""Edits a store while a crowd of other runs keeps reading it, by each command that only reads."""
import threading
import time
from concurrent.futures import ThreadPoolExecutor

from harness import defect, run, sheet

READERS = 12
PATIENCE = 15  # An edit takes well under a second, unless it's being kept out.


def repeat(arguments, is_done):
    while not is_done.is_set():
        run("site", *arguments, input="{}\n")


def edit_beside(arguments):
    is_done = threading.Event()
    with ThreadPoolExecutor(READERS) as pool:
        readers = [pool.submit(repeat, arguments, is_done) for _ in range(READERS)]
        try:
            for turn in range(5):
                time.sleep(0.2)  # The last edit lined the readers up, so let them drift apart.
                run("site", "amend", "D1", "--status", f"Turn {turn}", timeout=PATIENCE)
        finally:
            is_done.set()
    for reader in readers:
        reader.result()


defects = (
    defect(f"D{n}", trade=f"Trade {n % 12}", location=f"Blk {n % 7}/L{n % 20}/Bath")
    for n in range(30_000)
)
run("site", "init")
run("site", "import", "-", input=sheet(defects))
for reading in [["query"], ["show", "D1"], ["check"], ["export"], ["session"]]:
    edit_beside(reading)
