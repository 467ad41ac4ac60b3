#!/usr/bin/env python3
"""Edits a store while a crowd of other runs keeps reading it, by each command that only reads."""
import os
import subprocess
import threading
import time
from concurrent.futures import ThreadPoolExecutor

SITE = [os.environ["PROGRAM"], "site"]
READERS = 12
PATIENCE = 15  # An edit takes well under a second, unless it's being kept out.


def run(*arguments, **options):
    subprocess.run([*SITE, *arguments], check=True, stdout=subprocess.DEVNULL, **options)


def repeat(arguments, is_done):
    while not is_done.is_set():
        run(*arguments, input=b"{}\n")


def edit_beside(arguments):
    is_done = threading.Event()
    with ThreadPoolExecutor(READERS) as pool:
        readers = [pool.submit(repeat, arguments, is_done) for _ in range(READERS)]
        try:
            for turn in range(5):
                time.sleep(0.2)  # The last edit lined the readers up, so let them drift apart.
                run("amend", "D1", "--status", f"Turn {turn}", timeout=PATIENCE)
        finally:
            is_done.set()
    for reader in readers:
        reader.result()


rows = "".join(f"D{n},,Trade {n % 12},Open,,Blk {n % 7}/L{n % 20}/Bath\n" for n in range(30_000))
run("init")
run("import", "-", input="id,description,trade,status,contractor,locations\n" + rows, text=True)
for reading in [["query"], ["show", "D1"], ["check"], ["export"], ["session"]]:
    edit_beside(reading)
