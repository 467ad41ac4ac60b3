"""How the scripts in this folder run the built program and write a sheet."""
import csv
import io
import os
import subprocess
from pathlib import Path

PROGRAM = os.environ["PROGRAM"]
HEADINGS = ["id", "description", "trade", "status", "contractor", "locations"]


def run(site, *arguments, input=None, timeout=None):
    """Runs a command on a store, and returns its output. It has to succeed."""
    command = [PROGRAM, site, *arguments]
    return subprocess.check_output(command, input=input, timeout=timeout, text=True)


def start(site, *arguments):
    """Starts a command that may fail or be killed, and returns its process."""
    return subprocess.Popen([PROGRAM, site, *arguments], stdout=subprocess.DEVNULL)


def defect(id, trade="Tiling", status="Open", location="Blk 1/L2"):
    return {"id": id, "trade": trade, "status": status, "locations": [location]}


def sheet(defects):
    """Returns CSV for defects in the shape of the program's JSON. A missing field is blank."""
    text = io.StringIO()
    writer = csv.DictWriter(text, HEADINGS)
    writer.writeheader()
    writer.writerows({**each, "locations": ";".join(each["locations"])} for each in defects)
    return text.getvalue()


def make_store(site, size):
    """Makes a store whose ids all start with its name, and returns its file's bytes."""
    run(site, "init")
    run(site, "import", "-", input=sheet(defect(f"{site}{n}") for n in range(size)))
    return Path(site, "defects.db").read_bytes()
