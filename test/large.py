#!/usr/bin/env python3
"""Compares the built program's answers on a large site with a search for each choice.
Then it makes updates, and compares what's exported after each.

The number of defects can be given as an argument.
"""
import csv
import io
import json
import random
import sys
from pathlib import Path

from harness import run, sheet

SIZE = int(sys.argv[1]) if len(sys.argv) > 1 else 30_000
CATEGORIES = ["trade", "status", "contractor", "location"]
ROOMS = ["Kitchen", "Bath", "Living", "Bedroom 1", "Yard"]
rng = random.Random(1)


def new_defect(number):
    floor = f"Blk {rng.randint(1, 6)}/L{rng.randint(1, 20)}"
    unit = f"{floor}/Unit {rng.randint(1, 8)}"
    return {
        "id": f"D{number}",
        "description": f"Found on walk {rng.randint(1, 500)}",
        "trade": f"Trade {rng.randint(1, 12)}",
        "status": rng.choice(["Open", "Open", "Rectified", "Closed"]),
        "contractor": rng.choice([None] + [f"Firm {n}" for n in range(20)]),
        "locations": [f"{unit}/{room}" for room in rng.sample(ROOMS, rng.randint(1, 2))],
    }


def import_defects(batch):
    Path("batch.csv").write_text(sheet(batch))
    run("site", "import", "batch.csv")
    defects.update((each["id"], each) for each in batch)


def values_of(defect, category):
    if category != "location":
        return {defect[category] or ""}
    paths = [path.split("/") for path in defect["locations"]]
    return {"/".join(path[:size]) for path in paths for size in range(1, len(path) + 1)}


def results(filters):
    chosen = [set().union(*(having[c].get(v, ()) for v in values)) for c, values in filters.items()]
    return set.intersection(*chosen) if chosen else set(defects)


def check(filters, answer):
    matches = results(filters)
    assert answer["total"] == len(matches), filters
    assert answer["defects"] == [each for id, each in defects.items() if id in matches][20:40]
    for category, counts in zip(CATEGORIES, answer["counts"]):
        others = results({c: values for c, values in filters.items() if c != category})
        selected = filters.get(category, [])
        expected = {value: 0 for value in selected}
        for value, ids in having[category].items():
            count = len(ids & others)
            if count or any(path.startswith(value + "/") for path in selected):
                expected[value] = count
        assert {c["value"]: c["count"] for c in counts["choices"]} == expected, (filters, category)
        assert {c["value"] for c in counts["choices"] if c["is_selected"]} == set(selected)


def check_branch(filters, whole, place):
    line = json.dumps({**filters, "page": 2, "inside": place})
    answer = json.loads(run("site", "session", input=line))
    *others, locations = whole["counts"]
    ends = [place, *filters.get("location", [])]
    kept = [
        choice
        for choice in locations["choices"]
        if choice["value"].startswith(place + "/")
        or any((end + "/").startswith(choice["value"] + "/") for end in ends)
    ]
    assert answer == {**whole, "counts": [*others, {**locations, "choices": kept}]}, (filters, place)


def check_update(filters, names):
    matches = [d for d in defects.values() if all(v in values_of(d, c) for c, v in filters.items())]
    changed = sum(each != {**each, **names} for each in matches)
    options = [f"--{category}={value}" for category, value in filters.items()]
    options += [f"--set-{field}={name or ''}" for field, name in names.items()]
    summary = run("site", "update", *options, f"--expect={len(matches)}")
    assert summary == f"{len(matches)} matched, {changed} changed\n", (filters, summary)
    for each in matches:
        each.update(names)

    exported = [
        {**row, "contractor": row["contractor"] or None, "locations": row["locations"].split(";")}
        for row in csv.DictReader(io.StringIO(run("site", "export")))
    ]
    assert exported == list(defects.values()), filters
    run("site", "check")


# The first two imports make snapshots, and the later edits stay in the log.
defects = {}
run("site", "init")
import_defects([new_defect(number) for number in range(SIZE)])
import_defects([new_defect(number) for number in rng.sample(range(2 * SIZE), SIZE // 2)])
import_defects([new_defect(number) for number in rng.sample(range(2 * SIZE), 600)])
removed = rng.sample(list(defects), 300)
run("site", "remove", *removed)
for id in removed:
    del defects[id]
run("site", "check")

having = {category: {} for category in CATEGORIES}
for defect in defects.values():
    for category in CATEGORIES:
        for value in values_of(defect, category):
            having[category].setdefault(value, set()).add(defect["id"])

cases = [
    ({}, "lists"),
    ({"status": ["Open"], "trade": ["Trade 3"]}, "lists"),
    ({"location": ["Blk 2/L7", "Blk 2/L7/Unit 1", "Blk 3/L1/Unit 2/Bath"]}, "lists"),
    ({"contractor": ["Nobody"], "location": ["Blk 1/L1"]}, "lists"),
    ({"contractor": ["", "Firm 3"], "status": ["Open"]}, "lists"),
    ({"status": ["Open", "Closed"], "location": ["Blk 1", "Blk 2", "Blk 5"]}, "pass"),
    ({category: list(having[category])[:9] for category in CATEGORIES}, "pass"),
]
for filters, planned in cases:
    plans = [None, "lists", "pass"]
    lines = "".join(json.dumps({**filters, "page": 2, "plan": plan}) + "\n" for plan in plans)
    output = run("site", "session", input=lines)
    answers = [json.loads(line) for line in output.splitlines()]
    assert [answer["plan"] for answer in answers] == [planned, "lists", "pass"], filters
    for answer in answers:
        check(filters, answer)
    for place in ["Blk 2/L1", "Blk 1/L99"]:
        check_branch(filters, answers[0], place)

# The first update stays in the log, and the others make snapshots.
check_update({"location": "Blk 2/L7/Unit 1"}, {"status": "Closed", "contractor": None})
check_update({"contractor": ""}, {"contractor": "Firm 3"})
check_update({}, {"trade": "Trade 1"})
