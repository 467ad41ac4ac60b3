# facets

Keeps building defects in a folder, and narrows them by trade, status, contractor and nested location. A query returns a page of defects and, beside every choice, the number that it would show under the other filters.

    stet build && cp tmp/main tmp/facets && PATH="$PWD/tmp:$PATH"

    facets tmp/site init
    facets tmp/site import examples/defects.csv
    facets tmp/site query --trade Tiling --trade Glazing --status Open

```
2 defects, page 1 of 1
ID  TRADE   STATUS  CONTRACTOR  LOCATIONS                        DESCRIPTION
D1  Tiling  Open    Lim Tiling  Blk 1/L2/Kitchen; Blk 1/L2/Yard  Hollow floor tiles
D4  Tiling  Open    -           Blk 2/L1/Lobby                   Uneven grout, stained

trade
  [x] Glazing (0)
  [ ] Plumbing (1)
  [x] Tiling (2)

status
  [ ] Closed (1)
  [x] Open (2)

contractor
  [ ] Lim Tiling (1)

location
  [ ] Blk 1 (1)
    [ ] L2 (1)
      [ ] Kitchen (1)
      [ ] Yard (1)
  [ ] Blk 2 (1)
    [ ] L1 (1)
      [ ] Lobby (1)
```

D1 is in two rooms, and counts once for L2. Glazing stays in the list because it's selected.

## Commands

    facets tmp/site query --location 'Blk 1/L2' --page 2 --page-size 1 --depth 2 --json
    facets tmp/site add D6 --trade Doors --status Open --location 'Blk 2/L3/Hall' --description Sticks
    facets tmp/site amend D6 --status Closed --contractor 'Tan Joinery'
    facets tmp/site show D6
    facets tmp/site remove D5 D6
    facets tmp/site check
    facets tmp/site compact
    echo '{"status":["Open"],"page_size":5}' | facets tmp/site session

- `import` adds defects, and replaces those whose ids are there already. It needs the six columns of examples/defects.csv, with semicolons between locations.
- `session` is for a screen or another program. It keeps the store in memory, and answers each line with a line of JSON, as of the latest edit by any run. A query's fields are named like `query`'s options.
- `check` compares the stored lists with the defects, and `compact` rebuilds them.
- `--help` after a command lists its options.

The exit code is 1 for a refused request, 2 for a wrong command line or a file that can't be used, and 3 for a damaged store.

## How it works

Each choice has a stored, sorted list of its defects, and a place's list has everything inside it. There are two plans, and `--plan` forces one:

- **lists** intersects the selected choices' lists, and counts only among the defects that are left. Categories with no filter share one intersection.
- **pass** reads every defect once. One that passes all the filters counts in every category, and one that fails just one counts in that category.

The engine uses the lists unless the selected ones together are longer than the store.

The store is one file: a snapshot of the defects and their lists, and then a checksummed log of up to 1,000 edits. Each command loads all of it. That takes about 20 ms for 12,000 defects, or 1.5 s and 1 GB of memory for 1.25 million. In a session, a query on the 12,000 takes under 3 ms.

## What's proved, and what's tested

Proved, for the engine, which knows defects and choices by number:

- Both plans find exactly the defects that pass the filters, in order and once each.
- Under both plans, each count equals the number of results with that choice alone in its category and the other filters kept.
- After any edit or load, a defect is on a choice's list exactly when it's tagged with that choice, and is never on it twice.

Also proved:

- A selected choice is always in its category's list of choices, marked as selected.
- A page is the right stretch of the matches.
- An append to the log succeeds only after it has been written and then synced.

Only tested:

- Going from names to numbers and back, including tagging a defect with the places that hold its rooms, and leaving removed defects out of the page. Whole answers are compared with a model that runs a search for each choice, on generated edits and on 37,000 defects.
- That a confirmed edit survives, and an interrupted one is whole or absent. The tests simulate a kill, a power cut and a failing disk at each file operation, run commands side by side, and kill real processes.
- Reading CSV, the output, the order of choices and the choice of plan.

Checked on every load: the file's checksums, and that each list is in order and names only defects that exist.
