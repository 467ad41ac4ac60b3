# facets

`facets` is a command for site coordinators who have thousands of building defects to follow. It keeps the defects in a folder, called a store, and narrows them by trade, status, contractor and nested location. Beside every choice, it shows how many defects you would get by choosing it and keeping your other filters.

## A first query

From this folder, build the program, make a store, import a sheet of five defects and ask a question:

    stet build && cp tmp/main tmp/facets && PATH="$PWD/tmp:$PATH"

    facets tmp/site init
    facets tmp/site import examples/defects.csv
    facets tmp/site query --trade Tiling --trade Glazing --status Open

```
2 defects, page 1 of 1
ID  TRADE   STATUS  CONTRACTOR  LOCATIONS                        DESCRIPTION
D1  Tiling  Open    Lim Tiling  Blk 1/L2/Kitchen; Blk 1/L2/Yard  Hollow floor tiles
D4  Tiling  Open    -           Blk 2/L1/Lobby                   Uneven grout, stained

trade
  [x] Glazing (0)
  [ ] Plumbing (1)
  [x] Tiling (2)

status
  [ ] Closed (1)
  [x] Open (2)

contractor
  [ ] (no contractor) (1)
  [ ] Lim Tiling (1)

location
  [ ] Blk 1 (1)
    [ ] L2 (1)
      [ ] Kitchen (1)
      [ ] Yard (1)
  [ ] Blk 2 (1)
    [ ] L1 (1)
      [ ] Lobby (1)
```

D1 is in two rooms, and counts once for L2. Glazing stays in the list because it's selected.

## Daily use

Put `--help` after any command to list its options. The exit code is 1 for a refused request, 2 for a wrong command line or a file that can't be used, and 3 for a damaged store.

### Finding defects

    facets tmp/site query --contractor '' --depth 1
    facets tmp/site query --location 'Blk 1/L2' --inside 'Blk 1/L2'
    facets tmp/site query --page 2 --page-size 1 --json
    facets tmp/site show D1

A blank contractor chooses "(no contractor)", whose value in JSON is `""`.

Two options shorten the list of locations, and filter nothing. `--depth` lists only that many levels from the top. `--inside` lists only one place, the places that hold it and the places inside it.

### Changing defects

    facets tmp/site add D6 --trade Doors --status Open --location 'Blk 2/L3/Hall' --description Sticks
    facets tmp/site amend D6 --status Closed --contractor 'Tan Joinery'
    facets tmp/site update --trade Tiling --contractor '' --set-contractor 'Lim Tiling' --expect 1
    facets tmp/site remove D5 D6

`amend` changes just the fields that you give. `update` takes a query's four filters, and gives every match a `--set-trade`, `--set-status` or `--set-contractor`. With no filter, every defect matches. Give `--expect` the total that you saw, and the update is refused if a different number match by then.

### Exchanging sheets

    facets tmp/site export --contractor 'Lim Tiling' --status Open > tmp/lim.csv
    facets tmp/site import tmp/lim.csv

`export` takes the same filters, and prints every match as CSV. `import` adds defects, and replaces those whose ids are there already. It needs the six columns of examples/defects.csv. Only `;` separates locations, and a comma is part of a name.

### Answering another program

    echo '{"status":["Open"],"page_size":5}' | facets tmp/site session

A session keeps the store in memory, and answers each line with a line of JSON, as of the latest edit by anyone. A query's fields are named like its options.

## What to watch for

- **Importing a contractor's returned sheet undoes newer edits to its defects.** Each row replaces the whole defect, even the fields that the contractor didn't touch.
- **`--expect` guards the number of matches, and not which defects they are.** If one defect stops matching and another starts, the update goes ahead.
- **Names that only look alike are different choices.** `Lim Tiling` with a pasted no-break space is listed apart from `Lim Tiling` with a plain one.
- **A sheet with two stray quotes, or one that's cut short in its last cell, can still be valid CSV.** The quotes swallow the rows between them, and the cut cell is imported as it is. So check the numbers that `import` prints, and the last defect.
- **An export doesn't alter its cells,** so a spreadsheet may take one that starts with `=` for a formula.
- **Replacing a store's file during an edit can lose or damage the copy that you put there.** Hold `flock` on the folder while you do it, as `copy_store` does below. Renaming, replacing or relinking the whole folder is safe at any time.

## Backing up and restoring

A store is the one file `defects.db`. The command `check` compares its stored lists with its defects, and `compact` rebuilds those lists.

This shell function copies the file from one folder to another, taking turns with the other commands. It checks the copy before that replaces anything:

    copy_store() (
      mkdir -p "$2" && draft=$(mktemp -d "$2/draft.XXXXXX") || exit
      trap 'rm -rf "$draft" || true' EXIT
      flock --shared "$1/" cp "$1/defects.db" "$draft/" || exit
      sync "$draft/defects.db" && facets "$draft" check || exit
      flock "$2/" mv -f "$draft/defects.db" "$2/" || exit
      sync "$2" "$2/.." || echo "copied, but a power cut could undo it" >&2
    )

To back up, run this:

    copy_store tmp/site tmp/backup

To restore, even over a damaged or missing store, or under an open session, run this:

    copy_store tmp/backup tmp/site

If the copy isn't whole and sound, either one fails with a nonzero exit code and leaves both files as they were. One that's killed leaves the old file or the new, and maybe a `draft.*` folder, which you can remove.

A file that has lost any part of a confirmed edit is reported as damaged. But **a whole earlier copy can't be told from the latest,** so note when each backup was taken.

## Stores from earlier versions

They open as they are, with these limits:

- A store whose file begins with `facets1` can lose its last edits without being reported as damaged. It then passes `check`, and can replace a good backup. **Run `compact` on each one,** or make any edit, to protect it. After that, earlier versions report it as damaged.
- A store from before "(no contractor)" was a choice has that choice at once. The next time that the store is rewritten, as by `compact`, it gains a list that an earlier version's `check` takes for a wrong one.
- An older store may have a location with a Chinese semicolon, `；`, or more than 32 levels, which are now refused. `amend` keeps it unless you give `--location`, and `export` prints it, but `import` then refuses that whole sheet. So amend the location first.

## What's proved, and what's only tested

Each choice has a stored list of its defects. The proofs about queries, exports and updates assume that those lists agree with the defects. A load trusts saved lists whose checksums are good, and only `check` compares them.

These are proved for every input:

- **Counts.** Each count is the number of defects that its choice would show alone in its category, with the other filters kept. So a defect counts once for a floor. With no filter on contractors, their counts add up to the total.
- **Choices.** A selected choice is always listed, with the places that hold it. Any other is listed exactly when it would show a defect and is within `--depth` and `--inside`. `--inside` changes no count, total or page.
- **Matches.** A query's pages, an export and an update have just the defects that pass the filters, once each and in the store's order. An update goes ahead exactly when its names are accepted and the number of matches is the one expected.
- **Edits.** An edit changes just the defect that it names, and keeps the lists in agreement. An amendment or an update keeps every field that it doesn't give. `compact` loses no defect and brings none back, and `check`'s comparison finds any disagreement.
- **Saving.** An edit succeeds only once it has been written and synced, and Stet's durable rename is taken on trust. Every write is to the folder's `defects.db`, to the file in that folder that it links to, or to a new file that then takes that one's name. `query`, `export`, `show`, `check` and `session` never write.
- **Lost edits.** The rule that a load applies to the file's header refuses a store that stops short of a confirmed edit, and accepts one whose last edit was interrupted.

The proofs start after a request has been read, and stop before anything is printed. Nothing proves that the program never panics. These are only tested:

- The program reads a command line, JSON or CSV rightly, trims and checks its names, and passes each value and each edit on to the right place.
- It prints answers and sheets rightly, with the defects and choices in the right order.
- The bytes in the file read back as what was saved, in older stores too.
- A confirmed edit survives a kill, a power cut or a failing disk, and an interrupted one is whole or absent. The tests simulate each fault at each file operation, and kill real processes.
- Commands take turns, and an edit changes only the store that it read, even if the folder or the file is switched (NOTES.md, rule 10).
- Damage is reported by a command or an open session (NOTES.md, rule 6). The tests change each byte of a small store, and cut off each length of its end.
- The commands for backing up and restoring work as they're printed above, with damaged files, with no room and with each step failing in turn.

Whole answers, updates and exports are also compared with slow models, on generated edits and on 37,000 defects.

## For a programmer

SPEC.md has the brief, and NOTES.md has the rules. A change has to pass `stet prove --thorough` and `stet test --thorough --scripts`.

A query has two plans, and `--plan` forces one. The plan `lists` (src/by_lists.stet) intersects the selected choices' lists, and counts among the defects that are left. The plan `pass` (src/one_pass.stet) reads every defect once, and also credits one that fails just one filter. The engine uses the lists unless the selected ones together are longer than the store.

The file has a header, a snapshot of the defects and their lists, and a checksummed log of up to 1,000 edits. An edit is confirmed once the log's new length has been written over the older of two marks in the header. This relies on a power cut harming no bytes but those that were being written. src/store.stet has the format, and src/store_file.stet locks, reads and writes the file.

Each command loads all of it. That takes about 20 ms for 12,000 defects, or 1.5 s and 1 GB of memory for 1.25 million. In a session, a query on the 12,000 takes under 3 ms.

Each module's tests are beside it. Those in src/commands/ run whole commands on a simulated machine, and the scripts in test/ run the built program.
