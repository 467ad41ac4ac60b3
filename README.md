# facets

Keeps building defects in a folder, and narrows them by trade, status, contractor and nested location. A query returns a page of defects and, beside every choice, the number that it would show under the other filters.

    stet build && cp tmp/main tmp/facets && PATH="$PWD/tmp:$PATH"

    facets tmp/site init
    facets tmp/site import examples/defects.csv
    facets tmp/site query --trade Tiling --trade Glazing --status Open

```
2 defects, page 1 of 1
ID  TRADE   STATUS  CONTRACTOR  LOCATIONS                        DESCRIPTION
D1  Tiling  Open    Lim Tiling  Blk 1/L2/Kitchen; Blk 1/L2/Yard  Hollow floor tiles
D4  Tiling  Open    -           Blk 2/L1/Lobby                   Uneven grout, stained

trade
  [x] Glazing (0)
  [ ] Plumbing (1)
  [x] Tiling (2)

status
  [ ] Closed (1)
  [x] Open (2)

contractor
  [ ] (no contractor) (1)
  [ ] Lim Tiling (1)

location
  [ ] Blk 1 (1)
    [ ] L2 (1)
      [ ] Kitchen (1)
      [ ] Yard (1)
  [ ] Blk 2 (1)
    [ ] L1 (1)
      [ ] Lobby (1)
```

D1 is in two rooms, and counts once for L2. Glazing stays in the list because it's selected. To choose "(no contractor)", give a blank one, as in `--contractor ''`. In JSON its value is `""`.

## Commands

    facets tmp/site query --location 'Blk 1/L2' --page 2 --page-size 1 --depth 2 --json
    facets tmp/site query --location 'Blk 1/L2' --status Open --inside 'Blk 1/L2'
    facets tmp/site add D6 --trade Doors --status Open --location 'Blk 2/L3/Hall' --description Sticks
    facets tmp/site amend D6 --status Closed --contractor 'Tan Joinery'
    facets tmp/site update --trade Tiling --contractor '' --set-contractor 'Lim Tiling' --expect 1
    facets tmp/site export --contractor 'Lim Tiling' --status Open > tmp/lim.csv
    facets tmp/site show D6
    facets tmp/site remove D5 D6
    facets tmp/site check
    facets tmp/site compact
    echo '{"status":["Open"],"page_size":5}' | facets tmp/site session

- `query --inside PLACE` shortens the list of locations to that place, the places that hold it and the places inside it. It isn't a filter, so add `--location` to narrow the defects too. `--depth` still counts from the top. A selected location stays listed even outside the branch, with the places that hold it.
- `import` adds defects, and replaces those whose ids are there already. It needs the six columns of examples/defects.csv. Only `;` separates locations, and a comma is part of a name. The whole file is refused if a later row has all six headings, as when two exports have been joined.
- A location can have at most 32 levels. `import`, `add` and `amend --location` also refuse one with a Chinese semicolon, `；`. Filters and `--inside` accept that, since an older store may have it, and other fields may have it too. An amendment with no `--location` keeps the stored ones, whatever they are.
- `export` takes `query`'s four filters, and prints every match as CSV that `import` reads. Cells aren't altered, so a spreadsheet may take one that starts with `=` for a formula. A defect is exported as it is, even if `import` would then refuse the whole file, so amend such a one first. That's a defect whose row looks like the six headings, or one in an older store with a location that has `；` or more than 32 levels.
- `update` takes the same filters, and gives every match a `--set-trade`, `--set-status` or `--set-contractor`, as one edit. `--expect` is the total that you saw, and it's refused if a different number match by then. With no filter, every defect matches.
- `session` is for a screen or another program. It keeps the store in memory, and answers each line with a line of JSON, as of the latest edit by any run. A query's fields are named like `query`'s options. It doesn't reread a snapshot that it has already loaded, so run `check` to find damage there.
- `check` compares the stored lists with the defects, and `compact` rebuilds them.
- `--help` after a command lists its options.

The exit code is 1 for a refused request, 2 for a wrong command line or a file that can't be used, and 3 for a damaged store.

## Backing up and restoring

A store is the one file `defects.db`, so a backup is a copy of it. This shell function copies it from one folder to another, taking turns with the other commands. It checks the copy before that replaces anything:

    copy_store() (
      mkdir -p "$2" && draft=$(mktemp -d "$2/draft.XXXXXX") || exit
      trap 'rm -rf "$draft" || true' EXIT
      flock --shared "$1/" cp "$1/defects.db" "$draft/" || exit
      sync "$draft/defects.db" && facets "$draft" check || exit
      flock "$2/" mv -f "$draft/defects.db" "$2/" || exit
      sync "$2" "$2/.." || echo "copied, but a power cut could undo it" >&2
    )

To back up:

    copy_store tmp/site tmp/backup

To restore, even over a damaged or missing store, or under an open session:

    copy_store tmp/backup tmp/site

If the copy isn't whole and sound, either one fails with a nonzero exit code and leaves both files as they were, with or without `set -e`. One that's killed leaves the old file or the new, and maybe a `draft.*` folder, which you can remove.

A file that has lost any part of a confirmed edit is reported as damaged. But **a whole earlier copy can't be told from the latest.** It opens as a sound store, without the edits that were made since, so note when each backup was taken.

A store in the older format, whose file begins with `facets1`, opens as it is. The loss of its last edits isn't reported until its next edit or `compact` has rewritten it, and so doesn't stop a backup either. Run `compact` on each one. After that, older versions of the program report it as damaged.

A store from before "(no contractor)" was a choice has it at once, since a load adds the missing list in memory. The next snapshot saves that list, which an older version's `check` takes for a wrong one.

## Switching stores during an edit

A folder can be renamed, replaced or relinked at any time. A command that writes then changes the store that it read, or exits with 2 and changes nothing. An open session follows its path.

To replace `defects.db` itself, hold `flock` on its folder, as `copy_store` does. Without that, an edit that finds another file there exits with 2, and leaves that file's bytes alone. But it can't look and write in one step, so **the instant before each write isn't guarded:**

- A file that arrives just before a new snapshot is renamed into place is lost. The store is sound, and is the one that was read, with the edit.
- A file that's copied over the old one, as by `cp`, just before a small edit is written can gain the edit's bytes at its end, or have one mark in its header rewritten. It keeps its defects and is sound. The exception is the instant before the mark, if the copy is in the older format or the edit is also cut short: then it's reported as damaged, and has to be copied again. A small edit never touches a file that's moved there by `mv`.
- If the file is taken away just before a small edit opens it, and nothing is put there, an empty `defects.db` is left.

## How it works

Each choice has a stored, sorted list of its defects, and a place's list has everything inside it. There are two plans, and `--plan` forces one:

- **lists** intersects the selected choices' lists, and counts only among the defects that are left. Categories with no filter share one intersection.
- **pass** reads every defect once. One that passes all the filters counts in every category, and one that fails just one counts in that category.

The engine uses the lists unless the selected ones together are longer than the store.

The store is one file: a header, a snapshot of the defects and their lists, and then a checksummed log of up to 1,000 edits. Once an edit is on the disk, the log's new length is written over the older of two marks in the header, and only then is the edit confirmed. A log that falls short of its marks is damaged. This relies on a power cut harming no bytes but those that were being written.

Each command loads all of it. That takes about 20 ms for 12,000 defects, or 1.5 s and 1 GB of memory for 1.25 million. In a session, a query on the 12,000 takes under 3 ms. Updating all 1.25 million takes about as long as importing them, which is 3 to 4 s, and 1.5 GB.

## What's proved, and what's tested

The lists are *right* when each defect is on the lists for its own trade, status, contractor or "(no contractor)", and locations, and for every place that holds one of those locations. It's on no other list, and a removed defect is on none.

Two limits apply throughout:

- The proofs about queries, exports and updates assume that the lists are right. Edits are proved to keep them so, but a load trusts saved lists whose checksums are good. Only `check` compares them with the defects.
- The proofs start after a request has been read, and most after its names have been trimmed and checked. They stop before anything is printed. The steps on either side are only tested.

Proved of a query, under either plan:

- The total, the number of pages and the page itself are those of the defects that pass the filters, in the store's order and once each. A removed defect is never among them.
- Each count is the number of defects that its choice would show alone in its category, with the other filters kept. So a defect counts once for a floor, and picking a choice gives a total that equals its count.
- A selected choice is always listed, with the places that hold it. Any other choice is listed exactly when it would show a defect and, for a location, is within `--depth` and the branch of `--inside`. No choice is listed twice, and only the selected ones are marked.
- `--inside` changes no count, nor the total or the page. It adds no choice, and drops only locations that aren't selected.
- With no filter on contractors, their counts, including "(no contractor)", add up to the total.
- A query is refused only if a name in its filters or `--inside` is refused.

Proved of `export` and `update`:

- They match every defect that passes the filters, and no other, in the store's order and once each.
- An update goes on to be saved exactly when its names are accepted and the number of matches is the one expected.
- An update replaces each match that its new values would change, and no other defect. A field with no new value stays as it was.

It's only tested that these two commands pass each option on to the right place: that `--trade` filters by trade, for example, and that `--set-status` sets the status.

Proved of new and amended defects:

- No location that's typed with `；` is accepted for one.
- An amendment is refused exactly when its defect isn't found or a value that it gives is refused. It keeps every other field as it's stored. That the given values reach their fields is only tested.

Proved of the defects and lists in memory:

- An edit adds, replaces or removes just the defect that it names. Rebuilding the lists loses no defect, and brings none back.
- A load replays every edit in the records that it finds in the log, and no others. In the older format, an empty record ends the log.
- The lists start right, and every edit keeps them so, including one that's replayed. Rebuilding makes them right, whatever they were. No list has a defect twice.
- The comparison that `check` makes finds a fault exactly when the lists aren't right.
- A snapshot is made only from right lists, and loading that same snapshot gives the same defects and lists.
- The "(no contractor)" list that's added to an older snapshot has exactly the defects with no contractor. Nothing else in the snapshot changes.

Proved of saving:

- `add`, `amend`, `update`, `remove` and `import` succeed only once their edits are saved, in one of two ways. Either the edits are added whole to the end of the log and synced, and then a mark is written and synced. Or a new snapshot is written and synced, and then replaces the file by Stet's durable rename, which is taken on trust.
- A new snapshot is made from the defects that were just loaded, changed only by the edits that are being saved.
- An edit is saved through the folder that was opened for its load, and only after a check that the file hasn't been replaced. It's only tested that the load reads that folder's file, and that the check notices a replacement.
- If there are no edits, nothing is written. `init` saves only by Stet's call that refuses to replace a file.
- No command has another way to write a file. `query`, `export`, `show`, `check` and `session` never write to one.

It's only tested that the edits which reach this step are all the ones that the command asked for, and that the bytes in the file read back as the same defects, lists, edits and marks. So the promise that a confirmed edit is never lost rests on tests as well as proofs.

Proved of the header's two marks, which say how long the log has to be:

- Once an edit has been marked, a log that stops before it is refused, even if one mark or both are unreadable. A store in the older format has no marks, and so lacks this protection.
- The marks accept what a crash during an edit can leave: the log with or without an edit that isn't marked yet, or the log with an edit whose mark is half written.

Also only tested:

- That a confirmed edit survives, and an interrupted one is whole or absent. The tests simulate a kill, a power cut and a failing disk at each file operation, for an append, a large import or update, the edit that overfills the log, the first edit after a crash and the first to an older store. They also try runs of several faults, and kill real processes.
- That commands take turns, so no edit comes between an update's counting and its change, and that a dozen busy readers don't keep an edit out.
- That an edit changes only the store that it read. The tests switch the link, rename the folders, and move or copy another file into place, before each file operation of each command that writes. They also switch large stores under real processes.
- What damage does to a command and to an open session (NOTES.md, rule 6), by changing each byte of a small store in turn, and by cutting off or overwriting each length of its end. Also that a session follows other runs' edits, and a restored copy.
- The commands for backing up and restoring, as they're printed above: with damaged and missing files, with no room, and with each step failing in turn.
- That older stores have the same answers, and the choice of no contractor, on files that older programs wrote.
- An export's CSV, and that importing it gives the same defects, apart from those that `import` refuses (see `export`, above).
- Turning a command line, JSON or CSV into a query or edits, and trimming and checking names and descriptions. That includes refusing a second row of headings. Besides the above, two parts are proved: a location that's too deep is refused, and a blank contractor is the only one that selects "(no contractor)".
- That defects stay in the order in which they were added.
- The order of choices, the choice of plan and the printed output.

Whole answers are also compared with a model that runs a search for each choice, on generated edits and on 37,000 defects. Updates and exports are compared with models in the same two ways.

Checked on every load: the file's checksums, that the log reaches its marks, that no id is there twice, nor a name in its category, and that each list is in order and names only defects that exist. Nothing proves that the program never panics.
