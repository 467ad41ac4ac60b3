# Reviews

## 2027-01-08, second review, at 263c3da

**Two bugs found, and both lose data.** The first is in the program, and the second is in README.md's commands. I found no wrong count.

### Bug 1: an edit writes over a different store if its path changes while it runs
**Input.** There are two sites, and a link to the current one. The link is switched during an edit:

    make_site() {
      facets $1 init
      { echo id,description,trade,status,contractor,locations
        seq -f "$1%.0f,,Tiling,Open,,Blk 1/L2" $2; } | facets $1 import -
    }
    make_site a 200000; make_site b 250000; ln -s a current
    facets current update --set-status Closed --expect 200000 &
    sleep 0.03; ln -sfn b current; wait

**Right answer.** The update is made to `a`, or it fails. Either way, `b` keeps its 250,000 defects. No command removed them, and a confirmed edit is never lost (NOTES.md, rules 6, 8 and 11).

**What it did,** in 5 runs of 5. It printed "200000 matched, 200000 changed" and exited with 0. **All of `b`'s defects were gone,** and it held `a`'s in their place. `facets b check` passed, with 200,000 defects. Nothing in `a` was Closed.

I also saw these:
- `compact` in place of the update loses all of `b` in the same way.
- `add N --trade T --status Open --location L` in its place exits with 0, and cuts about a fifth off `b`'s file, which is then reported as damaged. N can't be read from either store.
- Renaming folders does the same harm with no link: `mv a a.old; mv b a` during an edit of `a`.
- So does putting back an earlier copy without README.md's `flock`. Copy `a/defects.db`, remove three defects, compact, and `mv` the copy back during that `add`. It exits with 0 and leaves a damaged store, though both files were sound. Rule 8 says that such a copy isn't damage.

The switch has to come while the edit is running, so this will be rare, but it happened with 12,000 defects too. Switching the link or the file under `flock` on the folder was always safe.

### Bug 2: README.md's backup and restore can write a damaged file over a sound one
**Input, for the backup.** Import examples/defects.csv, and run README.md's three backup lines. Damage the store by `truncate -s -40 tmp/site/defects.db`, and run those lines again, as a nightly job would.

**Right answer.** The second backup fails, and the first is still there, since the program's only advice for damage is to "restore it from a backup".

**What it did.** `check` reported the damage after the good backup had been overwritten. Neither file could be opened.

**Input, for the restore.** Back up a sound store of 2,000 defects, and run README.md's two restore lines with no room for the copy. I used `set -e; trap '' XFSZ; ulimit -f 8` to stand for a full disk.

**Right answer.** The restore fails, and the store is as it was.

**What it did.** `cp` printed an error, but its partial copy still replaced the store, and the script exited with 0. The store was then damaged. The backup was unharmed.

### What I tried
I looked where the first review didn't. Apart from the above, these found nothing:
- 1,544 runs of the built program with an error or a signal injected by `strace`, at each file call of `add`, `remove`, a large `import`, `compact`, `export` and a refused `init`, and of an `add` to a torn store and to an older one. Each edit was whole or absent, an open session agreed, and no temporary file outlasted the next `compact`. The only panics were at startup, when every `fcntl` was made to fail, which a user wouldn't meet.
- Four earlier versions, built from this history, taking turns with this one on the same stores: 1,600 edits against a model, across the change of format and around the log's limit.
- A folder that's renamed, replaced or relinked under an open session, which follows it. A session of 200,000 lines beside 5,000 edits, whose memory stayed under 2 MB.
- Ids, values and folders that look like commands or options, folder names that aren't UTF-8, and closed standard streams.
- CSV in UTF-16, with 16,384 columns or with a million blank rows. Chinese and Tamil names, terminal escapes in a table, and ties in the order of choices.
- A store of 2.2 GB, a query with 200,000 selected choices, and 80,000 ids in one `remove`.

### For the owner to decide
These break no rule, but could hurt a user. I saw each one. The first review's eight are still open.

1. **Importing a contractor's returned sheet undoes newer edits.** I exported Lim Tiling's open defects, and then gave D1 to Tan and corrected its location. Importing the sheet with just its status changed put back the old contractor and locations, and said only "1 replaced".
2. **Names that look the same are different choices.** `Lim Tiling` with a no-break space is listed apart from `Lim Tiling`, and so are the two Unicode spellings of `Café`. A zero-width space makes a second `D1`, or a contractor with no visible name. Pasted text can bring any of these.
3. **Locations joined by a comma or a Chinese semicolon become one place.** `Blk 1/L2/Hall；Blk 2/L3/Hall` is imported as five levels under Blk 1, so Blk 2 doesn't count it.
4. **Two stray quotes can swallow rows.** If D1's description is typed as `"Hollow tile` and D3's as `gap of 2"`, three rows give "1 added", and D1 has D3's trade and location. That's valid CSV, so only the number shows it.

## 2027-01-08, at 359a148

**No bug found.**

### What I tried
- 6,359 random queries against a separate model, by `query` and by an open session, with both plans, pages, `--depth` and `--inside`. Between them came adds, amendments, removals, imports, updates, compactions, restored copies and exports that were imported again.
- Odd text: names that begin alike, slashes, commas, quotes, dashes and Unicode spaces; every code point in a description; CSV with a byte-order mark, CR, stray quotes and short rows; malformed session lines; the largest page numbers.
- Damage: flipping or deleting each byte of a small store, and cutting or zeroing each length of its end, under a new command and an open session. Each was reported or answered rightly.
- Eight callers at once: 2,600 adds beside a session and compactions, rival updates and rival `init`s. Also 400 updates that were sent a kill (73 died of it), and writes that hit a file size limit. Nothing was lost or half done.
- Stores reached through links, one store inside another, an export piped into its own store, and README.md's backup and restore.
- Size: 1.25 million defects with a full log (a query in under 1 s, an import in 3.3 s), 300,000 locations on one defect, 200,000 names in each category, and a 20 MB description.

### For the owner to decide
These break no rule, but could hurt a user. README.md or NOTES.md names the first six. I saw each one, though I opened no spreadsheet.

1. **An export can carry a formula to a contractor's spreadsheet.** The description `=HYPERLINK("http://example.test","x")` is exported as it is, and so is an ordinary `-5 mm out of level`. Escaping them would change the cells that rule 12 keeps the same.
2. **An older store loses its last edits silently.** With the last 40 bytes cut off test/stores/facets1.db, `check` passes and D1 goes back from Closed to Open. Nothing tells a user that a store is in the older format and needs `compact`.
3. **An earlier copy that's put back loses edits silently.** Back up, add D2 and restore: `check` passes without D2. A stale copy from a file-syncing program would look the same.
4. **`--expect` guards the number, and not which defects.** I saw just D1 Open. Then D1 was closed and D2 reopened, and `update --status Open --set-contractor Lim --expect 1` gave D2 to Lim.
5. **An open session doesn't notice a damaged snapshot.** It answers rightly, so a screen looks healthy while the file can no longer be loaded.
6. **A location of 33 levels in an older store** makes its export unfit to import, as rule 12 says. It also makes `amend D1 --status X` fail on "the location", which wasn't given, though `update` can set that status.
7. **Two exports that are joined import an extra defect.** The second row of headings becomes a defect with the id `id`, the trade `trade` and the location `locations`. Two files of one defect each gave "3 added". Should a row that repeats the headings be refused?
8. **A CSV file that's cut short in its last cell is imported.** One that ended in `Blk 1/L` filed its last defect under that place. CSV needs no final line feed, so this can't be told from a whole file.

### Small things
- A folder that's written as `site/.` is refused by every command with exit code 2 and "the path or the operation is invalid". `.`, `site/` and `site/./` all work.
- A `defects.db` that's a link out of its folder is refused with exit code 2, and so is a CSV file in the store's folder that's such a link. The message tells the user to edit package.stet.

### What's called proved
In a scratch copy, each of these slips passed `stet prove`, and failed `stet test`:
- `Filters.query` swaps trade and status, so `export` and `update` match the wrong defects.
- `Update.names` swaps them, so `--set-trade` sets the status.
- `store.change` commits only a command's first edit.
- `store.save` writes none of the snapshot's contents.

README.md called the first two proved, and gave the other two as tested only in a later list.
