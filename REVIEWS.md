# Reviews

## 2027-01-08, at 359a148

**No bug found.**

### What I tried
- 6,359 random queries against a separate model, by `query` and by an open session, with both plans, pages, `--depth` and `--inside`. Between them came adds, amendments, removals, imports, updates, compactions, restored copies and exports that were imported again.
- Odd text: names that begin alike, slashes, commas, quotes, dashes and Unicode spaces; every code point in a description; CSV with a byte-order mark, CR, stray quotes and short rows; malformed session lines; the largest page numbers.
- Damage: flipping or deleting each byte of a small store, and cutting or zeroing each length of its end, under a new command and an open session. Each was reported or answered rightly.
- Eight callers at once: 2,600 adds beside a session and compactions, rival updates and rival `init`s. Also 400 updates that were sent a kill (73 died of it), and writes that hit a file size limit. Nothing was lost or half done.
- Stores reached through links, one store inside another, an export piped into its own store, and README.md's backup and restore.
- Size: 1.25 million defects with a full log (a query in under 1 s, an import in 3.3 s), 300,000 locations on one defect, 200,000 names in each category, and a 20 MB description.

### For the owner to decide
These break no rule, but could hurt a user. README.md or NOTES.md names the first six. I saw each one, though I opened no spreadsheet.

1. **An export can carry a formula to a contractor's spreadsheet.** The description `=HYPERLINK("http://example.test","x")` is exported as it is, and so is an ordinary `-5 mm out of level`. Escaping them would change the cells that rule 12 keeps the same.
2. **An older store loses its last edits silently.** With the last 40 bytes cut off test/stores/facets1.db, `check` passes and D1 goes back from Closed to Open. Nothing tells a user that a store is in the older format and needs `compact`.
3. **An earlier copy that's put back loses edits silently.** Back up, add D2 and restore: `check` passes without D2. A stale copy from a file-syncing program would look the same.
4. **`--expect` guards the number, and not which defects.** I saw just D1 Open. Then D1 was closed and D2 reopened, and `update --status Open --set-contractor Lim --expect 1` gave D2 to Lim.
5. **An open session doesn't notice a damaged snapshot.** It answers rightly, so a screen looks healthy while the file can no longer be loaded.
6. **A location of 33 levels in an older store** makes its export unfit to import, as rule 12 says. It also makes `amend D1 --status X` fail on "the location", which wasn't given, though `update` can set that status.
7. **Two exports that are joined import an extra defect.** The second row of headings becomes a defect with the id `id`, the trade `trade` and the location `locations`. Two files of one defect each gave "3 added". Should a row that repeats the headings be refused?
8. **A CSV file that's cut short in its last cell is imported.** One that ended in `Blk 1/L` filed its last defect under that place. CSV needs no final line feed, so this can't be told from a whole file.

### Small things
- A folder that's written as `site/.` is refused by every command with exit code 2 and "the path or the operation is invalid". `.`, `site/` and `site/./` all work.
- A `defects.db` that's a link out of its folder is refused with exit code 2, and so is a CSV file in the store's folder that's such a link. The message tells the user to edit package.stet.

### What's called proved
In a scratch copy, each of these slips passed `stet prove`, and failed `stet test`:
- `Filters.query` swaps trade and status, so `export` and `update` match the wrong defects.
- `Update.names` swaps them, so `--set-trade` sets the status.
- `store.change` commits only a command's first edit.
- `store.save` writes none of the snapshot's contents.

README.md called the first two proved, and gave the other two as tested only in a later list.
