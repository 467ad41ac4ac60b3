# Notes

## Open questions
None.

## Rules that must always hold
1. The count beside a choice is the number of defects that I get if I choose it alone in its category and keep my other filters. So a defect counts once for a place, however many of its rooms it's tagged in. And when I don't filter by contractor, the contractors' counts, including "(no contractor)", add up to the total.
2. A choice that I've selected stays visible, even at zero, below `--depth` or outside the branch of `--inside`.
3. The pages hold every defect that passes my filters, once, and no others.
4. The counts, the total and the page are the same whichever way the engine works them out, and with any `--depth` or `--inside`. Those two only shorten the list of locations.
5. An edit that was confirmed is never lost. One that was cut short by a kill or a power cut is there whole or not at all. Either way the lists agree with the defects, and the store neither looks damaged nor needs repair by hand.
6. I'm never answered from a damaged store: one whose bytes have changed, or that has lost any part of a confirmed edit. A whole earlier copy that's put back isn't damaged, even under an open session.
   - A command that reads one reports it with exit code 3, and doesn't answer or write over it. That includes starting a session. Damage that loses nothing may be answered rightly instead.
   - A session that's already open looks at the file's length, its header and its log again before each answer. If those are damaged, it ends with the same report and no answer. It checks a new snapshot in full, but doesn't reread the one that it has. So if only that has been overwritten, it goes on answering rightly from the copy that it checked.
7. A store that an earlier version wrote opens with all its defects, even one that a crash left, and reading never changes a store. One in the `facets1` format can't show that its last edits are lost, so rule 6 covers that loss only from its next confirmed edit or `compact`.
8. An update changes only the defects that the same query would show at that moment, all together, and only if there are as many as I expected.
9. An export, imported into an empty store, gives just the matching defects, in order, with every field the same. The exceptions are a defect whose row has all six headings, and one in an older store with a location that has `；` or more than 32 levels. Those are exported as they are, and importing that file is refused whole, with the line.
10. An edit never changes a store that it didn't read.
    - If the folder is renamed, replaced or relinked while a command that writes is running or waiting, it changes the store that it read, or exits with 2 and changes nothing.
    - If `defects.db` is replaced without `flock`, the file that was put there keeps its bytes, except in the instant before a write. The other rules, below, say what can happen then.
11. A backup or restore that fails leaves my last good copy as it was. README.md's commands replace a file only with a whole copy that has passed `check`.

## Other rules
- Choices in one category widen: a defect needs any one of them. It has to pass every category that has a choice.
- Names are case-sensitive. They're compared exactly, apart from spaces at their ends, so "Plumbing" and "plumbing" are two trades.
- A defect has one trade, one status, at most one contractor, and one location or more.
- Defects are listed in the order that they were added. Amending or replacing one keeps its place.
- A page past the last is empty, and still has the counts.
- Choices are sorted by name, ignoring the case of A to Z, with numbers by value, so L2 comes before L10.
- The place for `--inside` is trimmed and checked as a `--location` is, with the same messages. It's hidden at zero or below `--depth`, like any other, and the places that hold it can be listed even if no defect has it.
- A value that no defect has can be selected. It shows nothing.
- "(no contractor)" comes first among the contractors, and spaces alone select it too. A contractor who's really called "(no contractor)" or "-" is a different choice.
- Only a location nests at its slashes. It can't have a blank part, a semicolon or more than 32 levels. A new one can't have a Chinese semicolon (U+FF1B) either, but a filter, `--inside` and the other fields can.
- An id or a name can't have a control character, or be blank unless it's a contractor. A description can, and a table shows it on one line.
- `add` and `amend` refuse a description that isn't UTF-8. One that's already stored still loads.
- `amend --location` replaces all of a defect's locations. A field that an amendment doesn't give isn't checked.
- An option that takes one value is refused if it's repeated.
- An import is refused whole if a row is wrong or an id is on two rows. It ignores blank rows, extra columns and the case of headings.
- An import is refused whole if a later row has all six headings among its cells, in any order, ignoring case, spaces at their ends and a leading byte-order mark. That's the reason given even if the row has more or fewer cells than the first. `add` and `amend` don't refuse such a defect.
- An export always starts with its headings. It joins locations by `;` with no space, and ends each row with a line feed. It quotes a cell only for a comma, a double quote, a carriage return or a line feed.
- Every command accepts `--json`, and all but `query` and `show` ignore it.
- An update judges its matches before anything changes, and changes only the fields that it sets. A match that has those values already counts toward `--expect`, but not as changed.
- An update's new names are checked as `amend` checks them, even if nothing matches.
- Only `init` makes a store, so a mistyped folder is an error.
- Commands on one store take turns, in no set order. An edit holds the others up until it's done. A query holds an edit up only while it reads the file's bytes, and a session holds nobody up between its queries.
- A writer exits with 2 if its path leads to another folder by the time that its turn comes. After that it stays with its folder, wherever that's moved. A session follows its path before each answer.
- An edit that finds its file replaced exits with 2. The file that lost its place may have the whole edit. But an edit can't look and write in one step, so the instant before each write isn't guarded:
  - A file that arrives just before a new snapshot is renamed into place is lost. The store is sound, and is the one that was read, with the edit.
  - A file that's copied over the old one, as by `cp`, just before a small edit is written can gain the edit's bytes at its end, or have one mark in its header rewritten. It keeps its defects and is sound. The exception is the instant before the mark, if the copy is in the `facets1` format or the edit is also cut short: then it's reported as damaged, and has to be copied again. A small edit never touches a file that's moved there by `mv`.
  - If the file is taken away just before a small edit opens it, and nothing is put there, an empty `defects.db` is left.
- A command that ends with a disk error, or is killed, may still have made its whole edit. An update that's run again and changes nothing writes nothing, so it doesn't confirm that edit. The next edit or `compact` does.
- A small edit doesn't rewrite the store, unless the log is full, the last edit was cut short or the file is in the `facets1` format. A refused edit changes no byte of it, and nor does an import with no rows or an update that changes nothing.
- What was removed or replaced stays in the file until the next snapshot, which `compact` makes at once.
