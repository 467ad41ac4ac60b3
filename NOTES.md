# Notes

## Open questions
The spec leaves these open. Each has the answer that the program uses today.
- **Do two choices in one category widen or narrow?** They widen: a defect needs any one of them. It has to pass every category that has a choice.
- **Is a choice with no defects listed when it isn't selected?** No, unless it's a location that holds a selected one.
- **Are "Plumbing" and "plumbing" one trade?** No. Names are compared exactly, apart from spaces at their ends, so a stray spelling shows as a choice of its own.
- **Can a defect have several trades or contractors?** No. It has one trade, one status, at most one contractor, and one location or more.

## Rules that must always hold
1. The count beside a choice is the number of defects that I get if I choose it alone in its category and keep my other filters.
2. A defect counts once for a place, however many rooms in that place it's tagged in.
3. A choice that I've selected stays visible, even at zero.
4. The pages hold every defect that passes my filters, once, and no others.
5. The answer is the same whichever way the engine works it out.
6. An edit that was confirmed is never lost. One that was cut short by a kill or a power cut is there whole or not at all, and the lists agree with the defects either way.
7. A damaged store is reported, and is never answered from or written over.
