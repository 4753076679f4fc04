# Notes

## Open questions
- **What writes the file?** SPEC.md gives no format, so README.md defines one: JSON Lines, with all
  times in ticks. Nothing here records a real machine.
- **Whose family is an orphan in?** The system hands it to another parent. Here it stays in the
  family where it was first seen, so that a parent can't shed its helpers' time by exiting.
- **What does a pin hold?** Here it holds one process on its line of the screen, and the selection
  is still free to move.

## Rules that must always hold
1. A process that gets a used number starts with nothing of the earlier process's: no time,
   history, children, fold, pin or selection.
2. Each tick is counted once in a branch's total. An exit doesn't lose it, and a record that comes
   late or twice doesn't count it again.
3. A helper that starts and exits between two snapshots is charged to its family.
4. Sorting never moves my selection to another process, and nor does a new snapshot.
5. A process that I pin stays on its line of the screen.
6. A damaged or half-written line never changes a number, and never stops the monitor.
