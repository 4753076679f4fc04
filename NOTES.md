# Notes

## Open questions
- **Which name does a `(not yet seen)` row have, if the process changes its name?** The held snapshot
  knows none. Here it's the one that the row last showed, so that neither a step back nor a new line
  makes it look like another process. The alternative is the first or the latest in the file.

## Rules that must always hold
1. A process that gets a used number starts with nothing of the earlier process's: no time,
   history, children, fold, pin or selection.
2. Each tick is counted once in a branch's total. An exit doesn't lose it, and a record that comes
   late or twice doesn't count it again.
3. A helper that starts and exits between two snapshots is charged to its family.
4. Sorting never moves my selection to another process, and nor does a new snapshot.
5. A process that I pin stays on its line of the screen.
6. A line that's half written, or isn't a valid record, never changes a number, and never stops the monitor.
7. A held view's numbers are exactly those that the file up to that snapshot gives, whatever came
   later and whichever keys took me there.
8. Looking back loses nothing and counts nothing twice: back in the live view, every number is as if
   I'd never left.
9. Travelling never moves my selection or pin to another process, even one with the same number.

Rules 1 and 2 hold within the limits that README.md gives for the file.

## Other rules
- An exit is counted when the next snapshot in the file comes, and its ticks are in that snapshot's
  interval, even if the snapshot was taken before the exit. The first snapshot has no interval.
- The first reading of a process that's older than the first snapshot is in TICKS, but in no share.
- A process that a snapshot leaves out is shown as exited, but may come back, and what it used
  meanwhile is in the interval when it does. An exit record is final.
- A process's parent is whoever held its first `ppid` in the file when it started. Until a record
  shows who that was, it's the last one known to have taken the number, or nobody if that one is
  known to have ended. When a late record shows the real parent, the branch's ticks and history move
  there.
- An orphan stays in the family where it was first seen. One that's handed over before its first record
  in the file is known only by its new `ppid`, even if an earlier snapshot that's written after its exit
  has the old one. A job that keeps starting its own successor gains a row for each generation.
- A process that would be its own ancestor, by the `ppid`s in the file, is a root. Which one of a circle
  that is depends on the order in which they're placed.
- A process that a snapshot leaves out is noted as exited then, and once more if its exit record comes later.
- Exits that have no ancestor among the rows are noted on the top line.
- An exited process has a row while it's selected or pinned, or is the ancestor of one that's running,
  selected or pinned.
- A folded branch still shows the way down to a selected or pinned process, and nothing else, even
  that process's children. The rows on the way keep their own marks of being open or folded.
- There's one pin, and p on another process moves it there. If the selection is too far away for
  both to fit, the other rows slide past the pin. On a screen that's too short, it takes the last line.
- Shares and ticks sort busiest first, names ignore ASCII case, and ties go by number. s undoes r.
- A history's full bar is one processor, or that row's highest share if that's more.
- A narrow screen leaves out TICKS, then PID, then HISTORY, and then OWN% and DESC%.
- A process that has more ancestors than a tenth of the screen's width shows how many, as `depth 9`,
  in place of the lines that join it to them.
- A line counts once its newline is written. Blank lines are ignored, and bad ones are counted, with
  the latest one's number and reason on the screen.
- A file that's replaced, cut short or rewritten starts everything again, even the selection and order,
  and the view is live.
- If the file can't be read at the start, or is a pipe, the exit code is 1. Later, the monitor warns
  and keeps trying.

### Looking back
- Snapshots are numbered from 1, leaving out skipped ones. From the live view, steps count from the
  newest that has been read. A step past either end stops there.
- `[`, `]`, `{`, `}` and `b` leave the view held, even on the newest snapshot. With no snapshot they do
  nothing, and nor does `b` with one.
- A held view shows what a file ending with that snapshot's line would give, so it never says that exits
  are waiting to be counted. New lines change only the number of snapshots and the warnings.
- `Snapshot 3 of 5, at 300` goes at the start of the help line, so it moves no row and hides no warning.
- The busiest snapshot ends the interval with the highest total share, compared exactly. Ties go to the
  earliest. Each further `b` goes to the busiest that's more than 60 from all that this run has visited,
  or if none is left, begins a new run. Only `[`, `]`, `{`, `}` and `n` end a run.
- There's one selection, pin, order and set of folds, and they stay with their processes. If there
  has been no row to select yet, the first row of a held view is selected.
- A selected or pinned process that the held snapshot has no record of has a `(not yet seen)` row, with
  `-` for each figure and no history. It's last in any order and outside every family, and two go by
  number and then by starting time. A pinned one keeps its line.
- With six hours of 300 processes, a snapshot each second and 100,000 exits, each of these keys answers
  within half a second, and memory stays below the file's size. Keeping the past may at most double the
  time to load.
