# Notes

## Open questions
- **May travelling scroll from where the rows were before it began?** It used to scroll on from each
  snapshot on the way. Rule 12 would then need every one of them laid out, which can't keep up with a held
  key. The two differ only after a stop on the way has had to scroll.

## Rules that must always hold
1. A process that gets a used number starts with nothing of the earlier process's: no time,
   history, children, fold, pin or selection.
2. Each tick is counted once in a branch's TICKS, and at most once in its shares. An exit doesn't lose
   it, and a record that comes late or twice doesn't count it again.
3. A helper that starts and exits between two snapshots is charged to its family.
4. Sorting never moves my selection to another process, and nor does a new snapshot.
5. A process that I pin stays on its line of the screen.
6. A line that's half written, or isn't a valid record, never changes a number, and never stops the monitor.
7. A held view's numbers are exactly those that the file up to that snapshot gives, whatever came
   later and whichever keys took me there.
8. Looking back loses nothing and counts nothing twice: back in the live view, every number is as if
   I'd never left.
9. Travelling never moves my selection or pin to another process, even one with the same number.
10. Hiding changes no number: a branch's figures still include its hidden rows.
11. Hiding never takes away the row of a branch that used a tick in the interval on the screen.
12. Keys that arrive together leave me just where they would have if I'd pressed them slowly.

Rules 1 and 2 hold within the limits that README.md gives for the file.

## Other rules
- An exit is counted when the next snapshot in the file comes, even if that was taken before the exit.
  The first snapshot has no interval.
- A process that a snapshot leaves out is shown as exited, but may come back. An exit record is final.
- If a snapshot lists a process with more ticks than its exit record gave, the exit is charged in full,
  and only the rest goes by README.md's rule for a process that was left out.
- A process's parent is whoever held its first `ppid` in the file when it started. Until a record
  shows who that was, it's the last one known to have taken the number, or nobody if that one is
  known to have ended. When a late record shows the real parent, the branch's ticks and history move
  there.
- An orphan stays in the family where it was first seen. One that's handed over before its first record
  in the file is known only by its new `ppid`, even if an earlier snapshot that's written after its exit
  has the old one.
- A job that keeps starting its own successor gains a row for each generation. Six or twelve hours of one,
  among 300 processes, load within three times the time that they take without the chain, and in less
  memory than the file's size.
- A process that would be its own ancestor, by the `ppid`s in the file, is a root. Which one of a circle
  that is depends on the order in which they're placed.
- A process that a snapshot leaves out is noted as exited then, and once more if its exit record comes later.
- Exits that have no ancestor among the rows are noted on the top line.
- An exited process has a row while it's selected or pinned, or is the ancestor of one that's running,
  selected or pinned.
- A folded branch still shows the way down to a selected or pinned process, and nothing else, even
  that process's children. The rows on the way keep their own marks of being open or folded.
- There's one pin, and p on another process moves it there. If the selection is too far away for
  both to fit, the other rows slide past the pin. On a screen that's too short, it takes the last line.
- Paging either way passes no row without showing it, whichever rows go when the selection moves.
- Shares and ticks sort busiest first, names ignore ASCII case, and ties go by number. s undoes r.
- A history's full bar is one processor, or that row's highest share if that's more.
- A narrow screen leaves out TICKS, then PID, then HISTORY, and then OWN% and DESC%.
- A process that has more ancestors than a tenth of the screen's width shows how many, as `depth 9`,
  in place of the lines that join it to them.
- A line counts once its newline is written. Blank lines are ignored, and bad ones are counted, with
  the latest one's number and reason on the screen. Skipping a snapshot costs no more than counting it.
- A file that's replaced, cut short or rewritten starts everything again, even the selection and order,
  with the view live and hiding off.
- If the file can't be read at the start, or is a pipe, the exit code is 1. Later, the monitor warns
  and keeps trying.

### Looking back
- Snapshots are numbered from 1, leaving out skipped ones. From the live view, steps count from the
  newest that has been read. A step past either end stops there.
- `[`, `]`, `{`, `}` and `b` leave the view held, even on the newest snapshot. With no snapshot they do
  nothing, and nor does `b` with one.
- A held view shows what a file ending with that snapshot's line would give, so it never says that exits
  are waiting to be counted. New lines change only the number of snapshots and the warnings.
- `Snapshot 3 of 5, at 300` goes at the start of the help line, so it moves no row and hides no warning.
- The busiest snapshot ends the interval with the highest total share, compared exactly. Ties go to the
  earliest. Each further `b` goes to the busiest that's more than 60 from all that this run has visited,
  or if none is left, begins a new run. Only `[`, `]`, `{`, `}` and `n` end a run.
- There's one selection, pin, order and set of folds, and they stay with their processes. If there
  has been no row to select yet, the first row of a held view is selected.
- A selected or pinned process that the held snapshot has no record of has a `(not yet seen)` row, with
  `-` for each figure and no history. It's last in any order and outside every family, and two go by
  number and then by starting time. A pinned one keeps its line. It keeps the name that it last showed,
  even if the process is renamed.
- Travelling scrolls only as far as it takes to show the selection, counting from where the rows were
  before the first key that travelled. So the snapshots on the way don't affect it.
- With six hours of 300 processes, a snapshot each second and 100,000 exits, each of these keys answers
  within half a second, and memory stays below the file's size. Keeping the past may at most double the
  time to load. Keys may be slower if the exits form one chain, as README.md says.
- On such a file, while any of these keys repeats 30 times a second, the screen is drawn at least twice a
  second. It settles, or obeys `q`, within a second of the last.

### Hiding idle rows
- `i` turns hiding on or off, even before there's a snapshot. It's off at the start. It doesn't leave a
  held view or end a run of `b`.
- A row is idle if nothing in its branch used a tick or exited in the interval on the screen, live or
  held. One tick is enough, and so is an exit with none. Nothing is idle in the first snapshot.
- An exit counts in each interval in which it's noted, so a process that a snapshot leaves out counts,
  and so does a late record. A first reading that's in no share doesn't count.
- An idle row stays while it's selected or pinned, or is the ancestor of one that is, and isn't counted
  as hidden.
- The rows that are left keep their order, figures, histories, exit notes and marks of being open or
  folded. The lines that join them, the counts of rows off the screen and the keys that move go by the
  rows that are left.
- While hiding is on, the top line starts `All 6 running, 4 hidden`. That's how many rows `i` would
  bring back, even if it's 0, so it leaves out what's folded away.
- If there has been no row to select yet, the first that's left is selected. If all are idle, there are
  no rows and no selection until one appears.
- The live view's help line mentions `i`, and fits in 80 columns in the starting order.
