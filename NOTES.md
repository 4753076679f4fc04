# Notes

## Rules that must always hold
1. A process that gets a used number starts with nothing of the earlier process's: no time,
   history, children, fold, pin or selection.
2. Each tick is counted once in a branch's TICKS, and at most once in its shares. An exit doesn't lose
   it, and a record that comes late or twice doesn't count it again.
3. A helper that starts and exits between two snapshots is charged to its family.
4. Sorting, a new snapshot and travelling never move my selection or pin to another process, even one
   with the same number.
5. A process that I pin stays on its line of the screen.
6. A line that's half written, or isn't a valid record, never changes a number, and never stops the monitor.
7. The numbers on the screen, live or held, are exactly those that the file up to that snapshot gives,
   whatever came later and whichever keys I pressed. So looking back loses nothing and counts nothing
   twice, and a branch's figures include its hidden rows.
8. Hiding never takes away the row of a branch that used a tick in the interval on the screen.
9. Keys that arrive together leave me just where they would have if I'd pressed them slowly.

Rules 1 and 2 hold within the limits that README.md gives for the file.

## Other rules
These are the ones that neither SPEC.md nor README.md gives.

### The file
- Blank lines are ignored, and bad ones are counted, with the latest one's number and reason on the screen.
- A file that's replaced, cut short or rewritten starts everything again, even the selection and order,
  with the view live and hiding off.
- If the file can't be read at the start, or is a pipe, the exit code is 1. Later, the monitor warns
  and keeps trying.

### Processes and families
- A process that a snapshot leaves out is shown as exited, but may come back. It's noted as exited then,
  and once more if its exit record comes later. An exit record is final.
- If a snapshot lists a process with more ticks than its exit record gave, the exit is charged in full,
  and only the rest goes by README.md's rule for a process that was left out.
- When a late record shows a process's real parent, the branch's ticks and history move there.
- An orphan stays in the family where it was first seen. One that's handed over before its first record
  in the file is known only by its new `ppid`, even if an earlier snapshot that's written after its exit
  has the old one.
- When `ppid`s make a circle, which of its processes is the root depends on the order in which they're
  placed.

### Rows
- An exited process has a row while it's selected or pinned, or is the ancestor of one that's running,
  selected or pinned. So a job that keeps starting its own successor gains a row for each generation.
- Exits that have no ancestor among the rows are noted on the top line.
- A folded branch shows the way down to a selected or pinned process, but not that process's children.
  The rows on the way keep their own marks of being open or folded.
- Until there has been a row to select, there's no selection. Then the first row is selected, live or held.
- There's one pin, and p on another process moves it there. If the selection is too far away for
  both to fit, the other rows slide past the pin. On a screen that's too short, it takes the last line.
- Paging either way passes no row without showing it, whichever rows go when the selection moves.
- Shares and ticks sort busiest first, names ignore ASCII case, and ties go by number. s undoes r.
- A history's full bar is one processor, or that row's highest share if that's more.
- A narrow screen leaves out TICKS, then PID, then HISTORY, and then OWN% and DESC%.
- A process that has more ancestors than a tenth of the screen's width shows how many, as `depth 9`,
  in place of the lines that join it to them.

### Looking back
- Snapshots are numbered from 1, leaving out skipped ones.
- A key that goes to a snapshot holds the view, even on the newest. With no snapshot it does nothing, and
  nor does `b` with one.
- A held view never says that exits are waiting to be counted.
- `Snapshot 3 of 5, at 300` goes at the start of the help line, so it moves no row and hides no warning.
- A `(not yet seen)` row has `-` for each figure and no history. It's last in any order and outside every
  family, and two go by number and then by starting time. It keeps the name that it last showed, even if
  the process is renamed.
- Travelling scrolls only as far as it takes to show the selection, counting from where the rows were
  before it began. So the snapshots on the way don't affect it.

### Hiding idle rows
- `i` works even before there's a snapshot, and doesn't end a run of `b`.
- An exit keeps a row in each interval in which it's noted, so a process that a snapshot leaves out counts,
  and so does a late record. A first reading that's in no share doesn't count.
- The lines that join the rows, the counts of rows off the screen and the keys that move go by the rows
  that are left.
- The top line gives the count of hidden rows even if it's 0. It leaves out what's folded away.
- The live view's help line mentions `i`, and fits in 80 columns in the starting order.

### Time and memory
- Take six hours of 300 processes, with a snapshot each second and 100,000 exits. Keeping the past may at
  most double the time to load it, and memory stays below the file's size. Each key that travels answers
  within half a second, though it may be slower if the exits form one chain.
- On such a file, while a key that travels repeats 30 times a second, the screen is drawn at least twice a
  second. It settles, or obeys `q`, within a second of the last.
- Six or twelve hours of a job that keeps starting its own successor, among 300 processes, load within
  three times the time that they take without the chain, and in less memory than the file's size.
- Skipping a snapshot costs no more than counting it.
