# Notes

## Open questions
- **Whose child is it, if its parent's number changes hands in the tick when it starts?** No record
  can say, so rule 1 or rule 3 has to give way. Here it's the earlier holder's, which keeps rule 1,
  once a record shows that one in that tick. Without such a record, it's the newcomer's. And two
  holders of a number that start in one tick are taken for one process. A finer clock avoids both.
- **What writes the file?** SPEC.md gives no format, so README.md defines one: JSON Lines, with all
  times in ticks. Nothing here records a real machine.
- **Whose family is an orphan in?** The system hands it to another parent. Here it stays in the
  family where it was first seen, so that a parent can't shed its helpers' time by exiting.
  But one that's handed over before its first record in the file is known only by its new `ppid`,
  even if an earlier snapshot that's written after its exit has the old one. And a job that keeps
  starting its own successor gains a row for each generation, since they're all its ancestors.
- **What does a pin hold?** Here it holds one process on its line of the screen, and the selection
  is still free to move.
- **Can one file span a reboot?** Here it can't. A snapshot that isn't later than the one before is
  skipped with a warning, so a recorder has to start a new file. One with a wrong time far in the
  future has the same effect on all that follow it. If a recorder does carry on after a reboot, its
  snapshots are taken again once the new clock passes the old. A process with the number and starting
  time of one from the earlier boot then gets that one's history, against rule 1. The alternative is
  a boot id in each record.
- **Does an edit in the middle of the file have to be noticed?** Here it isn't, if the file is changed in
  place and the first and last 1,024 bytes that were read stay as they were. The old numbers stay, with
  no warning. To be sure, the monitor would have to read the whole file again whenever it changes.
- **May an exited process ever be forgotten?** Here it never is, so memory grows with the file.
  Forgetting would need a limit on how late a record can be, which SPEC.md doesn't give.

## Rules that must always hold
1. A process that gets a used number starts with nothing of the earlier process's: no time,
   history, children, fold, pin or selection.
2. Each tick is counted once in a branch's total. An exit doesn't lose it, and a record that comes
   late or twice doesn't count it again.
3. A helper that starts and exits between two snapshots is charged to its family.
4. Sorting never moves my selection to another process, and nor does a new snapshot.
5. A process that I pin stays on its line of the screen.
6. A line that's half written, or isn't a valid record, never changes a number, and never stops the monitor.

## Other rules
- An exit is counted when the next snapshot in the file comes, and its ticks are in that snapshot's
  interval, even if the snapshot was taken before the exit. The first snapshot has no interval.
- The first reading of a process that's older than the first snapshot is in TICKS, but in no share.
- A process that a snapshot leaves out is shown as exited, but may come back, and what it used
  meanwhile is in the interval when it does. An exit record is final.
- A process's parent is whoever held its first `ppid` in the file when it started. Until a record
  shows who that was, it's the last one known to have taken the number, or nobody if that one is
  known to have ended. When a late record shows the real parent, the branch's ticks and history move
  there.
- A process that would be its own ancestor, by the `ppid`s in the file, is a root. Which one of a circle
  that is depends on the order in which they're placed.
- A process that a snapshot leaves out is noted as exited then, and once more if its exit record comes later.
- Exits that have no ancestor among the rows are noted on the top line.
- An exited process has a row while it's selected or pinned, or is the ancestor of one that's running,
  selected or pinned.
- A folded branch still shows the way down to a selected or pinned process, and nothing else, even
  that process's children. The rows on the way keep their own marks of being open or folded.
- There's one pin, and p on another process moves it there. If the selection is too far away for
  both to fit, the other rows slide past the pin. On a screen that's too short, it takes the last line.
- Shares and ticks sort busiest first, names ignore ASCII case, and ties go by number. s undoes r.
- A history's full bar is one processor, or that row's highest share if that's more.
- A narrow screen leaves out TICKS, then PID, then HISTORY, and then OWN% and DESC%.
- A process that has more ancestors than a tenth of the screen's width shows how many, as `depth 9`,
  in place of the lines that join it to them.
- A line counts once its newline is written. Blank lines are ignored, and bad ones are counted, with
  the latest one's number and reason on the screen.
- A file that's replaced, cut short or rewritten starts everything again, even the selection and order.
  The open questions have the one exception.
- If the file can't be read at the start, or is a pipe, the exit code is 1. Later, the monitor warns
  and keeps trying.
