# famtop

When a machine slows down, the culprit may be a parent that launches hundreds of brief helpers. famtop
is a full-screen process monitor that finds it, by charging processor use to whole families, including
children that have already exited. It follows a file of snapshots and exit records, which something else
writes, and it can look back at any snapshot in that file.

## An example
In this file, make uses 2 ticks between two snapshots that are 100 apart. Meanwhile its child cc starts,
uses 40 and exits, so neither snapshot lists it. Run these commands in the project's folder:

```sh
stet build
cat > tmp/example.jsonl <<'EOF'
{"type":"snapshot","at":100,"processes":[{"pid":10,"started":5,"ppid":1,"ticks":7,"name":"make"}]}
{"type":"exit","at":160,"pid":11,"started":110,"ppid":10,"ticks":40,"name":"cc"}
{"type":"snapshot","at":200,"processes":[{"pid":10,"started":5,"ppid":1,"ticks":9,"name":"make"}]}
EOF
tmp/main tmp/example.jsonl
```

In a window of 80 columns and 7 lines, they give this screen. Press q to quit.

```
All 1 running                                             42.0     49          ▄
PROCESS                               PID   OWN%  DESC% TOTAL%  TICKS    HISTORY
─ make +1 exited: cc                   10    2.0   40.0   42.0     49          ▄


make (10): started at 5; 40.0% went to 1 that just exited
q quit  ↑↓ move  Space fold  s r sort  p pin  i idle  []{} b n travel   by total
```

OWN%, DESC% and TOTAL% are what a process, its descendants and both used between the last two
snapshots, where 100 is one processor. They show as `-` until there's a second snapshot. TICKS is all
that the branch has ever used. HISTORY is its last 10 totals, or 20 on a wide screen. `+1 exited: cc`
counts the descendants that have just ended, and gives the name that used the most.

The screen keeps up as lines are added. To watch a larger, made-up machine for two minutes, run:

```sh
python3 demo/busy_machine.py > tmp/demo.jsonl &
sleep 1; tmp/main tmp/demo.jsonl
```

## The file
Each line is a snapshot of every running process, or one process's exit, with the fields in the example.
A line counts once its newline is written.

`ticks` is all the processor time that a process has used itself, **without its children's**. On
Linux that's utime + stime. `at` and `started` are times on one clock, in the same ticks. A process is
known by its `pid` and `started` together. Numbers are whole and not negative, and other fields are
ignored.

### A process that was left out
The file can't say when a process used its ticks while snapshots were leaving it out. So when a snapshot
lists a process that the one before left out, its gain is taken over the span since the last snapshot
that listed it, or since it started if none did. If that span is longer than the interval, the interval
gets the gain times its own length, divided by the span and rounded up to a whole tick. Otherwise it gets
all of it. TICKS gets the whole gain. The rest is in no share, and earlier intervals don't change. The
first reading of a process that's older than the first snapshot is in no share at all.

An exit record is charged in full to the interval that the file's next snapshot ends. So an exit that's
written early, late or after skipped snapshots can make one interval too high.

### The file's limits
- **A number mustn't change hands within a tick.** If it does, no record can say whose a child from that
  tick is. It goes to the earlier holder once a record shows that one in that tick, and otherwise to
  the newcomer, so its ticks may be charged to the wrong family. Two holders that start in one tick are
  taken for one process, with the higher of their readings. A finer clock avoids both.
- **A file is only ever added to or replaced.** An edit in place goes unnoticed if the first and last
  1,024 bytes that were read stay as they were. The old numbers then stay, with no warning.
- **A file has one clock, so a recorder must start a new file after a reboot.** If it carries on, its
  snapshots are skipped with a warning until the new clock passes the old. From then on, a process with
  the number and starting time of one from the earlier boot is taken for that one, and gets its history.
  One snapshot that's dated far in the future likewise has all that follow it skipped.

## The keys
| Key | What it does |
|-|-|
| ↑ ↓ or k j, Page Up, Page Down, Home, End | Move the selection |
| Space or Enter | Fold or open a branch |
| ← → or h l | Fold or go to the parent; open or go to the first child |
| s | Sort siblings by the next of total, own, ticks, pid and name |
| r | Reverse the order |
| p | Pin the selected process to its line of the screen, or let it go |
| i | Hide the idle rows, or bring them back |
| [ ] | Go back or forward one snapshot |
| { } | Go back or forward 60 |
| b | Go to the busiest snapshot, and then to the busiest of each other slowdown |
| n | Return to the live view |
| q | Quit |

### Hiding idle rows
After i, a row is hidden if nothing in its branch used a tick or exited in the interval on the screen,
live or held. One tick is enough to keep it, even if that shows as 0.0, and so is an exit with no ticks.
Nothing is idle in the first snapshot. The selected and pinned processes keep their rows even when
they're idle, and so do their ancestors. The rows that are left keep their order, figures, notes and
marks, so a branch's figures still include its hidden rows.

The top line then says `All 6 running, 4 hidden`, which is how many rows a second i would bring back.

### Looking back
The keys that go to a snapshot hold the view there, and the last line says `Snapshot 3 of 5, at 300`.
You see what a file ending with that snapshot would show. New lines are still read, and warnings cover
the whole file. The selection, pin, order and folds stay with their processes. If the selected or pinned
one had no record yet, it's on a last row that says `(not yet seen)`.

You can hold one of these keys down. Every press counts, and the screen shows as many of the stops as it
has time for. Until there has been a row to select, as when all are idle and hidden from the start, each
stop takes its full time.

The busiest snapshot has the highest share on the top line. Each further b goes to the busiest that's
more than 60 snapshots from all that it has visited, and begins again if there's none. Of the other
keys, only [, ], {, } and n make it begin again.

## Time and memory
Every process is remembered, so that no record is too late to be counted right. That takes about 300 MB
for each million. The whole past stays in memory too. These costs were measured on six hours of 300 busy
processes, with a snapshot each second. The times are rough, and varied by up to half between runs.

| The exits | File | Loading | Memory, and at most while travelling | A key that travels |
|-|-|-|-|-|
| 100,000, spread evenly | 470 MB | 4 s | 340 MB, 375 MB | 0.1 to 0.2 s |
| 100,000, all in the first 100 seconds | 470 MB | 4 s | 360 MB, 405 MB | 0.1 to 0.2 s |
| The same, with 200-byte names | 490 MB | 4 s | 405 MB, 470 MB | up to 0.5 s |
| 86,000, each the parent of the next | 455 MB | 6 s | 370 MB, 435 MB | 0.3 to 0.6 s |
| Four million, none of them parents | 825 MB | 16 s | 1.8 GB, 2.8 GB | up to 10 s |
| Four million, half of them parents | 830 MB | 17 s | 1.6 GB, 2.8 GB | up to 12 s |

With four million exits, a key takes about 1.4 s only if none of them are parents, and it goes to a
snapshot by which about a million had exited. Later snapshots take longer.

A chain of 20,000 running processes loads in under a second, and hiding idle rows takes about 0.1 s for
100,000 busy processes. Processes that name each other as parents in a circle are tried again at every
snapshot, so a file of 100,000 circles over 1,000 snapshots takes about 50 s to load.

## What's proved
These hold for any file and any keys, until the file is replaced and everything starts again. Unless one
says otherwise, it's about a run that doesn't panic.

**Ticks**
- Every exit is kept until the next snapshot, which counts it along with its own readings.
- A process's own total is the highest of its own readings, so a late or repeated record adds nothing
  twice. It has no ticks until it has a record, and gets none from another with the same number.
- The interval that a snapshot ends is as long as the time since the one before, and has exactly what
  each process's total grew by. If the snapshot before left a process out, it has all that an exit
  added, and just the part given above of what this snapshot added. That's at least a tick of any gain,
  and never more than the gain. The first reading of a process that's older than the file is in no
  interval, and nor is anything up to the first snapshot.
- After that, an interval's length and each process's own ticks in it never change, until it's
  dropped as the oldest of a full history.
- A process's descendants are charged exactly the sum of its children's branches, and the roots'
  branches add up to exactly what all the processes used. That holds for TICKS and for each interval.

**Parents**
- A process's parent has the number that was its first `ppid`, and didn't start after it. So a
  process that takes a used number never gets a child that started in an earlier tick. Nor does it
  get one from the same tick, if the latest record of the holder before it is from that tick.
- After each snapshot, the parent is a process that the records show with that number when the child
  started. If they show two at once, the proof allows either. If they show none, it's the last one
  known to have taken the number by then, unless that one is known to have ended.
- A process is a root only if nobody is known to have taken that number by then, if the last to take
  it had already ended, or if the process would be its own ancestor.
- No process is its own ancestor. Counting a record always ends, and so does the search for the row
  that an exit is noted on.

**Lines**
- The bytes that are read are cut into whole lines with none lost, and an unfinished line is held back.
- Each line of a batch is read once, in order. One that the parser refuses, or a snapshot that isn't
  later than the one before, changes nothing but the count of lines and the warning. Any other record
  is counted as above.

**Looking back**
- A held view has the same processes, running or ended alike, the same intervals, and the same own ticks
  for each process, in all and in each interval, as there were when its snapshot had just been read.
  That holds whatever came later, and whichever keys led there.
- Its branches add up exactly, and its parents follow the rules above. Where those allow two parents,
  that it has the one which the live view had is only tested.
- New lines and the keys that don't travel, such as i, change neither which snapshot is held nor any of
  its numbers.
- A step goes as far as it's asked to, from where the keys before it led or from the newest snapshot, and
  stops at either end. When the view catches up with the keys, it's on the snapshot that they led to.
- b goes to the busiest snapshot that's more than 60 from all that it has visited, or begins again if
  there's none. Shares are compared exactly, and a tie goes to the earliest. After a step or n, it
  begins again too.

**The screen**
- No key changes a number or a parent of the live view, so looking back loses nothing and counts nothing
  twice, and hiding changes no number.
- Once there's a selection, only a key that moves it changes which process is selected, and travelling
  doesn't. Only p changes the pin, and only a key that folds or opens changes which processes are
  folded. A row is folded only if that very process was. Hiding is off at first, and only i changes that.
- The selected and pinned processes always have rows. The pinned one is on its line, if the table still
  has that line, and the selected one is on the screen, if the table has at least two lines. Choosing
  which rows go on the screen never panics.

**Folding and hiding**

These are proved of the rows each time they're laid out. That they're laid out again after each snapshot
and key, and that hiding looks at the same interval as the figures on the screen, are only tested.
- Every running process has a row, unless it's below a fold, or it's idle and hiding is on.
- The selected and pinned processes and their ancestors keep their rows. Apart from those, a fold hides
  all that's below it, and hiding takes away exactly the idle rows.
- So hiding never takes the row of a branch in which a process used a tick in the interval.

## What's only tested
The proofs start at the bytes that were read and stop at the rows and their numbers. These are tested:
- The file is read as it grows, its lines are handed on, and everything starts again when it's replaced.
- The parser accepts the right lines and reads the right values from them. No line makes it panic, and a
  skipped line gets a warning.
- Each process has just one row, below its parent's. Siblings are in order, and exits are noted rightly.
- The right processes count as having just exited, and the count of hidden rows is right. The rows that
  are left keep their order, marks and notes, and are joined up rightly.
- The screen is drawn from the held snapshot, with its names and its notes on exits, and a
  `(not yet seen)` row is in its place.
- The view catches up with the keys, and keys that arrive together leave the same screen as slow ones.
- Names, percentages and bars are drawn rightly. Each key does what the table says, a move or a page lands
  where it should, and a new pin gets the line that its row was on.
- Deep families, reused numbers, lost records and skipped lines don't make a file slow to load, and
  travelling through six hours is quick, and takes less memory than the file's size.

That the parent which the records point to is the real one is tested too, against a simulated machine.
It reuses numbers, has several events in one tick, and gives orphans a new `ppid`. It delays, repeats
and loses exit records, writes them ahead of earlier snapshots, and leaves live processes out. After
each snapshot, every parent, total and interval is compared with a plain account of its file. Where the
file can't tell who a parent was, the rules above and NOTES.md say what's chosen. On the same files,
with any keys, the screen is compared with that of a monitor which has read no further than the held
snapshot, and the rows that hiding leaves are compared with a plain filter of all the rows.

Other indexes, and overflow, are checked at run time.
