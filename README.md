# famtop

A full-screen process monitor that charges processor use to whole families, including children that
have already exited. It follows a file of snapshots and exit records, which something else writes.

    All 16 running                                           503.0   8027 ▁▁▂█▆██▇▇█
    PROCESS                               PID   OWN%  DESC% TOTAL%  TICKS    HISTORY
    ▾ init                                  1    0.0  503.0  503.0   8027 ▁▁▂█▆██▇▇█
    ├─▾ sshd                                5    0.0  366.0  366.0   5610    █▆▆▇▆▆█
    │ └─▾ bash                             13    0.0  366.0  366.0   5610    █▆▆▇▆▆█
    │   └── make +182 exited: cc1          14    2.0  364.0  366.0   5610    █▆▆▇▆▆█

To build it, and watch a made-up machine for two minutes:

    stet build
    python3 demo/busy_machine.py > tmp/demo.jsonl &
    sleep 1; tmp/main tmp/demo.jsonl

OWN%, DESC% and TOTAL% are what a process, its descendants and both used between the last two
snapshots, where 100 is one processor. TICKS is all that the branch has ever used. HISTORY is its
last 10 totals, or 20 on a wide screen. `+182 exited: cc1` counts the descendants that have just
ended, and gives the name that used the most.

| Key | What it does |
|-|-|
| ↑ ↓ or k j, Page Up, Page Down, Home, End | Move the selection |
| Space or Enter | Fold or open a branch |
| ← → or h l | Fold or go to the parent; open or go to the first child |
| s | Sort siblings by the next of total, own, ticks, pid and name |
| r | Reverse the order |
| p | Pin the selected process to its line of the screen, or let it go |
| i | Hide the idle rows, or bring them back |
| [ ] | Go back or forward one snapshot |
| { } | Go back or forward 60 |
| b | Go to the busiest snapshot, and then to the busiest of each other slowdown |
| n | Return to the live view |
| q | Quit |

## Hiding idle rows
After i, a row is hidden if nothing in its branch used a tick or exited in the interval on the screen,
live or held. One tick is enough to keep it, even if that shows as 0.0, and so is an exit with no ticks.
Nothing is idle in the first snapshot. The selected and pinned processes keep their rows even when
they're idle, and so do their ancestors. A branch's figures still include its hidden rows.

The top line then says `All 6 running, 4 hidden`, which is how many rows a second i would bring back.

## Looking back
The keys that go to a snapshot hold the view there, and the last line says `Snapshot 3 of 5, at 300`.
You see what a file ending with that snapshot would show. New lines are still read, and warnings cover
the whole file. The selection, pin, order and folds stay with their processes. If the selected or pinned
one had no record yet, it's on a last row that says `(not yet seen)`.

You can hold one of these keys down. Every press counts, and the screen shows as many of the stops as it
has time for. Until there has been a row to select, as when all are idle and hidden from the start, each
stop takes its full time.

The busiest snapshot has the highest share on the top line. Each further b goes to the busiest that's
more than 60 snapshots from all that it has visited, and begins again if there's none, or after one of
the other five keys.

The past is kept in memory. These costs were measured on a 467 MB file: six hours of 300 processes that
are all busy, with a snapshot each second and 100,000 exits.

| | Exits spread evenly | All in the first 100 seconds | Before there was a past |
|-|-|-|-|
| Loading | 3.4 s | 3.5 s | 3.0 s |
| Memory once it's loaded | 340 MB | 355 MB | 40 to 45 MB |
| Most memory while travelling | 375 MB | 400 MB | |
| A key that travels, usually | 0.07 s | 0.10 s | |
| The slowest of 250 | 0.17 s | 0.22 s | |

A key takes longer the more there is to know about each process: up to 0.4 s if the exits all have
200-byte names, or parents with no record, and 0.5 s if they form one chain 86,000 deep. With four
million exits it takes 1.4 s, and a held view nearly doubles the memory. Hiding idle rows adds at most
about 0.1 s for 100,000 processes that were busy or exited in one interval.

## The file
Each line is a snapshot of every running process, or one process's exit. Here, make's total is 42%:

    {"type":"snapshot","at":100,"processes":[{"pid":10,"started":5,"ppid":1,"ticks":7,"name":"make"}]}
    {"type":"exit","at":160,"pid":11,"started":110,"ppid":10,"ticks":40,"name":"cc"}
    {"type":"snapshot","at":200,"processes":[{"pid":10,"started":5,"ppid":1,"ticks":9,"name":"make"}]}

`ticks` is all the processor time that a process has used itself, **without its children's**. On
Linux that's utime + stime. `at` and `started` are times on one clock, in the same ticks. A process is
known by its `pid` and `started` together. Numbers are whole and not negative, and other fields are
ignored.

The file can't say when a process used its ticks while snapshots were leaving it out. So when a snapshot
lists a process that the one before left out, its gain is taken over the span since the last snapshot
that listed it, or since it started if none did. If that span is longer than the interval, the interval
gets the gain times its own length, divided by the span and rounded up to a whole tick. Otherwise it gets
all of it. TICKS gets the whole gain. The rest is in no share, and earlier intervals don't change. The
first reading of a process that's older than the first snapshot is in no share at all.

An exit record is charged in full to the interval that the file's next snapshot ends. So an exit that's
written early, late or after skipped snapshots can make one interval too high.

The format has three limits:
- **A number mustn't change hands within a tick.** If it does, no record can say whose a child from that
  tick is. It goes to the earlier holder once a record shows that one in that tick, and otherwise to
  the newcomer, so its ticks may be charged to the wrong family. Two holders that start in one tick are
  taken for one process, with the higher of their readings. A finer clock avoids both.
- **A file is only ever added to or replaced.** An edit in place goes unnoticed if the first and last
  1,024 bytes that were read stay as they were. The old numbers then stay, with no warning.
- **A file has one clock, so a recorder must start a new file after a reboot.** If it carries on, its
  snapshots are skipped with a warning until the new clock passes the old. From then on, a process with
  the number and starting time of one from the earlier boot is taken for that one, and gets its history.
  One snapshot that's dated far in the future likewise has all that follow it skipped.

Every process is remembered, so that no record is too late to be counted right. That takes about
300 MB for each million. An 840 MB file with four million exits loads in about 7 seconds. A family's
depth costs little: a chain 20,000 deep loads in under a second. With a job that starts its own successor
four times a second, six or twelve hours take about twice as long to load, and still less memory than
the file's size. Processes that name each other as parents in a circle are tried again at every snapshot,
so a file of 100,000 circles takes 20 seconds.

## What's proved
These hold for any file and any keys, until the file is replaced and everything starts again. Unless one
says otherwise, it's about a run that doesn't panic.

**Ticks**
- Every exit is kept until the next snapshot, which counts it along with its own readings.
- A process's own total is the highest of its own readings, so a late or repeated record adds nothing
  twice. It has no ticks until it has a record, and gets none from another with the same number.
- The interval that a snapshot ends is as long as the time since the one before, and has exactly what
  each process's total grew by. If the snapshot before left a process out, it has all that an exit
  added, and just the part given above of what this snapshot added. That's at least a tick of any gain,
  and never more than the gain. The first reading of a process that's older than the file is in no
  interval, and nor is anything up to the first snapshot.
- After that, an interval's length and each process's own ticks in it never change, until it's
  dropped as the oldest of a full history.
- A process's descendants are charged exactly the sum of its children's branches, and the roots'
  branches add up to exactly what all the processes used. That holds for TICKS and for each interval.

**Parents**
- A process's parent has the number that was its first `ppid`, and didn't start after it. So a
  process that takes a used number never gets a child that started in an earlier tick. Nor does it
  get one from the same tick, if the latest record of the holder before it is from that tick.
- After each snapshot, the parent is a process that the records show with that number when the child
  started. If they show two at once, the proof allows either. If they show none, it's the last one
  known to have taken the number by then, unless that one is known to have ended.
- A process is a root only if nobody is known to have taken that number by then, if the last to take
  it had already ended, or if the process would be its own ancestor.
- No process is its own ancestor. Counting a record always ends, and so does the search for the row
  that an exit is noted on.

**Lines**
- The bytes that are read are cut into whole lines with none lost, and an unfinished line is held back.
- Each line of a batch is read once, in order. One that the parser refuses, or a snapshot that isn't
  later than the one before, changes nothing but the count of lines and the warning. Any other record
  is counted as above.

**Looking back**
- A held view has the same processes, running or ended alike, the same intervals, and the same own ticks
  for each process, in all and in each interval, as there were when its snapshot had just been read.
  That holds whatever came later, and whichever keys led there.
- Its branches add up exactly, and its parents follow the rules above. Where those allow two parents,
  that it has the one which the live view had is only tested.
- New lines and the keys that don't travel, such as i, change neither which snapshot is held nor any of
  its numbers.
- A step goes as far as it's asked to, from where the keys before it led or from the newest snapshot, and
  stops at either end. When the view catches up with the keys, it's on the snapshot that they led to.
- b goes to the busiest snapshot that's more than 60 from all that it has visited, or begins again if
  there's none. Shares are compared exactly, and a tie goes to the earliest. After a step or n, it
  begins again too.

**The screen**
- No key changes a number or a parent of the live view, so looking back loses nothing and counts nothing
  twice, and hiding changes no number.
- Once there's a selection, only a key that moves it changes which process is selected, and travelling
  doesn't. Only p changes the pin, and only a key that folds or opens changes which processes are
  folded. A row is folded only if that very process was. Hiding is off at first, and only i changes that.
- The selected and pinned processes always have rows. The pinned one is on its line, if the table still
  has that line, and the selected one is on the screen, if the table has at least two lines. Choosing
  which rows go on the screen never panics.

**Folding and hiding**

These are proved of the rows each time they're laid out. That they're laid out again after each snapshot
and key, and that hiding looks at the same interval as the figures on the screen, are only tested.
- Every running process has a row, unless it's below a fold, or it's idle and hiding is on.
- The selected and pinned processes and their ancestors keep their rows. Apart from those, a fold hides
  all that's below it, and hiding takes away exactly the idle rows.
- So hiding never takes the row of a branch in which a process used a tick in the interval.

## What's only tested
The proofs start at the bytes that were read and stop at the rows and their numbers. These are tested:
- reading the file as it grows, handing its lines on, and starting everything again when it's replaced;
- which lines the parser accepts, what it reads from them, that no line makes it panic, and that a
  skipped line gets a warning;
- that each process has just one row, below its parent's, the order of siblings, and the notes on exits;
- which processes count as having just exited, the count of hidden rows, and that the rows which are left
  keep their order, marks and notes and are joined up rightly;
- a held view's names and notes on exits, the place of a `(not yet seen)` row, and that the screen is
  drawn from the held snapshot;
- that the view catches up with the keys, and that keys which arrive together leave the same screen as
  slow ones;
- names, percentages, bars and drawing, which key does what, where a move or a page lands, and which line
  a new pin gets;
- that deep families, reused numbers, lost records and skipped lines don't make a file slow to load,
  and the time and memory that travelling takes.

That the parent which the records point to is the real one is tested too, against a simulated machine.
It reuses numbers, has several events in one tick, and gives orphans a new `ppid`. It delays, repeats
and loses exit records, writes them ahead of earlier snapshots, and leaves live processes out. After
each snapshot, every parent, total and interval is compared with a plain account of its file. Where the
file can't tell who a parent was, NOTES.md and the limits above say what's chosen. On the same files,
with any keys, the screen is compared with that of a monitor which has read no further than the held
snapshot, and the rows that hiding leaves are compared with a plain filter of all the rows.

Other indexes, and overflow, are checked at run time.
