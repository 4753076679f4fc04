# famtop

A full-screen process monitor that charges processor use to whole families, including children that
have already exited. It follows a file of snapshots and exit records, which something else writes.

    All 16 running                                           503.0   8027 ▁▁▂█▆██▇▇█
    PROCESS                               PID   OWN%  DESC% TOTAL%  TICKS    HISTORY
    ▾ init                                  1    0.0  503.0  503.0   8027 ▁▁▂█▆██▇▇█
    ├─▾ sshd                                5    0.0  366.0  366.0   5610    █▆▆▇▆▆█
    │ └─▾ bash                             13    0.0  366.0  366.0   5610    █▆▆▇▆▆█
    │   └── make +182 exited: cc1          14    2.0  364.0  366.0   5610    █▆▆▇▆▆█

To build it, and watch a made-up machine for two minutes:

    stet build
    python3 demo/busy_machine.py > tmp/demo.jsonl &
    sleep 1; tmp/main tmp/demo.jsonl

OWN%, DESC% and TOTAL% are what a process, its descendants and both used between the last two
snapshots, where 100 is one processor. TICKS is all that the branch has ever used. HISTORY is its
last 10 totals, or 20 on a wide screen. `+182 exited: cc1` counts the descendants that have just
ended, and gives the name that used the most.

| Key | What it does |
|-|-|
| ↑ ↓ or k j, Page Up, Page Down, Home, End | Move the selection |
| Space or Enter | Fold or open a branch |
| ← → or h l | Fold or go to the parent; open or go to the first child |
| s | Sort siblings by the next of total, own, ticks, pid and name |
| r | Reverse the order |
| p | Pin the selected process to its line of the screen, or let it go |
| q | Quit |

## The file
Each line is a snapshot of every running process, or one process's exit. Here, make's total is 42%:

    {"type":"snapshot","at":100,"processes":[{"pid":10,"started":5,"ppid":1,"ticks":7,"name":"make"}]}
    {"type":"exit","at":160,"pid":11,"started":110,"ppid":10,"ticks":40,"name":"cc"}
    {"type":"snapshot","at":200,"processes":[{"pid":10,"started":5,"ppid":1,"ticks":9,"name":"make"}]}

`ticks` is all the processor time that a process has used itself, **without its children's**. On
Linux that's utime + stime. `at` and `started` are times on one clock, in the same ticks. A process is
known by its `pid` and `started` together. Numbers are whole and not negative, and other fields are
ignored.

Every process is remembered, so that no record is too late to be counted right. That takes about
300 MB for each million. An 840 MB file with four million exits loads in about 7 seconds. Charging a
process takes a step for each ancestor, so a busy chain 10,000 deep takes 3 seconds a snapshot.

## What's proved
- A process's descendants are charged exactly the sum of its children's branches, and the roots'
  branches add up to exactly what all the processes used. That holds for TICKS and for each interval
  of the history.
- Counting a reading adds only the ticks above that process's highest earlier one, and adds none to
  another process's own time, even one with the same number. Each interval starts from nothing.
- Sorting and reading more lines never change which process is selected or pinned.
- The rows that are chosen for the screen have the pinned process on its line, if the table still
  has that line, and include the selected one, if the table has two lines. That those two processes
  have rows at all is checked at run time.
- A snapshot is refused for its time exactly when it isn't later than the one before, and then it
  changes no number.

The rest is only tested: following and parsing the file, passing each record on to be counted,
finding each process's parent, the order of rows, folding and drawing. Parents and totals are
compared with a simulated machine that reuses numbers, and delays and repeats exit records. Indexes
and overflow are checked at run time.
