# Reviews

## 2027-01-07, at 68fdc7a
I read all of the code and ran the built program on a terminal. I found two bugs, and no wrong number.

### Bugs
**1. A file with skipped snapshots takes minutes to load, and the keys freeze meanwhile.**

- Input: a recorder that carries on in the same file after a reboot. Write ten snapshots dated just
  after 100,000,000, and then six hours from a clock near 0: 21,600 snapshots of 300 processes, with
  exits spread evenly among them. One snapshot dated far in the future does the same, and so does a
  file that's joined to itself.
- Right answer: it loads in seconds and shows the warning. README.md says only that such snapshots are
  skipped, and that an 840 MB file with four million exits loads in about 7 seconds. Skipping a
  snapshot shouldn't cost more than counting it.
- What it did: the warning was right, but the time grew with the skipped snapshots times the exits.

  | File | To load | Longest wait for a key | To load without the early snapshots |
  |-|-|-|-|
  | 434 MiB, 100,000 exits | 41 s | 1.4 s | 4.0 s |
  | 469 MiB, 500,000 exits | 215 s | 7.3 s | 5.4 s |
  | 19 MiB, as below | 25 s | 16 s | 0.5 s |

  This prints the small file:

      import json
      init = dict(pid=1, started=0, ppid=0, ticks=0, name="init")
      print(json.dumps(dict(type="snapshot", at=10**8, processes=[init])))
      for at in range(100, 1_000_001, 100):
          for pid in range(2, 22):
              helper = dict(pid=pid, started=at - 50, ppid=1, ticks=3, name="cc")
              print(json.dumps(dict(type="exit", at=at - 5, **helper)))
          print(json.dumps(dict(type="snapshot", at=at, processes=[init])))

**2. While hiding is on, Page Down can jump over busy rows.** This one is minor. It takes a selected idle
process with at least as many idle ancestors as the table has lines.

- Input: two snapshots, at 100 and 200. Below init (pid 1) are a chain of 14 idle processes (pids 10 to
  23, each the child of the one before) and 40 children, busy0 to busy39 (pids 100 to 139), which use a
  tick each. In an 80 by 16 window, press `s` three times, `j` 14 times, `i` and Page Down.
- Right answer: the next page has busy0, the first row that was below the screen. NOTES.md says that
  the keys that move go by the rows that are left, and paging elsewhere shows every row.
- What it did: it showed busy3 to busy13, so busy0, busy1 and busy2 were on neither page. In a 10-line
  window a chain of six is enough to lose busy0, and the same keys without `i` show it.

### For the owner to decide
These look deliberate, but could hurt a user.
- **After a reboot, all the exits that came while snapshots were skipped go into one interval.** With
  snapshots at 9900 and 10000, and then a new boot whose helpers use 10 ticks in every 100, the first
  snapshot past 10000 gave init `+101 exited` and 20.0, where 10.0 was true. The warning is on the
  screen, but doesn't say that the figures are wrong. Should a clock that goes back start everything
  again, as a replaced file does?
- **One name that isn't UTF-8 has every snapshot that lists it skipped,** with a warning. Linux cuts
  names at 15 bytes, even inside a character, so with a recorder that copies the bytes, any user's
  process can stop the figures for as long as it lives. Should the bad bytes be replaced?
- **A last line with no newline is left out, and nothing says so.** File B of the ticket on hiding, without
  its last newline, shows snapshot 3's figures as the live ones. Should the status line say that a line
  is unfinished?
- **Hiding takes the row of an old process that the first snapshot missed,** in the interval where it
  first appears, however many ticks it has. Its first reading is in no share, so it counts as idle.

### What else I tried
- 3,000 screens after random keys (move, fold, pin, sort, hide and travel) on 25 random machines that
  reuse numbers. The rows, figures, counts of exits and hidden counts all matched a model of my own.
- Names with escapes, newlines, wide and combining characters, or nothing. A byte-order mark, CR LF, the
  largest numbers, a million empty snapshots, the same file twice, and a binary file.
- A link that's pointed elsewhere, a file that becomes a pipe, and a folder that's removed and made again.
- Windows from 1 by 1 to 130 by 50, a terminal that hangs up, and input or output that isn't a terminal.
- Travelling through six hours with hiding on, where the 100,000 exits have one-letter names, 200-byte
  names or parents with no record. The slowest key took 0.39 s, and memory stayed below the file's size.

## 2027-01-07, a second review, at 40fa8d2
The code is as it was for the review above, so that one's bugs are still open. I read it all, and ran the
built program where that review hadn't. I found two more bugs, both of cost, and no wrong number.

### Bugs
**1. With a job that keeps starting its own successor, memory outgrows the file, and loading time grows
with the square of the file's length.**

- Input: six hours of 300 processes, a snapshot each second and about 86,400 exits. One of the 300 is a
  job that starts its successor and exits, four times a second.

      import json
      def show(**record): print(json.dumps(record, separators=(",", ":")))
      def job(n): return dict(pid=1000 + n, started=25 * n, ppid=999 + n if n else 1, ticks=3, name="job")
      for s in range(21_600):
          for n in range(max(4 * s - 4, 0), 4 * s):
              show(type="exit", at=25 * n + 25, **job(n))
          rest = [dict(pid=p, started=0, ppid=p // 2, ticks=s, name=f"a-worker-{p}") for p in range(1, 300)]
          show(type="snapshot", at=100 * s, processes=rest + [job(4 * s)])

- Right answer: it loads in seconds, in less memory than the file's size. NOTES.md promises that memory
  for six hours with up to 100,000 exits, and lets one chain make only the keys slower. README.md says
  that a family's depth costs little.
- What it did: the top line was right, but these were the costs. For the flat files, every job's `ppid` is 1.

  | File | To load | Most memory by then | After 12 keys that travel | The slowest of them |
  |-|-|-|-|-|
  | Six hours, 435 MiB | 19 s | 558 MiB | 762 MiB | 0.46 s |
  | The same, flat | 2.4 s | 305 MiB | 330 MiB | 0.08 s |
  | Twelve hours, 874 MiB | 83 s | 1,112 MiB | 1,569 MiB | 1.7 s |
  | The same, flat | 4.7 s | 635 MiB | 705 MiB | 0.18 s |

  Following the six hours as they were written, and then travelling, took 800 MiB. A day with one
  successor a second took 73 s to load, where a flat day took 9 s.

**2. Holding `[` down freezes the screen, and it goes on travelling long after the key is let go.** This
one is minor. Single presses are as fast as README.md says.

- Input: the flat six hours above. Once it's loaded, send `[` 30 times a second for 10 seconds, as a key
  that's held down does, and then `q`.
- Right answer: the screen keeps up, so that you can let go when you see the slowdown. NOTES.md says that
  on such a file each of these keys answers within half a second.
- What it did: it drew at 0.1, 0.2, 0.5, 1.3, 3.1, 7.3, 16.5 and 22 seconds, and `q` waited 12 s. After
  holding the key for 5 seconds, `q` waited 6 s.

### For the owner to decide
These look deliberate, or are limits that README.md or NOTES.md gives, but could hurt a user.
- **A process that comes back after being left out makes a slowdown that never happened.** One that used a
  steady 5%, and was missing from 299 snapshots, showed 1500.0 on its return, with no warning. `b` went
  there ahead of a real 95%. Should such ticks be in no share, like an old process's first reading?
- **Replacing the file with a longer copy of itself loses your place.** That's how rsync updates a copy
  of another machine's file. The held view, pin and selection all went. Should a file that starts
  with what was read count as added to?
- **The helpers' name can be nowhere on the screen.** At 80 columns, a row at depth 6 showed
  `containerd-shim +1…` for 1,820 exits of cc1plus, and the line about the selected process never gives
  that name. A name that fills that line also hides, in both places, that the process has exited.
- **The past is never let go.** A day of 300 processes took 1.3 GiB, so a monitor that's left open grows by
  about that much a day. Should there be a limit?
- **A number that often changes hands within a tick costs time too,** which README.md doesn't say. With one
  such parent in each of 21,600 intervals, shown by a late exit, each key that travels took 3 s on 14 MiB.

### What else I tried
- 160 random machines that reuse numbers, with late and repeated exits and processes left out, written in
  pieces cut at any byte while I travelled. Each row's TICKS matched the machine's true total, and its
  figures matched those of a fresh start on the whole file.
- Other fields that are huge, null, repeated, deeply nested or named `type`. Numbers as `50.0`, `5e1` and
  `"50"`, half a surrogate pair, two records on a line, and names of 2 MB or with right-to-left marks.
- Other terminals' codes for End, Enter and F1, Alt and Ctrl keys, a paste, a mouse report, Ctrl-Z and `fg`,
  Ctrl-C, and SIGTERM while loading. `--`, `-`, /dev/fd/3 and a file name that isn't UTF-8.
- A file that's moved away and back, and one that's emptied under a writer which keeps its place. An edit in
  the middle went unnoticed, and a child from a shared tick went to the earlier holder, as README.md says.
- The costs of six hours with short names and numbers, with all the exits in one interval, with a different
  half of the processes in every other snapshot, and followed live. Without a chain, they all kept to NOTES.md.
