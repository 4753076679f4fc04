# Reviews

## 2027-01-07, at 68fdc7a
I read all of the code and ran the built program on a terminal. I found two bugs, and no wrong number.

### Bugs
**1. A file with skipped snapshots takes minutes to load, and the keys freeze meanwhile.**

- Input: a recorder that carries on in the same file after a reboot. Write ten snapshots dated just
  after 100,000,000, and then six hours from a clock near 0: 21,600 snapshots of 300 processes, with
  exits spread evenly among them. One snapshot dated far in the future does the same, and so does a
  file that's joined to itself.
- Right answer: it loads in seconds and shows the warning. README.md says only that such snapshots are
  skipped, and that an 840 MB file with four million exits loads in about 7 seconds. Skipping a
  snapshot shouldn't cost more than counting it.
- What it did: the warning was right, but the time grew with the skipped snapshots times the exits.

  | File | To load | Longest wait for a key | To load without the early snapshots |
  |-|-|-|-|
  | 434 MiB, 100,000 exits | 41 s | 1.4 s | 4.0 s |
  | 469 MiB, 500,000 exits | 215 s | 7.3 s | 5.4 s |
  | 19 MiB, as below | 25 s | 16 s | 0.5 s |

  This prints the small file:

      import json
      init = dict(pid=1, started=0, ppid=0, ticks=0, name="init")
      print(json.dumps(dict(type="snapshot", at=10**8, processes=[init])))
      for at in range(100, 1_000_001, 100):
          for pid in range(2, 22):
              helper = dict(pid=pid, started=at - 50, ppid=1, ticks=3, name="cc")
              print(json.dumps(dict(type="exit", at=at - 5, **helper)))
          print(json.dumps(dict(type="snapshot", at=at, processes=[init])))

**2. While hiding is on, Page Down can jump over busy rows.** This one is minor. It takes a selected idle
process with at least as many idle ancestors as the table has lines.

- Input: two snapshots, at 100 and 200. Below init (pid 1) are a chain of 14 idle processes (pids 10 to
  23, each the child of the one before) and 40 children, busy0 to busy39 (pids 100 to 139), which use a
  tick each. In an 80 by 16 window, press `s` three times, `j` 14 times, `i` and Page Down.
- Right answer: the next page has busy0, the first row that was below the screen. NOTES.md says that
  the keys that move go by the rows that are left, and paging elsewhere shows every row.
- What it did: it showed busy3 to busy13, so busy0, busy1 and busy2 were on neither page. In a 10-line
  window a chain of six is enough to lose busy0, and the same keys without `i` show it.

### For the owner to decide
These look deliberate, but could hurt a user.
- **After a reboot, all the exits that came while snapshots were skipped go into one interval.** With
  snapshots at 9900 and 10000, and then a new boot whose helpers use 10 ticks in every 100, the first
  snapshot past 10000 gave init `+101 exited` and 20.0, where 10.0 was true. The warning is on the
  screen, but doesn't say that the figures are wrong. Should a clock that goes back start everything
  again, as a replaced file does?
- **One name that isn't UTF-8 has every snapshot that lists it skipped,** with a warning. Linux cuts
  names at 15 bytes, even inside a character, so with a recorder that copies the bytes, any user's
  process can stop the figures for as long as it lives. Should the bad bytes be replaced?
- **A last line with no newline is left out, and nothing says so.** File B of the ticket on hiding, without
  its last newline, shows snapshot 3's figures as the live ones. Should the status line say that a line
  is unfinished?
- **Hiding takes the row of an old process that the first snapshot missed,** in the interval where it
  first appears, however many ticks it has. Its first reading is in no share, so it counts as idle.

### What else I tried
- 3,000 screens after random keys (move, fold, pin, sort, hide and travel) on 25 random machines that
  reuse numbers. The rows, figures, counts of exits and hidden counts all matched a model of my own.
- Names with escapes, newlines, wide and combining characters, or nothing. A byte-order mark, CR LF, the
  largest numbers, a million empty snapshots, the same file twice, and a binary file.
- A link that's pointed elsewhere, a file that becomes a pipe, and a folder that's removed and made again.
- Windows from 1 by 1 to 130 by 50, a terminal that hangs up, and input or output that isn't a terminal.
- Travelling through six hours with hiding on, where the 100,000 exits have one-letter names, 200-byte
  names or parents with no record. The slowest key took 0.39 s, and memory stayed below the file's size.
