# Reviews

## 2027-01-07, at 428e69c

Three bugs, none of which frees a cell. No `ok` mask differed from what the rules give.

### What was tried
- 60,000 small frames, some malformed, against a new plain version of the rules, with random grids,
  scans, tolerances, dropouts, holds, margins and windows. Grids of 65535x1, 1x65535 and 65535x2000.
- A 640x480 camera at 30 frames a second, with a hold, a margin and a window, while the library was
  killed and stopped and its file was changed. Noisy frames through a pipe ran at 80 a second or more.
- 5,000 crashes and 100,000 failed rebuilds in a row, which leaked no memory or open files.
- Odd options and file names, signals, a stopped supervisor, the program moved or replaced while it
  runs, and the program piped into itself. Sockets, a terminal, and closed, full or unread streams.

### Bugs, worst first
1. **After a run of crashes, a frame with none behind it is `down` at once, though there's time.**
   - Input: a 640x480 background of 30 scans that never changes, and `--deadline 1m`. Kill the
     library, and send one frame. Kill each of the next four library processes 0.1 s after it starts,
     and leave the fifth alone. About 0.3 s into its rebuild, send one more frame, and then nothing.
   - Right answer: that last frame is `ok`, once the rebuild ends about 0.1 s later. The only
     exception to rule 11 in NOTES.md is for "a frame with another behind it", and NOTES.md says that
     one "with no line behind it goes on trying until its deadline". Its line on failed rebuilds does
     allow `down` "until a try succeeds", but that's wider than the exception that the owner granted.
   - What it did: both frames were `down` within 4 ms of sending the second. It's the same if the two
     are sent together (3 runs of 3), while one frame alone is `ok` after the same four kills.
2. **A start panics if the background file is replaced by a rename at that moment.**
   - Input: rename an identical copy over the file every 0.1 s, and start the bridge 500 times with
     one good frame. It needs a rename in the start's first few milliseconds, so it's rare in use.
   - Right answer: `1 ok …` and exit code 0. The file is whole at every moment, README.md recommends
     a rename, and nothing killed the library.
   - What it did: 4 starts published nothing, printed "learn failed: the library's process ended" and
     a panic, and exited with 101.
3. **Some allowed names for a good background file don't work.**
   - Input: a copy of testdata/aisle.txt named `$'a\nb'`, or named `$'\xe9t\xe9'` (Latin-1). It's the
     same if that's the name of a folder in the path that's given.
   - Right answer: the masks, as for any other name, or at least exit code 2 with a true reason.
   - What it did: the first panics and exits with 101. The second exits with 2 and "No such file or
     directory", though the file is there.

### For the owner to decide
README.md or NOTES.md names each of these gaps, apart from the last. All were seen in this review.
1. **An `ok` mask can be seconds old, and nothing says so.** At 640x480, 30 frames a second and the
   default deadline, a library that was killed after each answer for 8 s was rebuilt in time from its
   5 scans. So all 300 frames were `ok`, up to 4.4 s old. One that ran for just 3 ms in every 93 gave
   5.2 s, and one that kept just missing its deadline gave 1.9 s. Should an old frame be `late`?
2. **A person can become floor.** A file that ends after its first scan, with someone in it, loads
   with no warning, and that person is then free. Should the format have an end mark?
3. **A hold doesn't cover someone who's seen only in a `late` frame.** With `--hold 5`, they were free
   in the very next frame, which missed them. And `--dropout` frees anything dark that's small enough.
4. **Some outages last until someone steps in.** A stopped library was still `late` after 60 s. If
   the file's name is a link that's pointed at an identical copy, and the old file is removed, frames
   stay `down` after the next crash. Should the bridge kill a hung library, or follow the link again?
5. **Masks can stop altogether,** so the planner needs a timeout of its own. A quiet camera or a hung
   first load publishes nothing. A crash in that load, or a killed supervisor, exits with 101. A line
   with no end is kept in memory, which was 490 MB after 500 MB of it.
6. **Racks are published as free,** so the planner needs its own map of them.
7. **A background file in /dev/shm is refused,** with exit code 2 and a message from the sandbox. One
   given as `<(zcat floor.gz)` is reported missing. Should they work, or should README.md say so?

## 2027-01-07, a second look, at f2a8461

The code is the same as above. Two more bugs. No `ok` mask differed from what the rules give for its
frame, but the first bug publishes some seconds late.

### What was tried
- 200 runs, with 726,000 numbered frames, often sent in pieces, through pipes, sockets and
  nonblocking streams. Meanwhile the library was killed, each process was paused, and the file was
  changed or removed, at deadlines from 200us to 2s. Every frame got its own mask, and every run recovered.
- Standard error as a pipe, a socket and a terminal, read slowly or not at all, while rebuilds failed.
- 15 signals to the library and its supervisor, a rebuild with no file descriptors left, 11 odd things
  in the file's place, every ASCII character in its name, one core, and 200 s with no frames.
- Backgrounds of up to 1,800 scans (2.6 GB), and a hung library at 1920x1080. Snakes, stripes and
  checkerboards of missing readings at 640x480, against a plain flood fill. With every option at its
  largest, those ran at 44 a second or more. A dropout and a hold of exactly 65535.

### Bugs, worst first
1. **While rebuilds fail, a slow terminal on standard error stops the masks, and then `ok` ones are old.**
   - Input: a 640x480 background of 5 scans, 30 frames a second and the default options. The masks go
     to a pipe that's read at once. Standard error is a pseudo-terminal whose other end isn't read for
     10 s, as under a stalled ssh session. As that begins, move the file away and kill the library with
     SIGKILL. Put the file back 2 s later.
   - Right answer: `down` at once for each frame in those 2 s, and then fresh `ok` masks. Rule 8 says
     that frames don't pile up, and README.md says "Nor do rebuilds that keep failing hold them up".
     That's what happens if standard error is an unread pipe, where no mask was over 0.06 s old.
   - What it did: after 17 or 18 `down` masks, it published nothing for 9.4 s, until the terminal was
     read. Then came the backlog, with `ok` masks up to 9 s old and no warning (3 runs of 3).
   - The terminal needn't stop. With the file away for 10 s, one that's read at 11,520 bytes a second
     (115200 baud) held masks up for 1.7 s, again and again. At 960 bytes, `ok` masks were 21 s old.
2. **After two crashes in comparisons, frames don't wait for a good rebuild, though none has crashed.**
   - Input: a 640x480 background of 5 scans that never changes, with `--deadline 1m --dropout 65535`,
     and frames with 40% of their readings missing, so that a comparison is long enough to hit. Kill
     the library during the comparisons of two frames in a row. Standard error should show
     "Model.compare failed" twice, and no "wait_until_idle failed". Then send five frames together.
   - Right answer: all five are `ok`, after a rebuild of 0.15 s, as they are after one such crash.
     Rule 11's only exception is "while rebuilds keep crashing", and README.md's is "if rebuilds keep
     failing or crashing". Here every rebuild succeeded. NOTES.md's "two failures in a row, counting a
     crash as one" could be read to allow it, but that line is about a rebuild that fails.
   - What it did: all five were `down` within 0.05 s (3 runs of 3). One frame alone is `ok`. This is
     near the first review's bug 1, but that needs crashed rebuilds, and here four of the frames do
     have another behind them.

### For the owner to decide
These are in addition to the seven above, and all were seen in this review.
1. **A planner that pauses gets old `ok` masks.** After it stopped reading for 5 s, all 300 masks were
   `ok`, up to 5 s old. Should a frame that has waited that long be `late`?
2. **A restart forgets every hold,** and a restart is the only way to take up a new background. With
   `--hold 5`, someone seen in the last frame before it was free in the first after it, which missed
   them. README.md says that holds "outlast any crash or outage". Should it warn of this?
3. **A changed file gives no warning until the next crash,** which may be days later. Then every frame
   is `down` until someone steps in. Saving the same scans with other line ends was enough.
4. **A plain `kill` doesn't end the library,** which ignores SIGTERM, SIGINT and SIGHUP. NOTES.md says
   of a hung one that "killing its process starts a rebuild". Should it say `kill -9`?
5. **Failing rebuilds flood standard error,** with a stack trace for each try. That was 25 KB a second
   at 30 frames a second, or 2 GB a day. The reason has stray characters in front of it, as in
   "couldn't be reopened: ??????????the file has changed".
6. **A long recording makes every crash a long outage.** At 640x480, frames were `late` for 0.8 s with
   30 scans, 13 s with 300, and 75 s with 1,800, which also took 1 GB. Should README.md advise a size?
7. **A background with no readings at all loads with no warning,** as if the camera was covered while
   it was recorded. Every mask is then `ok` with every cell occupied.
