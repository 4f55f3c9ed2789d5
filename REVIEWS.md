# Reviews

## 2027-01-07, at 428e69c

Three bugs, none of which frees a cell. No `ok` mask differed from what the rules give.

### What was tried
- 60,000 small frames, some malformed, against a new plain version of the rules, with random grids,
  scans, tolerances, dropouts, holds, margins and windows. Grids of 65535x1, 1x65535 and 65535x2000.
- A 640x480 camera at 30 frames a second, with a hold, a margin and a window, while the library was
  killed and stopped and its file was changed. Noisy frames through a pipe ran at 80 a second or more.
- 5,000 crashes and 100,000 failed rebuilds in a row, which leaked no memory or open files.
- Odd options and file names, signals, a stopped supervisor, the program moved or replaced while it
  runs, and the program piped into itself. Sockets, a terminal, and closed, full or unread streams.

### Bugs, worst first
1. **After a run of crashes, a frame with none behind it is `down` at once, though there's time.**
   - Input: a 640x480 background of 30 scans that never changes, and `--deadline 1m`. Kill the
     library, and send one frame. Kill each of the next four library processes 0.1 s after it starts,
     and leave the fifth alone. About 0.3 s into its rebuild, send one more frame, and then nothing.
   - Right answer: that last frame is `ok`, once the rebuild ends about 0.1 s later. The only
     exception to rule 11 in NOTES.md is for "a frame with another behind it", and NOTES.md says that
     one "with no line behind it goes on trying until its deadline". Its line on failed rebuilds does
     allow `down` "until a try succeeds", but that's wider than the exception that the owner granted.
   - What it did: both frames were `down` within 4 ms of sending the second. It's the same if the two
     are sent together (3 runs of 3), while one frame alone is `ok` after the same four kills.
2. **A start panics if the background file is replaced by a rename at that moment.**
   - Input: rename an identical copy over the file every 0.1 s, and start the bridge 500 times with
     one good frame. It needs a rename in the start's first few milliseconds, so it's rare in use.
   - Right answer: `1 ok …` and exit code 0. The file is whole at every moment, README.md recommends
     a rename, and nothing killed the library.
   - What it did: 4 starts published nothing, printed "learn failed: the library's process ended" and
     a panic, and exited with 101.
3. **Some allowed names for a good background file don't work.**
   - Input: a copy of testdata/aisle.txt named `$'a\nb'`, or named `$'\xe9t\xe9'` (Latin-1). It's the
     same if that's the name of a folder in the path that's given.
   - Right answer: the masks, as for any other name, or at least exit code 2 with a true reason.
   - What it did: the first panics and exits with 101. The second exits with 2 and "No such file or
     directory", though the file is there.

### For the owner to decide
README.md or NOTES.md names each of these gaps, apart from the last. All were seen in this review.
1. **An `ok` mask can be seconds old, and nothing says so.** At 640x480, 30 frames a second and the
   default deadline, a library that was killed after each answer for 8 s was rebuilt in time from its
   5 scans. So all 300 frames were `ok`, up to 4.4 s old. One that ran for just 3 ms in every 93 gave
   5.2 s, and one that kept just missing its deadline gave 1.9 s. Should an old frame be `late`?
2. **A person can become floor.** A file that ends after its first scan, with someone in it, loads
   with no warning, and that person is then free. Should the format have an end mark?
3. **A hold doesn't cover someone who's seen only in a `late` frame.** With `--hold 5`, they were free
   in the very next frame, which missed them. And `--dropout` frees anything dark that's small enough.
4. **Some outages last until someone steps in.** A stopped library was still `late` after 60 s. If
   the file's name is a link that's pointed at an identical copy, and the old file is removed, frames
   stay `down` after the next crash. Should the bridge kill a hung library, or follow the link again?
5. **Masks can stop altogether,** so the planner needs a timeout of its own. A quiet camera or a hung
   first load publishes nothing. A crash in that load, or a killed supervisor, exits with 101. A line
   with no end is kept in memory, which was 490 MB after 500 MB of it.
6. **Racks are published as free,** so the planner needs its own map of them.
7. **A background file in /dev/shm is refused,** with exit code 2 and a message from the sandbox. One
   given as `<(zcat floor.gz)` is reported missing. Should they work, or should README.md say so?
