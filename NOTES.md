# Notes

## Open questions about the spec
None.

## Rules that must always hold
1. A cell is published as free only when the library's answer for that same frame says so. So while
   the library is down or being rebuilt, every cell is published as occupied.
2. Every mask of a run has exactly one bit for each cell of the window, in row order, and none for a
   cell outside it. Its unused trailing bits are zero. Without `--window`, the window is the whole
   grid.
3. A frame whose size doesn't match the background is rejected, and every cell is occupied.
4. A real reading beyond the tolerance is never free. Only a dropout frees a cell that can't be seen.
5. In an `ok` mask, a cell is occupied exactly when it's within the margin of one that the library
   called occupied, in this frame or in the last `--hold` `ok` frames before it. That other cell may
   be anywhere in the grid, so the window decides only which cells are published.
6. The `ok` masks are just what they'd be had the other frames never been sent, and the library never
   crashed, whatever happens to the file.
7. A crash of the library doesn't stop the bridge. However long the library is out, frames don't pile
   up behind it, and each gets one mask, in order. Cells are free again once it has been rebuilt from
   the saved file.
8. A frame that waits for a rebuild from the right contents is `ok` if there's time for it. One with
   none behind it waits until its deadline, whichever frame started that rebuild and whatever failed
   before, but frames after a `late` one don't wait. After two crashes in a row, in rebuilds or
   comparisons, a frame with another behind it needn't wait.
9. Nothing about standard error delays or changes a mask. But if it's standard output too, as with
   `2>&1`, a mask may wait its turn behind a message, so that no message lands inside one.

## Other rules that a user would notice

### Frames and masks
- A rack that stands where it always does is published as free. The planner has its own map of them.
- A cell that's farther away than its background, as when a pallet has gone, is occupied too.
- Nothing is published between frames, so a quiet camera gets no masks.
- No frame is skipped, and its deadline starts once the bridge has read it. So time spent waiting its
  turn doesn't count, and the planner can tell a mask's age only by its frame number.
- A frame is checked in full, so a depth that can't be read outside the window makes it `unreadable`.
- A window's numbers may have leading zeros, which are left out when they're printed.
- At 640x480 the bridge keeps up with 30 frames a second, whatever the dropout, hold, margin and
  window are. Its memory doesn't grow with the hold.

### The start
- Every line of the background file has to be a whole scan, with its line end. A blank one is an error.
- The deadline doesn't apply to the first load. If that hangs, the bridge waits and publishes nothing.
- A start tries again for as long as the file keeps being replaced under it. So it publishes nothing
  while that happens every millisecond or so.
- A window is checked against the grid once the background has loaded, before any frame is read. So
  a bad background file is reported first, and a window that doesn't fit is refused with no input too.

### Outages
- A crash in the middle of a comparison makes that frame `down`. It isn't compared again.
- A rebuild starts with the first frame after a crash. If it's quick, that frame gets the rebuilt
  library's answer, so a crash between two frames may never show in the output.
- A rebuild needs the very same bytes, so even other line ends, or the same scans in another order,
  are a change.
- The file's name is followed once, at the start, through any links. A rebuild reads the place that
  it led to then, and warns on standard error if it now leads elsewhere. If that place is empty, or
  has itself become a link, the rebuild is refused.
- If a rebuild is refused, as when the file is missing, damaged or changed, each later frame tries it
  again, once any try that's under way has failed. A frame is `down` as soon as its own try is refused.
- A frame that stops waiting because the next one has begun to arrive is `down`. So a few may be
  `down` just after the file is put back.
- A library that only just misses its deadlines isn't out between them. It's ready again after each
  overdue answer, so the next frame waits too, and a backlog can build.

### Standard error
- Each of the library's troubles is told once in an outage, which lasts until it next answers for a
  frame. A file that stays changed gets two lines at most, one for when it's whole and one for when
  it's damaged.
- A crash between frames is told once the rebuild that follows has ended.
- Messages wait for a slow standard error, but only the latest 100, and for only 1 s at the exit.
- Once the options have been read, the runtime's own messages are discarded, since it would wait for
  standard error. So a crash's signal isn't named, and a panic in the bridge itself exits with 101
  and no message.
