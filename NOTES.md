# Notes

## Open questions about the spec
None.

## Rules that must always hold
1. While the library is down or being rebuilt, every cell is published as occupied.
2. A cell is published as free only when the library's answer for that same frame says so.
3. Each mask has exactly one bit for each cell of the window, in row order, and its unused trailing
   bits are zero. Without `--window`, the window is the whole grid.
4. A frame whose size doesn't match the background is rejected, and every cell is occupied.
5. A crash of the library doesn't stop the bridge. Every frame still gets its mask, in order, and
   cells are free again once the library has been rebuilt from the saved file.
6. A real reading beyond the tolerance is never free. Only a dropout frees a cell that can't be seen.
7. The `ok` masks are just what they'd be had the other frames never been sent, and the library never
   crashed, whatever happens to the file.
8. However long the library is out, frames don't pile up behind it, and each gets one mask, in order.
9. No cell is free within the margin of one that the library called occupied, in this frame or in
   the last `--hold` `ok` frames before it, even if that one is outside the window.
10. An `ok` mask is the window's part of the library's answer with its holds and margins, and nothing
    more.
11. A frame that waits for a rebuild from the right contents is `ok` if there's time for it. One with
    none behind it waits until its deadline, whichever frame started that rebuild and whatever failed
    before, but frames after a `late` one don't wait. After two crashes in a row, in rebuilds or
    comparisons, a frame with another behind it needn't wait.
12. A window that covers the whole grid gives the same answers as none.
13. Every mask of a run has the window's size, and no cell outside the window is published.
14. Nothing about standard error delays or changes a mask.

## Other rules that a user would notice
- A rack that stands where it always does is published as free. The planner has its own map of them.
- Nothing is published between frames, so a quiet camera gets no masks.
- The deadline doesn't apply to the first load. If that hangs, the bridge waits and publishes nothing.
- Until a crash or a restart, a change to the file has no effect. A rebuild needs the very same
  bytes, so even other line ends, or the same scans in another order, are a change.
- The file's name is followed once, at the start, through any links. A rebuild reads the place that
  it led to then, and warns on standard error if it now leads elsewhere. If that place is empty, or
  has itself become a link, the rebuild fails.
- A start tries again for as long as the file keeps being replaced under it. So it publishes nothing
  while that happens every millisecond or so.
- A rebuild starts with the first frame after a crash. If it's quick, that frame gets the rebuilt
  library's answer, so a crash between two frames may never show in the output.
- If a rebuild is refused, as when the file is missing, damaged or changed, each later frame tries it
  again, once any try that's under way has failed. A frame is `down` as soon as its own try is refused.
- After two failures in a row, whether they're crashes or refusals, a frame waits only until the next
  line begins to arrive, and is then `down`. So a few may be `down` just after the file is put back.
- A crash in the middle of a comparison makes that frame `down`. It isn't compared again.
- A library that only just misses its deadlines isn't out between them. It's ready again after each
  overdue answer, so the next frame waits too, and a backlog can build.
- A library that hangs is never killed by the bridge. `kill -9` on its process starts a rebuild.
- The library's process has a supervisor as its parent. If that's killed, there can be no rebuild,
  and the bridge exits with 101.
- Standard error gets each of the library's troubles once in an outage, which lasts until it next
  answers for a frame. The reason for failing rebuilds is given again when it changes. But a file
  that stays changed gets two lines at most, one for when it's whole and one for when it's damaged.
- A crash between frames is told once the rebuild that follows has ended.
- If standard error is standard output too, messages come between masks, and never inside one.
- Messages wait for a slow standard error, but only the latest 100, and for only 1 s at the exit.
- Once the options have been read, the runtime's own messages are discarded, since it would wait for
  standard error. So a crash's signal isn't named, and a killed supervisor or a panic in the bridge
  itself exits with 101 and no message.
- A frame's deadline starts once the bridge has read it, so time spent waiting its turn doesn't count.
- No frame is skipped. If frames come faster than they're answered, they wait their turn, and the
  planner can tell a mask's age only by its frame number.
- A cell that's farther away than its background, as when a pallet has gone, is occupied too.
- Every line of the background file has to be a whole scan, with its line end. A blank one is an error.
- A window's numbers may have leading zeros, which are left out when they're printed, but no sign.
- A window is checked against the grid once the background has loaded, before any frame is read. So
  a bad background file is reported first, and a window that doesn't fit is refused with no input too.
- A frame is checked in full, so a depth that can't be read outside the window makes it `unreadable`.
- At 640x480 the bridge keeps up with 30 frames a second, whatever the dropout, hold, margin and
  window are. Its memory doesn't grow with the hold.
