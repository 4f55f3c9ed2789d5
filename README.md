# floorbridge

floorbridge tells a robot planner where people stand on a warehouse floor. It passes each frame from
an overhead depth camera to floorbg, a C library that has learned the floor's static background from
a saved file, and publishes a bitmask of the cells that differ. If the library crashes, every cell is
published as occupied until it has been rebuilt from that file. Read the [warnings](#warnings) before
a robot relies on it.

## Running it

Build it with `stet build`, which needs a C compiler. That writes tmp/main, and the folder
tmp/main.foreign, which has to stay beside it. Give it a background file, and send it frames on
standard input. Here the floor is empty, then someone stands in the aisle, and then a frame has the
wrong size.

    $ tmp/main testdata/aisle.txt <<END
    4x3 1000 1000 1000 1000  3000 3000 3000 3000  3000 3000 3000 2400
    4x3 1000 1000 1000 1000  3000 3000 1250 3000  3000 3000 3000 2400
    2x1 3000 3000
    END
    1 ok 4x3 0000
    2 ok 4x3 0200
    3 wrong-size 4x3 fff0

**A frame** is one line of standard input: `WIDTHxHEIGHT`, and then each cell's depth in row order.
Sides are from 1 to 65535. Depths are millimeters from the camera, up to 65535, and 0 is no reading.

**Each frame gets one line of output,** which has its number, a status, the grid's size and the mask
in hex. The mask has a bit for each cell, in row order from the top bit of the first byte, and 1 is
occupied. Unused bits at the end are 0. With any status but `ok`, every cell is occupied.

| Status | Meaning |
|-|-|
| `ok` | The mask is the library's answer for this frame, with its holds and margins. |
| `wrong-size` | The frame's size, or its number of depths, isn't the background's. |
| `unreadable` | The line isn't a frame, or was cut off before its end. |
| `late` | The library is slow, stuck or being rebuilt. It missed the deadline for this frame, or for an earlier one and isn't ready yet. |
| `down` | The library crashed, couldn't be rebuilt, or gave a mask of the wrong size. Standard error says which. |
| `bad-answer` | The library's answer was malformed, as when an unused bit is set. |

**The background file** has one or more frames of the empty floor, which are called scans. A cell's
background is the median of its real readings there, or the farther of the middle two. More than half
of all the scans have to be within the tolerance of that, and one with no reading never is. A cell is
free if its depth is within the tolerance of its background. With no background it's occupied, and so
it is with no reading, unless `--dropout` frees it.

## Options

| Option | Default | What it does |
|-|-|-|
| `--tolerance MM` | 50 | It sets how many millimeters a depth may differ from its background. |
| `--deadline TIME` | 100ms | It sets how long a frame may wait for the library, including any rebuild, before it's `late`. It has to be more than 0. |
| `--dropout CELLS` | 0 | It frees specks of missing readings that have at most CELLS cells. |
| `--hold FRAMES` | 0 | It keeps a cell occupied for FRAMES more `ok` frames after the library last called it so. |
| `--margin CELLS` | 0 | It occupies every cell within CELLS columns and CELLS rows of an occupied or held one. |
| `--window WIDTHxHEIGHT+COLUMN+ROW` | the whole grid | It publishes just a rectangle of the grid. |

MM, CELLS and FRAMES are whole numbers from 0 to 65535. A dropout, hold or margin of 0 is turned off.

### A mask to drive by

Dropouts, holds and margins make the mask fit for a robot. They apply in this order.

1. **Dropouts.** A patch is a whole group of occupied cells, joined at sides or corners. It's a
   dropout, and the library calls it free, if it has at most CELLS cells, each has a background but no
   reading, and it isn't the whole grid. Any other patch stays in full, so a gap that touches a person
   stays.
2. **Holds.** A frame that isn't `ok` starts no hold and uses none up, so holds outlast any outage of
   the library.
3. **Margins.** A margin stops at the grid's edges. Its own cells aren't held, and get no margin.

Here a speck in the first cell is ignored. Then someone stands in the last, and gets a margin. The
camera misses them for a frame, and the hold covers that.

    $ tmp/main --dropout 1 --hold 1 --margin 1 testdata/aisle.txt <<END
    4x3    0 1000 1000 1000  3000 3000 3000 3000  3000 3000 3000 2400
    4x3 1000 1000 1000 1000  3000 3000 3000 3000  3000 3000 3000 1250
    4x3 1000 1000 1000 1000  3000 3000 3000 3000  3000 3000 3000    0
    4x3 1000 1000 1000 1000  3000 3000 3000 3000  3000 3000 3000 2400
    END
    1 ok 4x3 0000
    2 ok 4x3 0330
    3 ok 4x3 0330
    4 ok 4x3 0000

### Publishing part of the floor

A window is WIDTH columns by HEIGHT rows, and its first cell is in the given column and row. Both
count from 0, at a frame's first depth. All four are in plain digits, up to 65535, and a side can't be
0. A window that isn't wholly inside the background's grid is a wrong option, so nothing is published.

Every line then gives the window's size, whatever its status, and its mask is laid out as for a grid
of that size. The background file and the frames keep the camera's full size. This window is columns
1 to 3 of rows 0 and 1:

    $ tmp/main --window 3x2+1+0 testdata/aisle.txt <<END
    4x3 1000 1000 1000 1000  3000 3000 1250 3000  3000 3000 3000 2400
    4x3 1000 1000 1000 1000  3000 3000 3000 3000  3000 3000 3000 1250
    3x2 1000 1000 1000  3000 3000 3000
    END
    1 ok 3x2 08
    2 ok 3x2 00
    3 wrong-size 3x2 fc

The window is cut out last, after dropouts, holds and margins have been worked out on the whole grid.
So someone just outside it has a margin that reaches in, and a patch doesn't end at its edge. With
`--margin 1`, the second line above is `2 ok 3x2 0c`.

## Warnings

- **Masks can stop coming.** The planner should treat the floor as occupied whenever they do.
- **Frames carry no time, so an `ok` mask can be old.** A library that's starved of processor time, or
  a planner that pauses, can get `ok` masks for frames that were taken seconds ago.
- **A restart forgets every hold, and only `ok` frames start one.** Someone who's seen only before a
  restart, or only in a `late` or `down` frame, isn't held.
- **Keep `--dropout` far below a person's size.** Something dark gives no readings, and is freed if it
  shows no more than that many cells.
- **Noise beyond the tolerance gets margins too.** With 15 mm of noise,
  `--dropout 4 --margin 4 --hold 5` leaves a 12x12 robot a tenth of its places clear at a tolerance of
  50, and all of them at 80.
- **Never record into the background file in place.** A start can't tell a half-recorded file from a
  finished one, so it could read just the first scans, and take a person in them for the floor.
- **A background with no readings loads, and leaves every cell occupied,** as when the camera was
  covered while it was recorded. The masks are still marked `ok`.
- **A changed file goes unnoticed until the next crash,** which may be days later. Every frame is then
  `down` until the old contents are back or the bridge is restarted.
- **More scans make a longer outage,** since a rebuild reads them all. That takes about 10 s for 300
  scans at 640x480.
- **Ending a hung library takes `kill -9`.** It ignores a plain `kill`, and the bridge never ends it.
  Killing it starts a rebuild.
- **Don't run the bridge as a background job under `stty tostop`.** There the system stops any program
  that writes to the terminal.

## When the library is out

**A frame with none behind it waits for a rebuild** from the right contents until its deadline, and is
`ok` if there's time for it. That's so whichever frame started the rebuild and whatever failed before,
unless it follows a `late` frame (below). After two crashes or failures in a row, in rebuilds or
comparisons, a frame waits only until the next one begins to arrive.

**Frames don't pile up behind a library that's out.** A frame may wait for it until its deadline.
Once one has been `late`, the rest are `late` at once until the library is ready again, and the
overdue answer is dropped. Nor do rebuilds that keep failing hold them up. But while the library
meets its deadlines, every good frame is answered, so a camera that's faster than the bridge still
builds a backlog, and its `ok` masks grow old.

**Standard error** gets a line when a crash begins an outage. If rebuilds fail, it gets one with the
file's name and the reason, which is given again only when the reason changes or in a new outage.

    floorbridge: the library crashed
    floorbridge: the library can't be rebuilt: floor.txt: No such file or directory

A slow or stalled standard error never holds up a mask, and messages that it can't take are dropped.
But if it's standard output too, as with `2>&1`, a mask may wait its turn behind a message.

## Changing and naming the background file

To change the file, write the new one under another name, rename it over the old, and restart the
bridge. A start during the rename learns one whole file, the old or the new, and rebuilds then need
that one.

Only a restart takes up a new background. If the library crashes while the file differs from what
was learned at the start, frames are `down`, and standard error says that the file has changed. They
are `ok` again once the old contents are back.

The file's name needn't be UTF-8, and may be a link. These are refused, with exit code 2:

- a name with a line break in it, even in one of its folders;
- a file in the system's device folders, which are /dev (including /dev/shm), /proc and /sys;
- a file that isn't saved in any folder, such as the pipe from `<(cat floor.txt)`, since the library
  couldn't be rebuilt from it;
- a link that's changed to lead elsewhere in the start's first milliseconds. Just start again.

## Exit codes

| Code | Meaning |
|-|-|
| 0 | The input has ended. |
| 2 | An option is wrong, the background file is bad, or the input can't be read. |
| 3 | A mask couldn't be written. |
| 101 | The library crashed while it first loaded the file. Or its parent process, the supervisor that restarts it, was killed, which gives no message. |

The bridge doesn't wait for a hung library before it exits.

## What's proved

These hold for any input, whatever the library answers, and if it doesn't answer at all.

- **Each frame gets its own mask.** The nth line of output has the number n, and is for the nth line
  of input. If the bridge reads all of its input and exits with 0, every line has had exactly one
  mask, even a last one that was cut off. Apart from `--help`, nothing else goes to standard output.
- **A cell is free only if the library said so about that same frame.** So with no answer from the
  library, every cell is occupied. It's the same in every mask that isn't marked `ok`.
- **An `ok` mask is the library's answer with its holds and margins, and nothing more.** A cell is
  occupied exactly when it's within the margin of one that the library called occupied, in this frame
  or in the last `--hold` `ok` frames before it. That other cell may be outside the window.
- **Every mask of a run covers just the window,** which is the whole grid without `--window`. A window
  is refused, and nothing is published, exactly when it goes beyond the grid.
- **Each line of output is well formed.** It has four fields, and gives the window's size. Its mask
  has one bit for each of the window's cells, in row order, with no spare byte. Unused bits are 0.
- **A bad frame never reaches the library,** and has every cell occupied. A frame is good exactly when
  it has the grid's size, a depth from 0 to 65535 for each cell, and its line end.
- **A good frame goes to the library with its depths in order,** unless the bridge counts the library
  as out, or the rebuild for that frame fails. If a well-formed mask comes back before the bridge
  stops waiting, the frame is `ok`.
- **Nothing goes out of range or overflows** in splitting the input, reading a frame, adding holds and
  margins, cutting out the window or making a mask's line.

## Where the proofs stop

- **At the library.** Nothing is proved about the C code, including that it reports the right grid,
  puts cells in row order and frees only dropouts and those that match the background. The proofs
  trust Stet's runtime to give each call its own answer, and to rebuild the model after a crash.
- **At the deadline and outages.** It's only tested that the bridge stops waiting at the deadline and
  drops the overdue answer, when it counts the library as out or as ready again, and how long a frame
  waits for a rebuild.
- **At time and memory.** The proofs don't say how old a mask is when it's published, even an `ok`
  one, or that the bridge keeps running. A line that never ends would use up its memory.
- **At joining the parts.** It's only tested that the options are read correctly, that they and the
  grid's size are passed to the right places, and that no frame is handled twice. Error messages
  and exit codes aren't proved either.

## What's only checked or tested

The size of each mask that the library returns is checked on every call. These are only tested:

| What | How |
|-|-|
| The library's answers | test/learning.py compares them with a plain version of the rules above, and test/worked.py with worked examples. |
| Dropouts, and the three options together | test/options.py compares them with a plain version, also through crashes, failed rebuilds and stalls. test/worked.py has examples, and test/library.sh tries every 3x3 frame for a freed person. |
| A window's text, and windows with the other options | src/window.tests and src/main.tests try malformed ones. test/options.py compares masks with the plain version, also through crashes and stalls, and test/worked.py has examples. |
| 30 frames a second at 640x480, and memory that doesn't grow with the hold | slow/rate.py, which is run by hand, times the costliest frames. test/costs.py checks that large values take no more time or memory than small ones, and that a window adds little time. |
| The library's use of memory | test/library.sh runs it under sanitizers, with damaged files and failed allocations, and checks its SHA-256. |
| Carrying on after a crash | test/crashes.py kills the real library under the built program, even again and again in one rebuild. |
| That a crash never changes an `ok` mask | test/contents.py changes what the file holds at random. A rebuild compares its SHA-256 with the start's. |
| Which file a rebuild reads | test/rebuilds.py changes the files, links and folders around it at random. |
| A long hang, and the masks around it | test/hangs.py stops the library under a stream of frames that all differ. |
| That frames don't pile up, and are answered again after an outage | src/outages.tests draws outages and frame rates in simulated time. test/backlogs.py takes the real library out at 640x480 and 30 frames a second, and wants no mask older than 0.25 s. |
| That a frame with none behind it waits for a rebuild | src/outages.tests draws crashes, refused rebuilds and the times of frames. |
| That standard error never delays or changes a mask | test/slow_stderr.py draws outages under full, slow, stopped and closed pipes, sockets and terminals, and with `2>&1`. A log file on a stalled disk isn't tested. |
| What's logged in an outage | test/logs.py changes the file at random, and checks the whole log. |
| Starts, and the file's name | test/starts.py replaces the file and its links during starts. test/names.py draws names from all bytes, and tries pipes and open files. |
| The deadline, and its default | src/outages.tests checks it to the millisecond in simulated time, and test/deadlines.py on the real clock. |
| Exit codes, even with the library hung | src/main.tests, test/run.sh and test/exits.py check them. |
| Which status a fault gets, and that a mask doesn't wait for the next frame | src/bridge.tests, test/frames.py and src/main.tests try them. |
