// floorbridge [--tolerance MM] [--deadline TIME] [--dropout CELLS] [--hold FRAMES]
//   [--margin CELLS] [--window WIDTHxHEIGHT+COLUMN+ROW] BACKGROUND
//
// Reads depth frames from standard input, and publishes a mask for each on standard output.
import cli
import exec
import io
import system
import tasks
import ./background { Background }
import ./bridge { Bridge }
import ./clearance { Clearance }
import ./frame { Frame }
import ./health { Health, History }
import ./library { Library }
import ./lines { lines_of, read_line, wait_for_line }
import ./mask { is_mask_for, is_set }
import ./messages { Writer }
import ./report { Report, read_published }
import ./start
import ./window { Window }

// Apart from --help, all input and output goes through one call of publish_frames, so its claims
// are about the whole run.
claim never uses Stdout except [publish_frames, cli.read, cli.report]
claim never uses Stdin except [publish_frames, io.stdin]
claim before Exec.standard_stream(stream) { stream == :error }
claim before publish_frames(_, _, _, _) { publish_frames never called }

// Reads a depth frame from each line of input, and prints which cells of the floor are occupied.
data Options {
  background: cli.File,        // scans of the empty floor, with one on each line
  tolerance: u16 = 50,         // how many millimeters a depth may differ from the background
  deadline: Deadline = 100ms,  // how long to wait for the library, before every cell is occupied
  dropout: u16 = 0,            // the largest patch of missing readings that counts as free
  hold: u16 = 0,               // how many more ok frames an occupied cell stays occupied for
  margin: u16 = 0,             // how many cells around an occupied or held one are occupied too
  window: Window?,             // the part of the grid to publish, in place of all of it
}

type Deadline = Duration where it > 0s, "has to be more than 0"

Options is cli.Cli {
  background as "BACKGROUND",
  tolerance as "--tolerance MM",
  deadline as "--deadline TIME",
  dropout as "--dropout CELLS",
  hold as "--hold FRAMES",
  margin as "--margin CELLS",
  window as "--window WIDTHxHEIGHT+COLUMN+ROW"
}

type Failure = read_failed(io.Error) | write_failed(io.Error)

spec fn ok_answer(assessed: Report?) -> List<u8>? {
  report = try assessed
  if report.fault is none { report.mask.bytes } else { none }
}

// The library's answer for each ok frame so far, within the call whose claim this is used in.
spec fn ok_answers() -> [List<u8>] {
  Bridge.assess.calls.filter_map(call => ok_answer(call.result))
}

// Each mask is written at once, so that none waits in a buffer for the next frame.
fn publish_frame(
  bridge: Bridge,
  edit clearance: Clearance,
  window: Window,
  frame_number: Int,
  line: [u8],
  wait_for_next_frame: fn(),
) {
  proved require clearance.grid == bridge.grid and window.fits(bridge.grid)
  claim clearance.grid == old clearance.grid
  claim clearance.hold == old clearance.hold and clearance.margin == old clearance.margin
  claim before io.write_stdout(text) {
    any Bridge.assess(_, assessed, _) returned report {
      assessed == line
        and any Clearance.apply(_, given) returned whole {
          given == report and text == window.crop(whole).line(frame_number).bytes
        }
    }
  }

  // The same rules, as the planner sees them in the text that it's sent.
  claim before io.write_stdout(text) {
    read_published(text) is some(published)
      and published.number == signed_decimal(frame_number)
      and published.size
        == signed_decimal(window.size.width) + ['x'] + signed_decimal(window.size.height)
      and is_mask_for(window.size, published.mask)
      and every cell in 0..window.size.cell_count() {
        is_set(published.mask, cell)
          or any Background.compare(_, asked, _) returned :ok(answer) {
            Frame.parse(line, bridge.grid) returned asked
              and not is_set(answer, window.place(bridge.grid, cell))
          }
      }
  }

  // An ok mask is the window's part of the library's answer with its holds and margins, and nothing
  // more. Those come from anywhere in the grid.
  claim before io.write_stdout(text) {
    read_published(text) is some(published)
      and if published.status == "ok".bytes {
        any Background.compare(_, _, _) returned :ok(answer) {
          every cell in 0..window.size.cell_count() {
            is_set(published.mask, cell)
              == (old clearance).covers(answer, window.place(bridge.grid, cell))
          }
        }
      }
  }

  // Holds come from the answer for each ok frame, and from nothing else.
  claim clearance.answers == old clearance.answers + ok_answers()

  claim if succeeds {
    io.write_stdout.calls.size == 1 and io.write_stdout never failed
  }

  claim never uses Stdout except [io.write_stdout]

  // The window comes last, since someone just outside it has a margin that reaches in.
  report = window.crop(clearance.apply(bridge.assess(line, wait_for_next_frame)))
  mask_line = report.line(frame_number)
  messages.keep_out_of(() => io.write_stdout(mask_line)) catch e { fail Failure.write_failed(e) }
}

fn publish_frames(
  bridge: Bridge,
  edit clearance: Clearance,
  window: Window,
  edit input: io.Reader,
) {
  proved require window.fits(bridge.grid)
  proved require clearance.grid == bridge.grid and clearance.answers.size == 0
  proved require input.position() == 0 and input.end == system.no_limit
  claim never uses Stdout except [publish_frame]
  claim never uses Stdin except [read_line, wait_for_line]

  // Every mask of the run is for the same window.
  claim before publish_frame(_, _, given, _, _, _) { given == window }

  // Whatever the input holds, the nth mask is numbered n, and is for its nth line.
  claim before publish_frame(_, _, _, number, line, _) {
    number == publish_frame.calls.size + 1 and every contents: List<u8> {
      if io.holds(old input.name, contents) { lines_of(contents).get(number - 1) == line }
    }
  }

  // Each frame's holds come from all the ok frames before it, whatever has happened between them.
  claim before publish_frame(_, given, _, _, _, _) {
    given.hold == old clearance.hold
      and given.margin == old clearance.margin
      and given.answers == ok_answers()
  }

  // No line is left without its mask.
  claim if succeeds {
    publish_frame never failed and every contents: List<u8> {
      if io.holds(old input.name, contents) { publish_frame.calls.size == lines_of(contents).size }
    }
  }

  var frame_number = 0
  while (read_line(edit input) catch e { fail Failure.read_failed(e) }) is some(line) {
    invariant clearance.answers == ok_answers()
    invariant frame_number == publish_frame.calls.size
    invariant every contents: List<u8> {
      if io.holds(input.name, contents) {
        input.position() <= contents.size
          and frame_number <= lines_of(contents).size
          and lines_of(contents)[frame_number..] == lines_of(contents[input.position()..])
      }
    }

    frame_number += 1
    publish_frame(
      bridge,
      edit clearance,
      window,
      frame_number,
      line,
      () => wait_for_line(edit input),
    )
  }
}

// Returns the exit code.
fn run(bridge: Bridge, options: Options) -> u8 {
  claim (result == 0) == (publish_frames returned _)

  // The window is the one that was asked for, or else the whole grid.
  claim before publish_frames(_, _, given, _) {
    given == (options.window else Window { size: bridge.grid, column: 0, row: 0 })
  }

  // Nothing is published just when that has a column or a row beyond the grid's last.
  claim (publish_frames never called)
    == (options.window is some(asked)
      and (asked.column + asked.size.width > bridge.grid.width
        or asked.row + asked.size.height > bridge.grid.height))

  window = options.window else Window.whole(bridge.grid)
  if not window.fits(bridge.grid) {
    message = "--window {window} isn't inside the {bridge.grid} grid"
    return messages.report(2, system.unquoted_line(message))
  }

  var input = io.stdin(), clearance = Clearance(bridge.grid, options.hold, options.margin)
  publish_frames(bridge, edit clearance, window, edit input) catch failure {
    return match failure {
      :read_failed(e) => messages.report(2, "{e}")
      :write_failed(e) => messages.report(3, "a mask wasn't published: {e}")
    }
  }

  0
}

fn main() -> u8 {
  // Nothing but `messages` can reach standard error once it has been taken over.
  claim never uses Log except [cli.read, cli.report, Writer.keep_writing]

  options = cli.read<Options>("floorbridge") catch e { return cli.report(e) }
  writer = messages.take_over_stderr()
  file: LogLine = "{options.background}"
  model = start.load_model(options.background.path(), options.tolerance) catch failure {
    writer.run_and_quit(() => messages.report(failure.exit_code(), failure.message(file)))
  }

  // Dropping the bridge, or returning, would wait for the library to free its model, and exit with
  // 101 if it's hung. The library has nothing to save, so the program quits with the model open.
  bridge = Bridge(Library { model, file }, options.deadline, options.dropout)
  writer.run_and_quit(() => {
    with Health = History() {
      tasks.cancel_when(() => run(bridge, options), () => bridge.library.watch())
    }
  })
}
