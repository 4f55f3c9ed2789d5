// floorbridge [--tolerance MM] [--deadline TIME] BACKGROUND
//
// Reads depth frames from standard input, and publishes a mask for each on standard output.
import cli
import grants
import io
import reopen
import system
import tasks
import ./background { Background, Model }
import ./bridge { Bridge }
import ./frame { Frame }
import ./mask { is_mask_for, is_set }
import ./report { read_published }

// Reads a depth frame from each line of input, and prints which cells of the floor are occupied.
data Options {
  background: cli.File,        // scans of the empty floor, with one on each line
  tolerance: u16 = 50,         // how many millimeters a depth may differ from the background
  deadline: Deadline = 100ms,  // how long to wait for the library, before every cell is occupied
}

type Deadline = Duration where it > 0s, "has to be more than 0"

Options is cli.Cli {
  background as "BACKGROUND", tolerance as "--tolerance MM", deadline as "--deadline TIME"
}

type Failure = read_failed(io.Error) | write_failed(io.Error)

// After a crash, the model's next use starts a new library and loads the file again.
fn load_model(options: Options) -> Model {
  file = grants.readable(options.background.path())
  reopen.after_crash(() => Model.load(file, options.tolerance))
}

// Keeps the line's end, since a frame without one was cut off.
fn read_line(edit input: io.Reader) -> List<u8>? {
  start = input.position()
  var line = try (input.read_until('\n') catch e { fail Failure.read_failed(e) })
  if input.position() - start > line.size { line.push('\n') }
  line
}

// Each mask is written at once, so that none waits in a buffer for the next frame.
fn publish_frame(bridge: Bridge, frame_number: Int, line: [u8]) {
  claim before io.write_stdout(text) {
    any Bridge.assess(_, assessed) returned report {
      assessed == line and text == report.line(frame_number).bytes
    }
  }

  // The same rules, as the planner sees them in the text that it's sent.
  claim before io.write_stdout(text) {
    read_published(text) is some(published)
      and published.number == signed_decimal(frame_number)
      and is_mask_for(bridge.grid, published.mask)
      and every cell in 0..bridge.grid.cell_count() {
        is_set(published.mask, cell)
          or any Background.compare(_, asked) returned :ok(answer) {
            Frame.parse(line, bridge.grid) returned asked and not is_set(answer, cell)
          }
      }
  }

  claim if succeeds {
    io.write_stdout.calls.size == 1 and io.write_stdout never failed
  }

  claim never uses Stdout except [io.write_stdout]

  report = bridge.assess(line)
  io.write_stdout(report.line(frame_number)) catch e { fail Failure.write_failed(e) }
}

fn publish_frames(bridge: Bridge) {
  claim never uses Stdout except [publish_frame]

  var input = io.stdin(), frame_number = 0
  while read_line(edit input) is some(line) {
    frame_number += 1
    publish_frame(bridge, frame_number, line)
  }
}

// Returns the exit code.
fn run(bridge: Bridge) -> u8 {
  publish_frames(bridge) catch failure {
    return match failure {
      :read_failed(e) => io.report(2, "floorbridge: {e}")
      :write_failed(e) => io.report(3, "floorbridge: a mask wasn't published: {e}")
    }
  }

  0
}

fn main() -> u8 {
  options = cli.read<Options>("floorbridge") catch e { return cli.report(e) }
  model = load_model(options) catch e {
    return io.report(2, "floorbridge: {options.background}: {system.unquoted_line(e.message)}")
  }

  // Dropping the bridge, or returning, would wait for the library to free its model, and exit with
  // 101 if it's hung. The library has nothing to save, so the program quits with the model open.
  bridge = Bridge(model, options.deadline)
  tasks.quit(run(bridge))
}
