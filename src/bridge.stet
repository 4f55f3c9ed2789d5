// Decides what to publish for each frame. Only an answer from the library can free a cell.
must only panic explicitly

import runtime
import tasks
import ./background { Background, Model }
import ./frame { Frame }
import ./grid { Grid }
import ./health { Health, Readiness }
import ./mask { Mask, is_mask_for, is_set }
import ./messages
import ./report { Fault, Report }
import ./trouble { Outage, Trouble }

// Without this, a library that crashes as soon as it starts would take up a whole core.
const pause_between_crashes = 10ms

// The library has until `deadline` to answer for a frame, which includes any time that it spends
// being rebuilt. The rebuild carries on after that, and a late answer is dropped. Later frames
// don't wait for either.
pub type Bridge {
  model: Model,
  file: LogLine,
  pub readonly grid: Grid,
  deadline: Duration,
  dropout: u16,
}

// `file` is the background file's name, for messages.
pub fn Bridge.new(take model: Model, file: LogLine, deadline: Duration, dropout: u16) -> Bridge {
  grid = model.grid()
  Bridge { model, file, grid, deadline, dropout }
}

fn Bridge.tell(self, troubles: [Trouble]) {
  for next in troubles {
    if Outage.note(next) { messages.say(next.message(@file)) }
  }
}

// Says why the latest wait for the library ended in a panic.
fn Bridge.diagnose_stop(self) -> Readiness {
  answer = tasks.isolated(() => Background.refused_rebuild()) catch tasks.StopReport(_) {
    :ok(none)
  }

  match answer {
    :ok(some(rebuild)) => {
      @tell(trouble.shown_by(rebuild))
      :failed
    }
    :ok(none) => {
      @tell([:crashed])
      :crashed
    }
    :malformed => :failed
    :timed_out | :canceled => :late
  }
}

// Waits until the library is idle, which rebuilds it if it has crashed.
fn Bridge.try_library_once(self) -> Readiness {
  answer = tasks.isolated(() => @model.wait_until_idle()) catch tasks.StopReport(_) {
    return @diagnose_stop()
  }

  if answer is :ok(some(rebuild)) {
    @tell(trouble.shown_by(rebuild))
    Outage.note_rebuilt()
  }

  match answer {
    :ok(_) => :ready
    :malformed => :failed
    :timed_out | :canceled => :late
  }
}

// One crash doesn't show that rebuilds are failing. The library even ends its own process, to be
// granted a file that was replaced. The runtime only sometimes starts such a rebuild again.
fn Bridge.try_library(self) -> Readiness {
  var readiness = @try_library_once()
  if readiness is :crashed { readiness = @try_library_once() }
  if readiness is :crashed { @tell([:lost_rebuilds]) }
  readiness
}

// Waits for the library when a frame no longer does. It runs beside the frames until it's canceled.
pub fn Bridge.watch(self) {
  while health.wait_for_check_to_start() { Health.note(@try_library()) }
}

// Waits until the library is ready, or has refused a rebuild that began after this frame came. It
// starts one more after each that crashes.
fn see_rebuild_through() {
  // An earlier frame's rebuild may fail just because it read the file before that was put back.
  if not health.wait_for_check_to_end() { return }

  while Health.try_again() and health.wait_for_check_to_end() and Health.keeps_crashing() {
    if tasks.sleep(pause_between_crashes) is not :woke { break }
  }
}

// Even a quick failure may be slower than the camera, so while rebuilds keep failing, a frame waits
// for them only until the next one comes.
fn retry_rebuild(wait_for_next_frame: fn()) {
  tasks.cancel_when(wait_for_next_frame, () => see_rebuild_through())
  if tasks.deadline_left() == 0s and Health.is_checking() { Health.note_late() }
}

// Fails unless the library is ready, or is rebuilt in time. A comparison would start a rebuild too,
// but then a crash in one couldn't be told from a crash in the other.
fn Bridge.wait_for_library(self, wait_for_next_frame: fn()) {
  if Health.fault() is none {
    readiness = @try_library()
    if readiness is :ready { return }  // Only an answer ends a run of failures.
    Health.note(readiness)
    if readiness is :failed { fail Fault.down }
  }

  if Health.fault() == :down { retry_rebuild(wait_for_next_frame) }
  if Health.fault() is some(fault) {
    _ = tasks.yield_now()  // Input that never has to be waited for would keep `watch` from running.
    fail fault
  }
}

// A crash, a failed rebuild and a mask of the wrong size are all panics, which end only this task.
fn Bridge.compare_isolated(self, frame: Frame, time_left: Duration) -> Background.compare
    fails tasks.StopReport {
  claim if succeeds { Background.compare(_, frame, @dropout) returned result }

  tasks.isolated(() => tasks.limit_waits(time_left, () => @model.compare(frame, @dropout)))
}

fn Bridge.ask_library(self, frame: Frame, wait_for_next_frame: fn()) -> Mask {
  time_left = tasks.limit_waits(@deadline, () => {
    @wait_for_library(wait_for_next_frame)
    tasks.deadline_left()
  })

  answer = @compare_isolated(frame, time_left) catch tasks.StopReport(_) {
    // A mask's size is checked by a guard, which is another kind of stop.
    @tell([if runtime.last_stop()?.kind == "Panic" { :lost_comparison } else { :wrong_mask_size }])
    Health.note_stop()
    fail Fault.down
  }

  if answer is :timed_out | :canceled {
    Health.note_late()
  } else {
    Health.note_ready()
    Outage.end()
  }

  match answer {
    :ok(bytes) => Mask.of(@grid, bytes) else fail Fault.bad_answer
    :failed(_) => fail Fault.wrong_size
    :malformed => fail Fault.bad_answer
    :timed_out | :canceled => fail Fault.late
  }
}

// Takes one line of input, with its line end. `watch` has to be running meanwhile.
pub fn Bridge.assess(self, line: [u8], wait_for_next_frame: fn()) -> Report {
  claim result.mask.grid == @grid

  // A cell is free only if the library said so during this call, about this line's frame.
  claim every cell in 0..@grid.cell_count() {
    is_set(result.mask.bytes, cell)
      or any Background.compare(_, asked, _) returned :ok(bytes) {
        Frame.parse(line, @grid) returned asked and not is_set(bytes, cell)
      }
  }

  // A mask that's marked ok is exactly the library's answer.
  claim if result.fault is none { Background.compare returned :ok(result.mask.bytes) }

  // The library is asked once at most, so a frame can't wait for several deadlines.
  claim Background.compare.calls.size <= 1

  // A good frame is offered unless the library is out, or its rebuild for this frame has failed.
  // A good answer that's in time is used.
  claim if Frame.parse(line, @grid) returns _ {
    Bridge.compare_isolated called
      or Health.fault returned some(_)
      or Bridge.try_library returned :failed
  }

  claim every Bridge.compare_isolated(_, _, _) returned answer {
    if answer is :ok(bytes) and is_mask_for(@grid, bytes) { result.fault is none }
  }

  claim if Frame.parse failed _ {
    result.mask.is_all_occupied() and Background.compare never called
  }

  frame = Frame.parse(line, @grid) catch rejection {
    return match rejection {
      :unreadable => Report.failed(:unreadable, @grid)
      :wrong_size => Report.failed(:wrong_size, @grid)
    }
  }

  mask = @ask_library(frame, wait_for_next_frame) catch fault { return Report.failed(fault, @grid) }
  Report.answered(mask)
}
