// Decides how long a frame waits for the library, and gets it rebuilt after a crash. Nothing here
// can free a cell.
must only panic explicitly

import tasks
import ./background { Background, Model }
import ./health { Health }
import ./messages
import ./outcome { Outcome }
import ./report { Fault }

// Without this, a library that crashes as soon as it starts would take up a whole core.
const pause_between_crashes = 10ms

// `file` is the background file's name, for messages.
pub data Library { model: Model, file: LogLine }

// Fails unless the library is ready for a frame, or is rebuilt before the caller's deadline. How
// long the frame waits depends on `Health.fault`:
//   none  It tries the library itself, which has until the deadline.
//   down  Rebuilds keep failing, and even a quick failure may be slower than the camera. So it has
//         them tried again, but waits only until the next frame comes.
//   late  An earlier call is still overdue, so it doesn't wait at all.
pub fn Library.wait_until_ready(self, wait_for_next_frame: fn()) {
  if Health.fault() is none {
    // A comparison would start a rebuild too, but then a crash in one couldn't be told from a crash
    // in the other.
    outcome = @try_to_get_ready()
    if outcome is :ready(_) { return }
    if outcome is :refused(_) | :malformed { fail Fault.down }
  }

  if Health.fault() == :down {
    tasks.cancel_when(wait_for_next_frame, () => retry_rebuilds())
    if tasks.deadline_left() == 0s and Health.is_watching() { @note(:late) }
  }

  if Health.fault() is some(fault) {
    _ = tasks.yield_now()  // Input that never has to be waited for would keep `watch` from running.
    fail fault
  }
}

// Has `watch` try rebuilds until one succeeds or is refused.
fn retry_rebuilds() {
  // An earlier frame's rebuild may be refused just because it read the file before that was put
  // back, so it doesn't count.
  if not health.wait_for_watch_to_end() { return }

  while Health.fault() == :down {
    Health.start_retry()
    if not health.wait_for_watch_to_end() { return }
    if not Health.keeps_crashing() { return }
    if tasks.sleep(pause_between_crashes) is not :woke { return }
  }
}

// Waits for the library when a frame can't stay to the end. It runs beside the frames until it's
// canceled.
pub fn Library.watch(self) {
  while health.wait_for_watch_to_start() { _ = @try_to_get_ready() }
}

// One lost rebuild doesn't show that they're failing, so it's tried again. The library even ends
// its own process, to be granted a file that was replaced, and the runtime only sometimes starts
// such a rebuild again.
fn Library.try_to_get_ready(self) -> Outcome {
  var outcome = wait_until_idle(@model)
  if outcome is :lost_rebuild {
    @note(outcome)
    outcome = wait_until_idle(@model)
    if outcome is :lost_rebuild { outcome = :lost_two_rebuilds }
  }

  @note(outcome)
  outcome
}

// This rebuilds the library if it has crashed. A rebuild panics whether it's refused or lost, so it
// takes a second call to learn which.
fn wait_until_idle(model: Model) -> Outcome {
  answer = tasks.isolated(() => model.wait_until_idle()) catch tasks.StopReport(_) {
    reason = tasks.isolated(() => Background.refused_rebuild()) catch tasks.StopReport(_) {
      :ok(none)
    }

    return match reason {
      :ok(some(rebuild)) => :refused(rebuild)
      :ok(none) => :lost_rebuild
      :malformed => :malformed
      :timed_out | :canceled => :late
    }
  }

  match answer {
    :ok(rebuild) => :ready(rebuild)
    :malformed => :malformed
    :timed_out | :canceled => :late
  }
}

// Records an outcome, and tells standard error whatever is news.
pub fn Library.note(self, outcome: Outcome) {
  for trouble in Health.note(outcome) { messages.say(trouble.message(@file)) }
}
