// Remembers between frames whether the library is out, so that they don't pile up behind it.
must only panic explicitly

import tasks
import ./outcome { Outcome }
import ./report { Fault }
import ./trouble { Told, Trouble }

const changed = tasks.Notify.new()

pub shared port Health = History { fault, is_watching, keeps_crashing, note, start_retry }

// The run of failures so far. The first may have been a crash, which the next call will mend, so it
// takes two to know that rebuilds are failing. They're `crashing` if the latest were lost with
// their process, and not refused.
type Failures = zero | one | several | crashing

// What `Library.watch` is waiting for, if anything.
type Watch = idle | overdue_call | retry

// A run of failures may end before the outage does, since frames have to be let through to the
// library before it can answer for one. So `told` can outlast `failures`.
pub type History { failures: Failures = :zero, watch: Watch = :idle, told: Told = Told() }

pub fn History.new() -> History { History {} }

// What a frame gets in place of an answer, or none if the library should be asked.
pub fn History.fault(self) -> Fault? {
  if @watch is :overdue_call { return :late }
  if @failures is :several | :crashing { :down } else { none }
}

pub fn History.is_watching(self) -> Bool { @watch is not :idle }

pub fn History.keeps_crashing(self) -> Bool { @failures is :crashing }

// Every outcome is recorded here. It returns the troubles that standard error hasn't been told of.
pub fn History.note(edit self, outcome: Outcome) -> List<Trouble> {
  match outcome {
    :answered => @settle(:zero)
    // A frame's own wait ends no run of failures, since its comparison may be what keeps failing.
    :ready(_) => if @is_watching() { @settle(:zero) }
    :lost_comparison | :wrong_mask_size | :refused(_) | :malformed =>
      @settle(if @failures is :zero { :one } else { :several })
    :lost_rebuild => {}
    :lost_two_rebuilds => @settle(:crashing)
    :late => @set_watch(:overdue_call)
  }

  @told.note(outcome)
}

// Has `Library.watch` try another rebuild.
pub fn History.start_retry(edit self) { @set_watch(:retry) }

// A call has ended, so there's nothing left to watch.
fn History.settle(edit self, failures: Failures) {
  @failures = failures
  @set_watch(:idle)
}

fn History.set_watch(edit self, watch: Watch) {
  if @watch == watch { return }
  @watch = watch
  changed.wake_all()
}

// These return false if they're canceled first.
pub fn wait_for_watch_to_start() -> Bool {
  tasks.may_wait() and changed.wait_until(forever, () => Health.is_watching())
}

pub fn wait_for_watch_to_end() -> Bool {
  changed.wait_until(forever, () => not Health.is_watching())
}
