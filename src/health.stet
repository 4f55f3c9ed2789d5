// Remembers between frames whether the library is out, so that they don't pile up behind it.
must only panic explicitly

import tasks
import ./report { Fault }

const changed = tasks.Notify.new()

pub shared port Health = History {
  fault,
  is_checking,
  keeps_crashing,
  note,
  note_late,
  note_ready,
  note_stop,
  try_again,
}

// How many calls in a row have been stopped. The first may have been a crash, which the next call
// will mend, so it takes two to know that rebuilds are failing. They're `crashing` if the latest
// was lost with its process, and not refused.
type Stops = zero | one | several | crashing

// How a wait for the library, and for any rebuild that it needs, came out.
pub type Readiness = ready | failed | crashed | late

// Why `Bridge.watch` is waiting for the library, if it is.
type Check = idle | overdue | retrying

pub type History { stops: Stops = :zero, check: Check = :idle }

pub fn History.new() -> History { History {} }

// What a frame gets in place of an answer, or none if the library should be asked.
pub fn History.fault(self) -> Fault? {
  if @check is :overdue { :late } else if @keeps_failing() { :down } else { none }
}

pub fn History.is_checking(self) -> Bool { @check is not :idle }

fn History.keeps_failing(self) -> Bool { @stops is :several | :crashing }

pub fn History.keeps_crashing(self) -> Bool { @stops is :crashing }

pub fn History.note(edit self, readiness: Readiness) {
  match readiness {
    :ready => @note_ready()
    :failed => @note_stop()
    :late => @note_late()
    :crashed => {
      @stops = :crashing
      @set_check(:idle)
    }
  }
}

pub fn History.note_late(edit self) { @set_check(:overdue) }

pub fn History.note_ready(edit self) {
  @stops = :zero
  @set_check(:idle)
}

pub fn History.note_stop(edit self) {
  @stops = if @stops is :zero { :one } else { :several }
  @set_check(:idle)
}

// Asks for another rebuild, and returns true, if they've been failing and none is under way.
pub fn History.try_again(edit self) -> Bool {
  if not @keeps_failing() or @is_checking() { return false }
  @set_check(:retrying)
  true
}

fn History.set_check(edit self, check: Check) {
  if @check == check { return }
  @check = check
  changed.wake_all()
}

// These return false if they're canceled first.
pub fn wait_for_check_to_start() -> Bool {
  tasks.may_wait() and changed.wait_until(forever, () => Health.is_checking())
}

pub fn wait_for_check_to_end() -> Bool {
  changed.wait_until(forever, () => not Health.is_checking())
}
