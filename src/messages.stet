// Keeps standard error away from the thread that makes the masks, so that none ever waits for it. A
// task wouldn't do, since a write to another user's terminal, or to a file, can block its thread.
must only panic explicitly

import cores
import exec
import io
import net
import tasks
import unix

// Beyond this many, the oldest is dropped, since the latest says what's wrong now.
const max_unwritten = 100

// How long the program's exit waits for standard error to take the last messages.
const time_to_finish = 1s

const changed = tasks.Notify.new()

pub locked port Outbox = Mailbox {
  add,
  take_next,
  note_written,
  is_done,
  note_shared_stream,
  begin_mask,
  end_mask,
}

default Outbox = Mailbox {}

pub type Mailbox {
  unwritten: Deque<Text> = Deque(),
  is_writing: Bool = false,
  turn: Turn = :any_time,
}

// If standard error is standard output too, as with 2>&1, messages and masks have to take turns.
type Turn = any_time | messages | mask

pub fn Mailbox.add(edit self, take line: Text) {
  if @unwritten.size >= max_unwritten { _ = @unwritten.pop_front() }
  @unwritten.push_back(line)
  changed.wake_all()
}

pub fn Mailbox.take_next(edit self) -> Text? {
  if @turn is :mask { return none }
  line = try @unwritten.pop_front()
  @is_writing = true
  line
}

pub fn Mailbox.note_written(edit self) {
  @is_writing = false
  changed.wake_all()
}

pub fn Mailbox.is_done(self) -> Bool { @unwritten.is_empty() and not @is_writing }

pub fn Mailbox.note_shared_stream(edit self) { @turn = :messages }

// Returns false if the mask has to wait, which is only on a stream that would hold it up anyway.
pub fn Mailbox.begin_mask(edit self) -> Bool {
  claim if old @turn is :any_time { result and @turn is :any_time }

  if @turn is :any_time { return true }
  if @is_done() { @turn = :mask }
  @turn is :mask
}

pub fn Mailbox.end_mask(edit self) {
  if @turn is not :mask { return }
  @turn = :messages
  changed.wake_all()
}

// Keeps messages out of the middle of the mask that `write` writes.
pub inline fn keep_out_of(write: fn() fails io.Error) fails io.Error {
  _ = changed.wait_until(forever, () => Outbox.begin_mask())
  write() catch e {
    Outbox.end_mask()
    fail e
  }

  Outbox.end_mask()
}

// Leaves a line for the Writer, and never waits.
pub fn say(message: LogLine) { Outbox.add("floorbridge: {message}\n") }

// Like `io.report`.
pub fn report(exit_code: u8, message: LogLine) -> u8 {
  claim result == exit_code

  say(message)
  exit_code
}

// `stream` is none if standard error couldn't be taken over, as on a simulated machine.
pub type Writer { stream: net.ConnId? }

// For each crash and each failed rebuild, the runtime writes to standard error on the thread that
// called the library, and waits for it. Closing one handle to the stream sends all of that, and
// `Log` too, to /dev/null, while a handle that was opened before still works.
pub fn take_over_stderr() -> Writer {
  if (io.is_same_file("/dev/stdout", "/dev/stderr") catch _ { false }) {
    Outbox.note_shared_stream()
  }

  :ok(kept) = Exec.standard_stream(:error) else return Writer { stream: none }
  if Exec.standard_stream(:error) is :ok(other) { Net.close(other.into_owner()) }
  Writer { stream: kept }
}

// Writes each message as it comes, until the program quits. A write that fails is ignored, since
// there's nowhere left to report it.
pub fn Writer.keep_writing(self) {
  while changed.wait_for_item(() => Outbox.take_next()) is :ok(line) {
    if @stream is some(stream) { _ = Net.write(stream, line) } else { _ = Stderr.write(line) }
    Outbox.note_written()
  }
}

fn quit(exit_code: u8) -> never {
  _ = changed.wait_until(time_to_finish, () => Outbox.is_done())
  tasks.quit(exit_code)
}

// `cores.each` makes call 0 on the caller's thread, and starts a thread for each of the others,
// even on a machine with one core. Call 0 returns at once, which leaves this thread to its other
// tasks. Only main's own task may call this, and in a `tasks.all` that's the first function.
inline fn on_another_thread(work: concurrent fn()) {
  cores.each(2, call_number => if call_number == 1 { work() })
}

// Runs `program` on another thread, since the stream can't leave this one, and writes messages
// meanwhile. Then it quits with that exit code.
pub fn Writer.run_and_quit(self, program: concurrent fn() -> u8) -> never {
  _ = tasks.all(() => on_another_thread(() => quit(program())), () => @keep_writing())
  panic("the program has quit")
}
