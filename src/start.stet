// Learns the background for the first time.
must only panic explicitly

import glue
import grants
import io
import reopen
import system
import tasks
import ./background { Background, Learned, Model, NotGranted }

// A file's time of change may be no finer than this, and its inode may be used again.
const clock_tick = 10ms

const line_break = "the library's sandbox can't be given a name with a line break in it"
const in_no_folder = "it isn't saved in any folder, so the library couldn't be rebuilt from it"

const never_granted =
  "the library's sandbox can't open it, as when a link is changed during the start"

pub type StartFailure = refused(Text) | lost_load

pub table StartFailure.exit_code(self) -> u8 {
  :refused(_) => 2
  :lost_load  => 101  // This is the runtime's own exit code for a panic.
}

// `file` is the background file's name.
pub fn StartFailure.message(self, file: LogLine) -> LogLine {
  match self {
    :refused(reason) => "{file}: {system.unquoted_line(reason)}"
    :lost_load => "the library crashed while it loaded {file}"
  }
}

// As with a pipe from the shell, or a file that's open but has been removed. One that's replaced
// just then can seem so too, which is why this looks twice.
fn is_in_no_folder(file: Path) -> Bool fails io.Error {
  before = io.stat(file) else return false
  _ = io.real_path(file) catch io.Error { reason: :missing, .. } {
    return io.stat(file) is some(after) and after.is_same_file(before)
  }

  false
}

// The library would give the wrong reason for these. In its process, a name such as /dev/fd/63
// means another file, or none. Anything else that's wrong is left for it to find.
fn check_name(file: Path) fails StartFailure {
  if file.display().has('\n') { fail StartFailure.refused(line_break) }
  if (is_in_no_folder(file) catch _ { false }) { fail StartFailure.refused(in_no_folder) }
}

fn try_to_learn(file: Path, tolerance: u16) -> Learned fails StartFailure | NotGranted {
  tasks.isolated(() => Background.learn(grants.readable(file), tolerance)) catch failure {
    match failure {
      glue.LibraryError(e) => fail StartFailure.refused(e.message)
      tasks.StopReport(_) => fail StartFailure.lost_load
      NotGranted(e) => fail e
    }
  }
}

// A file that's replaced as the library starts needs a new process. If that isn't granted the very
// same file either, no other would be.
fn learn(file: Path, tolerance: u16) -> Learned fails StartFailure {
  var last_found: NotGranted? = none
  loop {
    return try_to_learn(file, tolerance) catch NotGranted(found) {
      if last_found == found { fail StartFailure.refused(never_granted) }
      last_found = found
      tasks.isolated(() => Background.end_process()) catch tasks.StopReport(_) {}
      _ = tasks.sleep(clock_tick)
      continue
    }
  }
}

// After a crash, the model's next use starts a new library and loads the file again.
pub fn load_model(file: Path, tolerance: u16) -> Model fails StartFailure {
  check_name(file)
  learned = learn(file, tolerance)
  reopen.after_crash(() => Model.load(learned)) catch e { fail StartFailure.refused(e.message) }
}
