// The C library in floorbg/, which runs in a process of its own. background.c answers the port.
import glue
import grants
import ./frame { Frame }
import ./grid { Grid }

// The learned background, which stays in the library's memory.
pub foreign type Model

// What the background was learned from at the start. `real_path` is where the name led, and is
// absolute, with no links in it. The library's sandbox lets it read only that place, even if the
// name later leads somewhere else. `digest` is the SHA-256 of what the file held.
pub data Learned { name: Text, real_path: List<u8>, digest: List<u8>, tolerance: u16 }
  where digest.size == 32

// The user may read the file, but the library's process may not, since the sandbox only grants the
// file that was in its place when that process started. The fields tell one file from another.
pub data NotGranted { inode: u64, changed_seconds: Int, changed_nanos: Int }

pub data WrongSize {}

// Why a rebuild learned nothing. A file that's `damaged` has changed too, since it was good at the
// start.
pub type Refusal = unreadable(Text) | changed | damaged

// How a rebuild came out, and whether the file's name no longer led to `real_path`.
pub data Rebuild { refusal: Refusal?, name_leads_elsewhere: Bool }

pub port Background {
  // Depths that are no more than `tolerance` millimeters apart count as the same.
  learn(file: grants.Readable, tolerance: u16) -> Learned fails glue.LibraryError | NotGranted

  // This panics, as a crash does, and the next call starts a new process.
  end_process()

  // Right after `learn`, this returns the model that was just learned. After a crash, it learns
  // that same model again, and fails if the file's contents have changed.
  Model.load(learned: Learned) -> Model fails glue.LibraryError

  // A call that panics doesn't say why. This returns the rebuild that the library's process has
  // just refused, and so none if the call was lost along with an earlier process.
  refused_rebuild() readonly within forever -> Rebuild?

  Model.grid(self) readonly -> Grid

  // Returns a bit for each cell, which is set if that cell differs from the background, or
  // can't be seen and isn't in a dropout of at most `dropout` cells.
  Model.compare(self, frame: Frame, dropout: u16) readonly within forever
    -> ok(List<u8>) | failed(WrongSize)
    guarded claim if result is :ok(bytes) { bytes.size == frame.grid.mask_size() }

  // Returns once any rebuild is done, and so is any comparison whose caller stopped waiting. The
  // result is the rebuild that made this model, until it has compared a frame.
  Model.wait_until_idle(self) readonly within forever -> Rebuild?
}
