// The C library in floorbg/, which runs in a process of its own. background.c answers the port.
import glue
import grants
import ./frame { Frame }
import ./grid { Grid }

// The learned background, which stays in the library's memory.
pub foreign type Model

// `real_path` is where the name led at the start, and is absolute, with no links in it. The
// library's sandbox lets it read only that place, even if the name later leads somewhere else.
pub data SavedFile { name: Text, real_path: List<u8> }

pub data WrongSize {}

pub port Background {
  locate(file: grants.Readable) readonly -> SavedFile fails glue.LibraryError

  // Depths that are no more than `tolerance` millimeters apart count as the same.
  Model.load(file: SavedFile, tolerance: u16) -> Model fails glue.LibraryError

  Model.grid(self) readonly -> Grid

  // Returns a bit for each cell, which is set if that cell differs from the background.
  Model.compare(self, frame: Frame) readonly within forever -> ok(List<u8>) | failed(WrongSize)
    guarded claim if result is :ok(bytes) { bytes.size == frame.grid.mask_size() }
}
