// The C library in floorbg/, which runs in a process of its own. background.c answers the port.
import glue
import grants
import ./grid { Grid }

// The learned background, which stays in the library's memory.
pub foreign type Model

pub port Background {
  // Depths that are no more than `tolerance` millimeters apart count as the same.
  Model.load(file: grants.Readable, tolerance: u16) -> Model fails glue.LibraryError

  Model.grid(self) readonly -> Grid
}
