import ./background { Rebuild }

// How a call to the library came out.
pub type Outcome =
  // Of a comparison.
  | answered         // It came back in time, even if its answer can't be used.
  | lost_comparison  // The library crashed, or ran out of memory.
  | wrong_mask_size
  // Of a wait until the library is ready.
  | ready(Rebuild?)  // This holds the rebuild that it took, if any.
  | refused(Rebuild)
  | lost_rebuild       // The library's process ended, and the wait is about to be tried again.
  | lost_two_rebuilds  // It ended again in that second try.
  | malformed
  // Of either.
  | late
