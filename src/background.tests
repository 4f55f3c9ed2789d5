// These tests call the real C code, in its sandbox.

// The aisle has a rack along its first row, and a pallet in its last cell.
fn load_aisle(tolerance: u16 = 50) -> Model {
  Model.load(grants.readable("testdata/aisle.txt"), tolerance)
}

test "the grid's size comes from the saved file" {
  expect load_aisle().grid() == Grid { width: 4, height: 3 }
}

test "a file with no scans is refused" {
  expect Model.load(grants.readable("testdata/empty.txt"), 50) fails glue.LibraryError {
    message: "the file has no scans",
  }
}

test "scans of different sizes are refused" {
  expect Model.load(grants.readable("testdata/two_sizes.txt"), 50) fails glue.LibraryError {
    message: "line 2: the size isn't the same as the first scan's",
  }
}

test "a file that was cut off in its last depth is refused" {
  message = "line 2: the line has no end, so the file may have been cut off"
  expect Model.load(grants.readable("testdata/cut_off.txt"), 50) fails glue.LibraryError(error)
    and error.message == message
}
