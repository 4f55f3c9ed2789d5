// These tests call the real C code, in its sandbox.

fn load(file: grants.Readable, tolerance: u16 = 50) -> Model {
  Model.load(Background.learn(file, tolerance))
}

// The aisle has a rack along its first row, and a pallet in its last cell.
fn load_aisle(tolerance: u16 = 50) -> Model {
  load(grants.readable("testdata/aisle.txt"), tolerance)
}

test "the grid's size comes from the saved file" {
  expect load_aisle().grid() == Grid { width: 4, height: 3 }
}

test "a file with no scans is refused" {
  expect load(grants.readable("testdata/empty.txt")) fails glue.LibraryError {
    message: "the file has no scans",
  }
}

test "scans of different sizes are refused" {
  expect load(grants.readable("testdata/two_sizes.txt")) fails glue.LibraryError {
    message: "line 2: the size isn't the same as the first scan's",
  }
}

test "a file that was cut off in its last depth is refused" {
  message = "line 2: the line has no end, so the file may have been cut off"
  expect load(grants.readable("testdata/cut_off.txt")) fails glue.LibraryError(error)
    and error.message == message
}

const aisle = Grid { width: 4, height: 3 }

// The median of each cell's three readings. Someone stood in cell 5 during the second scan.
const aisle_background: [u16] = [
  1000, 1000, 1000, 1000,
  3000, 2994, 3000, 3000,
  3000, 3000, 3000, 2400,
]

fn aisle_with(cell: Int, depth: u16) -> Frame {
  var depths = copy aisle_background
  depths[cell] = depth
  Frame { grid: aisle, depths }
}

test "racks and pallets are background, and a person isn't" {
  model = load_aisle()
  expect model.compare(Frame { grid: aisle, depths: aisle_background }, 0) == :ok([0, 0])
  expect model.compare(aisle_with(6, 1250), 0) == :ok([0b0000_0010, 0])
  expect model.compare(aisle_with(11, 1250), 0) == :ok([0, 0b0001_0000])
}

test "someone who was in one of the scans is still seen in the same place" {
  expect load_aisle().compare(aisle_with(5, each(1300, 2000, 2433)), 0) == :ok([0b0000_0100, 0])
}

test "a depth may be off by the tolerance in either direction, and no more" {
  model = load_aisle()
  expect model.compare(aisle_with(0, each(950, 1050)), 0) == :ok([0, 0])
  expect model.compare(aisle_with(0, each(949, 1051)), 0) == :ok([0x80, 0])
}

test "a cell with no reading is occupied, however wide the tolerance is" {
  expect load_aisle(65_535).compare(aisle_with(0, 0), 0) == :ok([0x80, 0])
}

test "a dropout frees a missing reading, but never a real one or one with no background" {
  dropout: u16 = each(1, 65_535)
  expect load_aisle().compare(aisle_with(each(0..12), 0), dropout) == :ok([0, 0])
  expect load_aisle().compare(aisle_with(0, each(1, 949)), dropout) == :ok([0x80, 0])
  expect load_aisle(0).compare(aisle_with(0, 0), dropout) == :ok([0xff, 0xf0])
}

test "a cell whose scans disagree is always occupied" {
  expect load_aisle(0).compare(Frame { grid: aisle, depths: aisle_background }, 0)
    == :ok([0xff, 0xf0])
}

test "the library refuses a frame of another size" {
  grid =
    each(Grid { width: 3, height: 4 }, Grid { width: 4, height: 2 }, Grid { width: 9, height: 3 })
  frame = Frame { grid, depths: List.filled(grid.cell_count(), u16(3000)) }
  expect load_aisle().compare(frame, 0) == :failed(WrongSize {})
}

test "exactly the cells that moved too far are marked" (offsets: [i8; 12]) {
  depths = List.filled_by(12, cell => u16(Int(aisle_background[cell]) + offsets[cell]))
  :ok(bytes) =
    load_aisle().compare(Frame { grid: aisle, depths }, 0) else panic("there was no mask")

  bits = bytes.map(byte => byte.to_radix(2, 8)).join("")
  expected = offsets.map(offset => if Int(offset).abs() > 50 { "1" } else { "0" }).join("")
  expect bits == "{expected}0000"
}
