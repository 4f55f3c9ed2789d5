import ./mask { Mask }

fn widened(width: u16, height: u16, bytes: [u8], margin: u16) -> List<u8> {
  mask = Mask.of(Grid { width, height }, bytes) else panic("that's a mask")
  Mask.of_cells(mask.grid, with_margin(mask.grid, mask.cells(), margin)).bytes
}

expect widened(8, 5, [0, 0, 0x10, 0, 0], 0) == [0, 0, 0x10, 0, 0]
expect widened(8, 5, [0, 0, 0x10, 0, 0], 1) == [0, 0x38, 0x38, 0x38, 0]
expect widened(8, 5, [0, 0, 0, 0, 0], 65_535) == [0, 0, 0, 0, 0]

test "a margin is cut off at the edges, and doesn't wrap to another row" {
  expect widened(8, 4, [0x01, 0, 0, 0], 2) == [0x07, 0x07, 0x07, 0]
  expect widened(8, 4, [0, 0, 0, 0x80], 2) == [0, 0xe0, 0xe0, 0xe0]
}

test "a margin sets no unused bit" { expect widened(3, 3, [0, 0x80], 65_535) == [0xff, 0x80] }
