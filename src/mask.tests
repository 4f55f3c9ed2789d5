expect Mask.all_occupied(Grid { width: 1, height: 1 }).bytes == [0x80]
expect Mask.all_occupied(Grid { width: 4, height: 2 }).bytes == [0xff]

// Rows aren't padded, so three rows of three cells take nine bits in a row.
expect Mask.all_occupied(Grid { width: 3, height: 3 }).bytes == [0xff, 0x80]

test "a mask with the right size and no stray bits is kept as it is" {
  expect Mask.of(Grid { width: 5, height: 2 }, [0x12, 0x40])?.bytes == [0x12, 0x40]
  expect Mask.of(Grid { width: 8, height: 1 }, [0x01])?.bytes == [0x01]
}

test "a mask that's too short or too long is refused" {
  expect Mask.of(Grid { width: 5, height: 2 }, List.filled(each(0, 1, 3), u8(0))) is none
}

test "a mask with any unused bit set is refused" {
  expect Mask.of(Grid { width: 5, height: 2 }, [0, u8(1) << each(0..6)]) is none
}
