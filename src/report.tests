const aisle = Grid { width: 4, height: 3 }

test "an answer is published as it is" {
  mask = Mask.of(aisle, [0x02, 0xa0]) else panic("that's a mask")
  expect Report.answered(mask).line(7) == "7 ok 4x3 02a0\n"
}

expect Report.failed(:wrong_size, aisle).line(12) == "12 wrong-size 4x3 fff0\n"
