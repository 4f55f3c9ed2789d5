const three_by_two = Grid { width: 3, height: 2 }

expect Frame.parse("3x2 0 1 2 3 4 65535\n", three_by_two).depths == [0, 1, 2, 3, 4, 65535]
expect Frame.parse(" 3x2\t1  2 3 4 5 006 \r\n", three_by_two).depths == [1, 2, 3, 4, 5, 6]

test "a frame of another size is rejected, even if it has as many cells" {
  line = each("2x3 1 2 3 4 5 6\n", "6x1 1 2 3 4 5 6\n", "3x1 1 2 3\n", "65535x65535 1\n")
  expect Frame.parse(line, three_by_two) fails :wrong_size
}

test "a frame with too few depths or too many is rejected" {
  line = each("3x2\n", "3x2 1 2 3 4 5\n", "3x2 1 2 3 4 5 6 7\n")
  expect Frame.parse(line, three_by_two) fails :wrong_size
}

test "a line that doesn't begin with a size is unreadable" {
  size = each("", "3", "3x", "x2", "3x2x1", "0x2", "3x65536", "+3x2", "3X2")
  expect Frame.parse("{size} 1 2 3 4 5 6\n", three_by_two) fails :unreadable
  expect Frame.parse("\n", three_by_two) fails :unreadable
}

test "a depth that isn't a number from 0 to 65535 is unreadable" {
  depth = each("-1", "+1", "1.5", "65536", "99999999999999999999999", "é", "1\0")
  expect Frame.parse("3x2 1 2 3 4 5 {depth}\n", three_by_two) fails :unreadable
}

test "a line that was cut off is unreadable" {
  line = "3x2 1 2 3 4 5 30000\n"
  expect Frame.parse(line[..each(0..line.size)], three_by_two) fails :unreadable
}

test "any depths read back as they were written" (depths: [u16; 6]) {
  written = depths.map(depth => "{depth}").join(" ")
  expect Frame.parse("3x2 {written}\n", three_by_two).depths == depths
}
