fn window(text: Str) -> Window { Window.read(text) else panic("that's a window") }

expect Window.read("3x2+1+0") == Window { size: Grid { width: 3, height: 2 }, column: 1, row: 0 }
expect window("65535x65535+65535+65535").text() == "65535x65535+65535+65535"
expect window("03x02+00000000000000000000001+00").text() == "3x2+1+0"

test "any window reads back as it was written" (written: Window) {
  expect Window.read(written.text()) == written
}

test "a window has just four numbers" {
  text =
    each("", "3x2", "3x2+1", "3+1+0", "3x2+1+0+0", "3x2+1+0+", "3x2x1+1+0", "3X2+1+0", "3x2-1-0")
  expect Window.read(text) is none
}

test "each of a window's numbers is in plain digits, and at most 65535" {
  wrong = each("", "+1", "-1", "-0", " 1", "1 ", "1\n", "1.0", "1e1", "1_0", "0x1", "١", "65536")
  text = each("{wrong}x2+1+0", "3x{wrong}+1+0", "3x2+{wrong}+0", "3x2+1+{wrong}")
  expect Window.read(text) is none
}

test "a window can't be empty" { expect Window.read(each("0x2+1+0", "3x0+1+0")) is none }

test "a window fits up to the grid's edges, and no further" {
  grid = Grid { width: 5, height: 4 }
  for inside in ["5x4+0+0", "3x2+2+2", "1x1+4+3"] { expect window(inside).fits(grid) }
  for outside in ["6x4+0+0", "5x5+0+0", "4x5+0+0", "3x2+3+0", "3x2+0+3", "1x1+5+0", "1x1+0+4"] {
    expect not window(outside).fits(grid)
  }
}

test "a cropped mask has the window's cells in row order, and no others" {
  // The rows are 10010, 01101, 11100 and 00011.
  mask = Mask.of(Grid { width: 5, height: 4 }, [0x93, 0x78, 0x30]) else panic("that's a mask")
  (text, line) = each(
    ("5x4+0+0", "1 ok 5x4 937830\n"),
    ("3x2+1+1", "1 ok 3x2 d8\n"),
    ("5x2+0+2", "1 ok 5x2 e0c0\n"),
    ("1x4+4+0", "1 ok 1x4 50\n"),
    ("1x1+1+0", "1 ok 1x1 00\n"),
  )

  expect window(text).crop(Report.answered(mask)).line(1) == line
}

test "a cropped fault keeps its status, and has every cell occupied" {
  fault = each(report.Fault.all)
  expect window("3x3+1+0").crop(Report.failed(fault, Grid { width: 5, height: 4 })).line(1)
    == "1 {fault.word} 3x3 ff80\n"
}

test "the largest numbers don't wrap around into the grid" {
  grid = Grid { width: 65_535, height: 65_535 }
  expect window("1x1+65534+65534").fits(grid)
  expect not window(each("2x1+65535+0", "1x2+0+65535", "65535x65535+65535+65535")).fits(grid)
}
