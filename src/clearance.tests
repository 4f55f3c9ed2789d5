const one_row = Grid { width: 4, height: 1 }

fn Clearance.after(edit self, answer: u8) -> u8 {
  mask = Mask.of(@grid, [answer]) else panic("that's a mask")
  @apply(Report.answered(mask)).mask.bytes[0]
}

test "a hold lasts for just its number of frames, up to the longest" {
  hold: u16 = each(0, 1, 255, 256, 65_535)
  var clearance = Clearance(one_row, hold, 0)
  expect clearance.after(0) == 0
  expect clearance.after(0x40) == 0x40
  for _ in 0..Int(hold) { expect clearance.after(0) == 0x40 }
  expect clearance.after(0) == 0
}

test "a frame that isn't ok starts no hold, and uses none up" {
  var clearance = Clearance(one_row, 1, 0)
  expect clearance.after(0x80) == 0x80
  failure = Report.failed(each(report.Fault.all), one_row)
  for _ in 0..3 { expect clearance.apply(failure).line(1) == failure.line(1) }
  expect clearance.after(0) == 0x80
  expect clearance.after(0) == 0
}

test "a held cell has a margin, whose own cells aren't held and get no margin" {
  var clearance = Clearance(one_row, 2, 1)
  expect clearance.after(0x80) == 0xc0
  for _ in 0..2 { expect clearance.after(0) == 0xc0 }
  expect clearance.after(0) == 0
}
