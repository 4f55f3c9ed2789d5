// Widens what's occupied. It takes as long for a large margin as for a small one.
must only panic explicitly

import ./mask { Mask }

// Adds the margin along one row or column, and writes each cell just once.
fn spread(line: [Bool], margin: u16) -> List<Bool> {
  var covered = List<Bool>()
  for at, is_occupied in line {
    if is_occupied {
      covered.grow_to(max(at - margin, 0), false)
      covered.grow_to(min(at + margin + 1, line.size), true)
    }
  }

  covered.grow_to(line.size, false)
  covered
}

// A margin is a square, so it can be spread along the rows, and then along the columns.
pub fn add_margin(edit mask: Mask, margin: u16) {
  if margin == 0 { return }

  width = mask.grid.width
  height = mask.grid.height
  rows = List.filled_by(height, row => {
    spread(List.filled_by(width, column => mask.is_occupied(row * width + column)), margin)
  })

  columns = List.filled_by(width, column => spread(rows.map(row => row[column]), margin))
  for cell in 0..mask.grid.cell_count() {
    if columns[cell % width][cell / width] { mask.occupy(cell) }
  }
}
