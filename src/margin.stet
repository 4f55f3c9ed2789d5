// Widens what's occupied. It takes as long for a large margin as for a small one.
must only panic explicitly

import ./grid { Grid }

// Adds the margin along one row or column, first after each occupied cell and then before it.
fn spread(line: [Bool], margin: u16) -> List<Bool> {
  var covered = List.filled(line.size, false), end = 0, start = line.size
  for at, is_occupied in line {
    if is_occupied { end = at + margin + 1 }
    covered[at] = at < end
  }

  for at, is_occupied in reverse line {
    if is_occupied { start = at - margin }
    covered[at] = covered[at] or start <= at
  }

  covered
}

// A margin is a square, so it can be spread along the rows, and then along the columns.
pub fn with_margin(grid: Grid, cells: [Bool], margin: u16) -> List<Bool> {
  proved require cells.size == grid.cell_count()

  width = grid.width
  rows = List.filled_by(grid.height, row => spread(cells[row * width..(row + 1) * width], margin))
  columns = List.filled_by(width, column => spread(rows.map(row => row[column]), margin))
  List.filled_by(cells.size, cell => columns[cell % width][cell / width])
}
