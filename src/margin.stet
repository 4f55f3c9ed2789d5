// Widens what's occupied. It takes as long for a large margin as for a small one.
must only panic explicitly

import ./grid { Grid }

// The two cells are within `margin` rows and `margin` columns of each other.
pub spec fn is_near(grid: Grid, cell: Int, other: Int, margin: Int) -> Bool {
  (cell / grid.width - other / grid.width).abs() <= margin
    and (cell % grid.width - other % grid.width).abs() <= margin
}

// Adds the margin along one row or column, first after each occupied cell and then before it.
fn spread(line: [Bool], margin: u16) -> List<Bool> {
  claim result.size == line.size
  claim every at in 0..line.size {
    result[at] == any near in 0..line.size { line[near] and (at - near).abs() <= margin }
  }

  var covered = List.filled(line.size, false), end = 0, start = line.size
  for at, is_occupied in line {
    invariant every near in 0..at {
      if line[near] { near + margin < end }
    }

    invariant end == 0 or (0 <= end - margin - 1 < at and line[end - margin - 1])
    invariant every done in 0..at {
      covered[done] == any near in 0..done + 1 { line[near] and done - near <= margin }
    }

    if is_occupied { end = at + margin + 1 }
    covered[at] = at < end
  }

  for at, is_occupied in reverse line {
    invariant every near in at..line.size {
      if line[near] { start <= near - margin }
    }

    invariant start == line.size or (at <= start + margin < line.size and line[start + margin])

    if is_occupied { start = at - margin }
    covered[at] = covered[at] or start <= at
  }

  covered
}

// A margin is a square, so it can be spread along the rows, and then along the columns.
pub fn with_margin(grid: Grid, cells: [Bool], margin: u16) -> List<Bool> {
  proved require cells.size == grid.cell_count()
  claim result.size == cells.size
  claim every cell in 0..cells.size {
    result[cell]
      == any other in 0..cells.size { cells[other] and is_near(grid, cell, other, margin) }
  }

  width = grid.width
  rows = List.filled_by(grid.height, row => spread(cells[row * width..(row + 1) * width], margin))
  columns = List.filled_by(width, column => spread(rows.map(row => row[column]), margin))
  covered = List.filled_by(cells.size, cell => columns[cell % width][cell / width])

  prove every cell in 0..cells.size {
    covered[cell]
      == any other in 0..cells.size { cells[other] and is_near(grid, cell, other, margin) }
  } by {
    rows_then_columns(grid, cells, margin, rows, cell)
  }

  covered
}

// Looking along a column of spread rows finds the same cells as looking in the square.
proof fn rows_then_columns(grid: Grid, cells: [Bool], margin: Int, rows: [List<Bool>], cell: Int) {
  require cells.size == grid.width * grid.height, 0 <= cell < cells.size, rows.size == grid.height
  require every row in rows { row.size == grid.width }
  require every row in 0..grid.height {
    every column in 0..grid.width {
      rows[row][column]
        == any x in 0..grid.width { cells[row * grid.width + x] and (column - x).abs() <= margin }
    }
  }

  claim (any y in 0..grid.height {
    rows[y][cell % grid.width] and (cell / grid.width - y).abs() <= margin
  }) == any other in 0..cells.size { cells[other] and is_near(grid, cell, other, margin) }
}
