// The part of the grid that's published to the planner.
must only panic explicitly

import ./frame { parse_grid }
import ./grid { Grid }
import ./mask { Mask, is_set }
import ./report { Report }

// `column` and `row` are those of its first cell in the camera's grid.
pub data Window { size: Grid, column: u16, row: u16 }

pub fn Window.whole(grid: Grid) -> Window { Window { size: grid, column: 0, row: 0 } }

pub fn Window.fits(self, grid: Grid) -> Bool {
  @column + @size.width <= grid.width and @row + @size.height <= grid.height
}

// Where one of the window's own cells is in the camera's grid.
pub spec fn Window.place(self, grid: Grid, cell: Int) -> Int {
  (@row + cell / @size.width) * grid.width + @column + cell % @size.width
}

// A window's cells keep their rows and columns, so none is from outside it or wraps to another row.
pub proof fn places_are_inside(window: Window, grid: Grid, cell: Int) {
  require window.fits(grid), 0 <= cell < window.size.cell_count()

  spec place = window.place(grid, cell)
  claim 0 <= place < grid.cell_count()
  claim place / grid.width - window.row == cell / window.size.width < window.size.height
  claim place % grid.width - window.column == cell % window.size.width
}

// A window of the grid's own size leaves each cell where it is.
pub proof fn whole_moves_no_cell(window: Window, cell: Int) {
  require window.fits(window.size), 0 <= cell < window.size.cell_count()
  claim window.place(window.size, cell) == cell
}

// Returns the window's part of a report on the whole grid.
pub fn Window.crop(self, take report: Report) -> Report {
  proved require @fits(report.mask.grid)
  claim result.mask.grid == @size and result.fault == (old report).fault
  claim every cell in 0..@size.cell_count() {
    is_set(result.mask.bytes, cell)
      == is_set((old report).mask.bytes, @place((old report).mask.grid, cell))
  }

  grid = report.mask.grid
  if @size == grid { return report }
  if report.fault is some(fault) { return Report.failed(fault, @size) }

  cells = report.mask.cells()
  var inside = List<Bool>()
  for row in 0..@size.height {
    invariant inside.size == row * @size.width
    invariant every cell in 0..inside.size {
      inside[cell] == is_set(report.mask.bytes, @place(grid, cell))
    }

    start = (@row + row) * grid.width + @column
    inside.extend(cells[start..start + @size.width])
  }

  Report.answered(Mask.of_cells(@size, inside))
}

pub Window is Shown {
  fn text(self) -> Text { "{@size}+{@column}+{@row}" }
}

fn parse_offset(digits: Str) -> u16? { u16.of(try digits.parse_digits(10)) }

pub Window is FromText {
  misfit = "must be WIDTHxHEIGHT+COLUMN+ROW in plain digits, up to 65535, with no side of 0"

  fn read(text: Str) -> Window? {
    [size, column, row] = text.split('+').list() else return none
    Window {
      size: try parse_grid(size),
      column: try parse_offset(column),
      row: try parse_offset(row),
    }
  }
}
