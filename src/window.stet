// The part of the grid that's published to the planner.
must only panic explicitly

import ./frame { parse_grid }
import ./grid { Grid }

// `column` and `row` are those of its first cell in the camera's grid.
pub data Window { size: Grid, column: u16, row: u16 }

pub fn Window.whole(grid: Grid) -> Window { Window { size: grid, column: 0, row: 0 } }

pub fn Window.fits(self, grid: Grid) -> Bool {
  @column + @size.width <= grid.width and @row + @size.height <= grid.height
}

pub Window is Shown {
  fn text(self) -> Text { "{@size}+{@column}+{@row}" }
}

fn parse_offset(digits: Str) -> u16? { u16.of(try digits.parse_digits(10)) }

pub Window is FromText {
  misfit = "must be WIDTHxHEIGHT+COLUMN+ROW in plain digits, up to 65535, with no side of 0"

  fn read(text: Str) -> Window? {
    [size, column, row] = text.split('+').list() else return none
    Window {
      size: try parse_grid(size),
      column: try parse_offset(column),
      row: try parse_offset(row),
    }
  }
}
