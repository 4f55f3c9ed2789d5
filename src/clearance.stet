// Keeps the robots clear of people, by adding holds and margins to the library's answers.
must only panic explicitly

import ./grid { Grid }
import ./margin { with_margin }
import ./mask { Mask }
import ./report { Report }

// It lives outside the library, so that holds outlast its crashes.
pub type Clearance {
  pub readonly grid: Grid,
  pub readonly hold: u16,
  pub readonly margin: u16,
  frames_left: List<u16>,  // how many more ok frames each cell is held for
}
  claim @frames_left.size == @grid.cell_count()

pub fn Clearance.new(grid: Grid, hold: u16, margin: u16) -> Clearance {
  Clearance { grid, hold, margin, frames_left: List.filled(grid.cell_count(), u16(0)) }
}

fn Clearance.add_holds(edit self, edit cells: [Bool]) {
  proved require cells.size == @grid.cell_count()

  for cell in 0..cells.size {
    is_called = cells[cell]
    left = @frames_left[cell]
    cells[cell] = is_called or left > 0
    @frames_left[cell] = if is_called { @hold } else { max(left, 1) - 1 }
  }
}

// Returns what to publish for the next frame. One that isn't ok starts no hold, and uses none up.
pub fn Clearance.apply(edit self, take report: Report) -> Report {
  proved require report.mask.grid == @grid

  if report.fault is not none or (@hold == 0 and @margin == 0) { return report }
  var cells = report.mask.cells()
  @add_holds(edit cells)
  Report.answered(Mask.of_cells(@grid, with_margin(@grid, cells, @margin)))
}
