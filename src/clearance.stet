// Keeps the robots clear of people, by adding holds and margins to the library's answers.
must only panic explicitly

import ./grid { Grid }
import ./margin { add_margin }
import ./mask { Mask }
import ./report { Report }

// It lives outside the library, so that holds outlast its crashes.
pub type Clearance {
  pub readonly grid: Grid,
  pub readonly hold: u16,
  pub readonly margin: u16,
  frames_left: List<u16>,  // how many more ok frames each cell is held for
}
  claim @frames_left.size == @grid.cell_count()

pub fn Clearance.new(grid: Grid, hold: u16, margin: u16) -> Clearance {
  Clearance { grid, hold, margin, frames_left: List.filled(grid.cell_count(), u16(0)) }
}

fn Clearance.add_holds(edit self, edit mask: Mask) {
  proved require mask.grid == @grid

  if @hold == 0 { return }
  for cell in 0..@grid.cell_count() {
    if mask.is_occupied(cell) {
      @frames_left[cell] = @hold
    } else if @frames_left[cell] > 0 {
      @frames_left[cell] -= 1
      mask.occupy(cell)
    }
  }
}

// Returns what to publish for the next frame. One that isn't ok starts no hold, and uses none up.
pub fn Clearance.apply(edit self, take report: Report) -> Report {
  proved require report.mask.grid == @grid

  if report.fault is not none { return report }
  var mask = report.mask
  @add_holds(edit mask)
  add_margin(edit mask, @margin)
  Report.answered(mask)
}
