// Keeps the robots clear of people, by adding holds and margins to the library's answers.
must only panic explicitly

import ./grid { Grid }
import ./margin { is_near, with_margin }
import ./mask { Mask, is_set }
import ./report { Report }

// The cell is occupied in the last of these answers, or in one of the `hold` before it.
pub spec fn is_held(answers: [List<u8>], hold: Int, cell: Int) -> Bool {
  any index in 0..answers.size {
    answers.size - 1 - index <= hold and is_set(answers[index], cell)
  }
}

// It lives outside the library, so that holds outlast its crashes.
pub type Clearance {
  pub readonly grid: Grid,
  pub readonly hold: u16,
  pub readonly margin: u16,
  pub readonly answers: ProofOnly<List<List<u8>>>,  // the library's, for each ok frame so far
  frames_left: List<u16>,                           // how many more ok frames each cell is held for
}
  claim @frames_left.size == @grid.cell_count()
  claim every cell, left in @frames_left { counts_down(@answers, @hold, cell, left) }

// The cell's latest hold has just `left` frames to go.
spec fn counts_down(answers: [List<u8>], hold: Int, cell: Int, left: Int) -> Bool {
  latest = answers.size - 1 - (hold - left)
  (left == 0 or (0 <= latest < answers.size and is_set(answers[latest], cell)))
    and every index in 0..answers.size {
      if is_set(answers[index], cell) { index <= latest }
    }
}

// With this as the next answer, the cell is within the margin of one that's occupied or held.
pub spec fn Clearance.covers(self, answer: [u8], cell: Int) -> Bool {
  any other in 0..@grid.width * @grid.height {
    is_held(@answers + [answer], @hold, other) and is_near(@grid, cell, other, @margin)
  }
}

pub fn Clearance.new(grid: Grid, hold: u16, margin: u16) -> Clearance {
  claim result.grid == grid and result.hold == hold and result.margin == margin
  claim result.answers.size == 0

  frames_left = List.filled(grid.cell_count(), u16(0))
  Clearance { grid, hold, margin, answers: proof_only([]), frames_left }
}

fn add_holds(edit cells: [Bool], edit frames_left: [u16], hold: u16) {
  proved require cells.size == frames_left.size
  claim every cell in 0..cells.size {
    left = (old frames_left)[cell]
    cells[cell] == ((old cells)[cell] or left > 0)
      and frames_left[cell] == if (old cells)[cell] { hold } else { max(left, 1) - 1 }
  }

  for cell in 0..cells.size {
    is_called = cells[cell]
    left = frames_left[cell]
    cells[cell] = is_called or left > 0
    frames_left[cell] = if is_called { hold } else { max(left, 1) - 1 }
  }
}

// Returns what to publish for the next frame.
pub fn Clearance.apply(edit self, take report: Report) -> Report {
  proved require report.mask.grid == @grid
  claim @grid == old @grid and @hold == old @hold and @margin == old @margin
  claim result.mask.grid == @grid and result.fault == (old report).fault

  // A frame that isn't ok starts no hold, and uses none up.
  claim if result.fault is none {
    @answers == old @answers + [(old report).mask.bytes]
  } else {
    identical(self, old self)
  }

  // An ok mask is the library's answer with its holds and margins, and nothing more.
  claim if result.fault is none {
    every cell in 0..@grid.cell_count() {
      is_set(result.mask.bytes, cell) == (old self).covers((old report).mask.bytes, cell)
    }
  }

  // Whatever the options are, they free no cell.
  claim every cell in 0..@grid.cell_count() {
    if is_set((old report).mask.bytes, cell) { is_set(result.mask.bytes, cell) }
  }

  if report.fault is not none { return report }
  @answers = proof_only(@answers + [report.mask.bytes])
  if @hold == 0 and @margin == 0 { return report }

  var cells = report.mask.cells()
  add_holds(edit cells, edit @frames_left, @hold)
  Report.answered(Mask.of_cells(@grid, with_margin(@grid, cells, @margin)))
}
