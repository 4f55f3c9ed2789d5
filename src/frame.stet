// One picture from the overhead camera, and the line of text that it arrives as.
must only panic explicitly

import ./grid { Grid, Side }

// The depths are in millimeters from the camera, in row order. 0 means that there was no reading.
pub data Frame { grid: Grid, depths: List<u16> } where depths.size == grid.width * grid.height

pub type Rejection = unreadable | wrong_size

fn parse_side(digits: [u8]) -> Side? { Side.of(try digits.parse_digits(10)) }

pub fn parse_grid(word: [u8]) -> Grid? {
  // It reads exactly the words such as "4x3" whose sides are in range, with the width first.
  claim every grid: Grid {
    (result == grid)
      == (word.cut('x') is (width, some(height))
        and width.parse_digits(10) == grid.width
        and height.parse_digits(10) == grid.height)
  }

  (width, height) = word.cut('x')
  Grid { width: try parse_side(width), height: try parse_side(try height) }
}

fn parse_depth(digits: [u8]) -> u16? { u16.of(try digits.parse_digits(10)) }

// The line has its end, this grid's size, and a depth for each cell.
spec fn is_frame_of(grid: Grid, line: [u8]) -> Bool {
  if line.last() != '\n' { return false }
  written = line[..line.size - 1].word_list()
  written.size == 1 + grid.width * grid.height
    and parse_grid(written[0]) == grid
    and every word in written[1..] { word.parse_digits(10) is some(depth) and depth <= 65_535 }
}

// Reads a line such as "2x1 3000 1300\n", which has to be a frame of exactly this grid. Without its
// line end it was cut off, perhaps in the middle of its last depth.
pub fn Frame.parse(line: [u8], grid: Grid) -> Frame {
  claim succeeds == is_frame_of(grid, line)
  claim if succeeds { result.grid == grid }

  // The size and every depth come from the line, and no depth is left over.
  claim if succeeds {
    written = line[..line.size - 1].words().remaining()
    written.size == 1 + grid.width * grid.height
      and parse_grid(written[0]) == grid
      and every cell, depth in result.depths { written[1 + cell].parse_digits(10) == u64(depth) }
  }

  var words = (line.strip_suffix("\n") else fail Rejection.unreadable).words()
  size = words.next() else fail Rejection.unreadable
  stated_grid = parse_grid(size) else fail Rejection.unreadable
  if stated_grid != grid { fail Rejection.wrong_size }

  var depths = List<u16>()
  while words.next() is some(word) {
    depths.push(parse_depth(word) else fail Rejection.unreadable)
  }

  if depths.size != grid.cell_count() { fail Rejection.wrong_size }
  Frame { grid, depths }
}
