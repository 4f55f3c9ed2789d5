// The occupancy bitmask that the planner receives. A bit of 1 means that its cell is occupied.
must only panic explicitly

import ./grid { Grid }

// Bits are numbered from the top of the first byte, so that a mask in hex reads in row order.
pub spec fn is_set(bytes: [u8], bit: Int) -> Bool {
  0 <= bit < 8 * bytes.size and ((bytes[bit / 8] >> (7 - bit % 8)) & 1) == 1
}

// There's a bit for each cell and no spare byte, and no bit is set after the last cell's.
pub spec fn is_mask_for(grid: Grid, bytes: [u8]) -> Bool {
  cells = grid.width * grid.height
  cells <= 8 * bytes.size < cells + 8
    and every bit in cells..8 * bytes.size { not is_set(bytes, bit) }
}

pub type Mask { pub readonly grid: Grid, pub readonly bytes: List<u8> }
  claim is_mask_for(@grid, @bytes)

pub spec fn Mask.is_all_occupied(self) -> Bool {
  every cell in 0..@grid.width * @grid.height { is_set(@bytes, cell) }
}

// The bits of a mask's last byte that belong to no cell.
fn unused_bits(grid: Grid) -> u8 {
  count = 8 * grid.mask_size() - grid.cell_count()
  (u8(1) << count) - 1
}

pub fn Mask.all_occupied(grid: Grid) -> Mask {
  claim result.grid == grid and result.is_all_occupied()

  var bytes = List.filled(grid.mask_size(), u8(0xff))
  bytes[bytes.size - 1] = ~unused_bits(grid)
  Mask { grid, bytes }
}

// Returns none if the bytes aren't a mask for this grid. Stray bits aren't just cleared, since
// whatever set them may have put the other bits in the wrong places too.
pub fn Mask.of(grid: Grid, bytes: [u8]) -> Mask? {
  claim (result is not none) == is_mask_for(grid, bytes)
  claim if result is some(mask) { mask.grid == grid and mask.bytes == bytes }

  if bytes.size != grid.mask_size() { return none }
  if (bytes[bytes.size - 1] & unused_bits(grid)) != 0 { return none }
  Mask { grid, bytes }
}

// Returns whether each cell is occupied, in row order.
pub fn Mask.cells(self) -> List<Bool> {
  claim result.size == @grid.cell_count()
  claim every cell, is_occupied in result { is_occupied == is_set(@bytes, cell) }

  List.filled_by(@grid.cell_count(), cell => (@bytes[cell / 8] & (u8(0x80) >> (cell % 8))) != 0)
}

pub fn Mask.of_cells(grid: Grid, cells: [Bool]) -> Mask {
  proved require cells.size == grid.cell_count()
  claim result.grid == grid
  claim every cell, is_occupied in cells { is_occupied == is_set(result.bytes, cell) }

  var bytes = List.filled(grid.mask_size(), u8(0))
  for cell, is_occupied in cells {
    invariant every bit in 0..8 * bytes.size { is_set(bytes, bit) == (bit < cell and cells[bit]) }

    top_bit: u8 = if is_occupied { 0x80 } else { 0 }
    bytes[cell / 8] |= top_bit >> (cell % 8)
  }

  Mask { grid, bytes }
}
