// The size of the depth grid. Cells are numbered from 0 in row order, so the cell in a given row
// and column is row * width + column.
must only panic explicitly

// The C library keeps each side in 16 bits.
pub type Side = Int where 1 <= it <= 65_535

pub data Grid { width: Side, height: Side }

pub fn Grid.cell_count(self) -> Size { @width * @height }

// The number of bytes that it takes to hold one bit for each cell.
pub fn Grid.mask_size(self) -> Size { @cell_count().ceil_div(8) }

pub Grid is Shown {
  fn text(self) -> Text { "{@width}x{@height}" }
}
