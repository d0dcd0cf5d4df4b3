// Where things are in a store's file, which follows from its budget alone:
//
//     header copy 0 | header copy 1 | bitmap 0 | bitmap 1 | cell 0 | cell 1 | …
//
// A record takes a chain of cells, which needn't be adjacent. So every cell that's freed can be
// used again at once, and the file never has to be compacted.

pub const min_budget = 1 << 10
pub const max_budget = 1 << 40
pub type Budget = Int where min_budget <= it <= max_budget

pub const header_bytes = 64

// Each cell ends with the number of the next cell in its chain.
pub const link_bytes = 4

pub type Copy = Int where 0 <= it <= 1

pub type Layout {
  pub readonly budget: Budget,
  pub readonly cell_bytes: Int where 64 <= it <= 1 << 16,
  pub readonly cell_count: Int where 0 <= it <= 1 << 24,
  pub readonly bitmap_bytes: Int where 0 <= it <= 1 << 21,
}
  claim @cell_count <= 8 * @bitmap_bytes
  claim 2 * header_bytes + 2 * @bitmap_bytes + @cell_count * @cell_bytes <= @budget

pub fn Layout.new(budget: Budget) -> Layout {
  claim result.budget == budget

  // Cells grow with each GiB, which bounds the bitmaps and the index that's held in memory.
  cell_bytes = 64 * budget.ceil_div(1 << 30)

  // A cell also takes a bit in each bitmap, and each bitmap may be rounded up by a byte.
  cell_count = 4 * (budget - 2 * header_bytes - 2) / (4 * cell_bytes + 1)
  Layout { budget, cell_bytes, cell_count, bitmap_bytes: cell_count.ceil_div(8) }
}

pub fn header_offset(which: Copy) -> Int { which * header_bytes }

pub fn Layout.bitmap_offset(self, which: Copy) -> Int { 2 * header_bytes + which * @bitmap_bytes }

// Returns where a cell starts, which is also the size of a file that has that many cells.
pub fn Layout.cell_offset(self, cell: Int) -> Int {
  claim if 0 <= cell <= @cell_count { 0 <= result <= @budget }

  2 * header_bytes + 2 * @bitmap_bytes + cell * @cell_bytes
}

// Returns how many bytes of the budget are there for records.
pub fn Layout.capacity(self) -> Int { @cell_count * @cell_bytes }

// Returns how many of a cell's bytes hold a part of its record.
pub fn Layout.payload_bytes(self) -> Int { @cell_bytes - link_bytes }

pub fn Layout.cells_for(self, record_bytes: Size) -> Int { record_bytes.ceil_div(@payload_bytes()) }

// What a record of this size takes: the fewest whole cells that hold it beside their links.
pub spec fn Layout.space_for(self, record_bytes: Int) -> Int {
  record_bytes.ceil_div(@cell_bytes - link_bytes) * @cell_bytes
}

expect Layout.new(1024).cell_count == 13
expect Layout.new(1 << 30).cell_bytes == 64 and Layout.new((1 << 30) + 1).cell_bytes == 128
expect Layout.new(1024).cells_for(60) == 1 and Layout.new(1024).cells_for(61) == 2

test "less than two cells of a budget go unused" (budget: Budget) {
  layout = Layout.new(budget)
  expect 0 <= budget - layout.cell_offset(layout.cell_count) < 2 * layout.cell_bytes
}
