// Which cells of the file are free, and how the others are chained into records.

// The link in a chain's last cell.
pub const end_of_chain: u32 = 0xffff_ffff

pub type Cells {
  // The link in each cell that the file has so far. It means nothing in a free cell.
  pub readonly links: List<u32>,
  free: List<u32>,
  pub readonly limit: Int where 0 <= it <= 1 << 24,
}
  claim @links.size <= @limit
  claim every cell in @free { cell < @links.size }

// Adjacent cells, which one call can read or write.
pub data Run { first: u32, count: u32 }

// Follows the chains that begin at `starts`, and takes every other cell for free. Returns none if a
// chain leaves the file, or meets itself or another.
pub fn Cells.of(take links: List<u32>, starts: [u32], limit: Int) -> Cells? {
  claim if result is some(cells) { cells.limit == limit }

  if links.size > limit { return none }
  var is_used = List.filled(links.size, false)
  for start in starts {
    var cell = start
    while cell != end_of_chain {
      if cell >= links.size or is_used[cell] { return none }
      is_used[cell] = true
      cell = links[cell]
    }
  }

  var free = List<u32>()
  for cell in reverse 0..links.size {
    if not is_used[cell] { free.push(u32(cell)) }
  }

  Cells { links, free, limit }
}

pub fn Cells.free_count(self) -> Int { @free.size + @limit - @links.size }

// Returns a new chain of `count` cells. The file only grows when it has no free cell.
pub fn Cells.allocate(edit self, count: Int) -> List<u32> {
  require 1 <= count <= @free_count()
  claim result.size == count and @limit == old @limit
  claim every cell in result { cell < @limit }
  claim @free_count() == (old self).free_count() - count

  var chain = @free.split_off(max(@free.size - count, 0))
  while chain.size < count {
    chain.push(u32(@links.size))
    @links.push(end_of_chain)
  }

  chain.sort()
  for index, cell in chain { @links[cell] = chain.get(index + 1) else end_of_chain }
  chain
}

// Frees a chain, and returns how many cells it had.
pub fn Cells.release(edit self, start: u32) -> Int {
  claim @limit == old @limit
  claim @free_count() == (old self).free_count() + result

  chain = @chain(start)
  @free.extend(chain)
  chain.size
}

pub fn Cells.chain(self, start: u32) -> List<u32> {
  claim every cell in result { cell < @links.size }

  var chain = List<u32>(), cell = start
  while cell != end_of_chain {
    chain.push(cell)
    cell = @links[cell]
  }

  chain
}

pub fn runs(chain: [u32]) -> List<Run> {
  var found = List<Run>()
  for cell in chain {
    if edit found.last() is some(run) and run.first + run.count == cell {
      run.count += 1
    } else {
      found.push(Run { first: cell, count: 1 })
    }
  }

  found
}
