type Count = Int where 1 <= it <= 6
type Step = allocate(Count) | release(u8) | reopen

test "no cell is in two chains, and none is lost" (steps: List<Step>) {
  var cells = Cells.of([], [], 20) else panic("it's empty")
  var chains = List<List<u32>>()
  for step in steps {
    match step {
      :allocate(count) => if count <= cells.free_count() { chains.push(cells.allocate(count)) }
      :release(choice) => if not chains.is_empty() {
        released = chains.remove(Int(choice) % chains.size)
        expect cells.release(released[0]) == released.size
      }
      :reopen => cells = Cells.of(cells.links, chains.map(chain => chain[0]), 20)
        else panic("good chains were refused")
    }

    used = chains.flat_map(chain => chain)
    expect Set.of(used).size == used.size and cells.free_count() == 20 - used.size
    for chain in chains { expect cells.chain(chain[0]) == chain }
  }
}

test "damaged links are refused" {
  expect Cells.of([1, end_of_chain], [0], 2) is not none
  expect Cells.of([1, 0], [0], 2) is none
  expect Cells.of([2, end_of_chain], [0], 9) is none
  expect Cells.of([2, 2, end_of_chain], [0, 1], 9) is none
  expect Cells.of([1, end_of_chain], [0], 1) is none
}

expect runs([3, 4, 5, 9]) == [Run { first: 3, count: 3 }, Run { first: 9, count: 1 }]
