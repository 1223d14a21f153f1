import random
import ./samples { places, random_grid }

test "hiding cells and then publishing them leaves the others as they were, in order" (seed: u32) {
  var rng = random.new(seed)
  grid = random_grid(edit rng, max_side: 5, largest: 9)
  var cells = places(grid) + grid.totals()
  rng.shuffle(edit cells)
  tried = cells.split_off(rng.below(cells.size))
  before = Blanks(grid, Set.of(cells))
  var blanks = copy before
  for cell in tried { blanks.hide(cell) }
  expect blanks.cells.keys() == cells + tried

  for cell in tried { blanks.publish(cell) }
  expect blanks.cells.keys() == cells and blanks.neighbours == before.neighbours
}
