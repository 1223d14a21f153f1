import random
import ./library_flow { library_move }
import ./samples { places, random_grid }

test "a cell moves just as far as the library's flow takes it" (seed: u32) {
  var rng = random.new(seed)
  scale = each(1, 4_000_000)
  grid = random_grid(edit rng, max_side: 10, largest: rng.between(1, 9) * scale)
  cells = places(grid) + grid.totals()
  hidden = Set.of(rng.sample(cells, rng.between(1, cells.size)))
  blanks = Blanks(grid, hidden)
  direction = each(Direction.all)
  for place in hidden {
    for limit in [rng.between(0, 12 * scale), max_count] {
      expect blanks.move(place, direction, limit)[place]
        == library_move(grid, hidden, place, direction, limit)[place]
    }
  }
}
