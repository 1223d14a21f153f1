import random
import ./grid { Grid }
import ./library_flow { library_move }
import ./samples { marked, places, random_grid }

test "a cell moves just as far as the library's flow takes it" (seed: u32) {
  var rng = random.new(seed)
  scale = each(1, 4_000_000)
  grid = random_grid(edit rng, max_side: 10, largest: rng.between(1, 9) * scale)
  cells = places(grid) + grid.totals()
  hidden = Set.of(rng.sample(cells, rng.between(1, cells.size)))
  blanks = Blanks(grid, hidden)
  direction = each(Direction.all)
  for place in hidden {
    for limit in [rng.between(0, 12 * scale), max_count] {
      expect furthest_move(blanks, place, direction, limit)[place]
        == library_move(grid, hidden, place, direction, limit)[place]
    }
  }
}

test "a cell that's fixed or published is no help, until it's hidden again" {
  grid = Grid.of([[2, 10, 5], [20, 30, 40]])
  place = Place { row: 0, column: 0 }
  helper = Place { row: 0, column: 1 }
  var blanks = Blanks(grid, marked("xxx xxx"))
  expect furthest_move(blanks, place, :up, fixed: helper)[place] == 5
  blanks.publish(helper)
  expect furthest_move(blanks, place, :up)[place] == 5
  blanks.hide(helper)
  expect furthest_move(blanks, place, :up)[place] == 15
}
