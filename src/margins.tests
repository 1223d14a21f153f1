import random
import ./ranges { possible_ranges }
import ./samples { places, random_grid }

test "a range is the one that the flows find with every inner cell hidden" (seed: u32) {
  var rng = random.new(seed)
  grid = random_grid(edit rng, max_side: each(2, 4), largest: each(2, 250_000_000))
  var totals = grid.totals()
  rng.shuffle(edit totals)
  var margins = Margins(grid, totals)
  loop {
    for range in possible_ranges(grid, Set.of(places(grid) + totals)) {
      expect margins.range(range.place) == range
    }

    published = totals.pop() else break
    margins.publish(published)
  }
}
