// Which cells `release` hides, for a threshold and a range.
import server/scenarios { CommandResult, run_command }
import ../grid { Count, Grid }
import ../main { with_tool }
import ../samples { marked, places, small_cells }
import ./tables { commuters, haast, written }

test "the example is released" with scenarios {
  with_tool(() => {
    expect run_command("release commuters.csv") == CommandResult {
      stdout: """
        District,Car,Bus,Bicycle,Walk,At home,Total
        Kaikōura,912,S,S,131,405,1498
        Ōpōtiki,1740,14,S,S,522,2375
        Mackenzie,1105,S,64,S,610,1804
        Westland,2210,17,88,342,930,3587
        Wairoa,1630,9,12,27,415,2093
        Total,7597,63,215,600,2882,11357

        """,
      stderr: """
        3 sensitive cells, required range 5
        method      hidden cells  audit
        cycles                 6  passed, chosen
        rectangles             9  passed

        """,
    }
  })
}

test "the rectangles are chosen if they hide fewer cells" with scenarios {
  top = "Area,Bus,Bicycle,Walk,Total\nHokitika,9,27,54,90"
  bottom = "Greymouth,44,31,23,98\nTotal,81,65,122,268\n"
  input = "{top}\nRoss,27,4,21,52\nHaast,1,3,24,28\n{bottom}"
  with_tool(() => {
    expect run_command("release", input: input) == CommandResult {
      stdout: "{top}\nRoss,S,S,S,52\nHaast,S,S,S,28\n{bottom}",
      stderr: """
        3 sensitive cells, required range 5
        method      hidden cells  audit
        cycles                 7  passed
        rectangles             6  passed, chosen

        """,
    }
  })
}

test "by default a 5 is sensitive, and a 6 isn't" with scenarios {
  (count, picture) = each((5, "xx xx"), (6, ""))
  grid = Grid.of([[Count(count), 10], [10, 10]])
  with_tool(() => {
    expect run_command("release", input: written(grid, Set())).stdout
      == written(grid, marked(picture))
  })
}

test "a raised threshold hides the count just below it, and not the one at it" with scenarios {
  count = Count(each(6, 7, 100, 70_000, 1_000_000_000))
  grid = Grid.of([[count, count + 1], [count + 1, count + 1]])
  input = written(grid, Set())
  with_tool(() => {
    expect run_command("release --threshold {count + 1}", input: input).stdout
      == written(grid, marked("xx xx"))
    expect run_command("release --threshold {count}", input: input).stdout == input
  })
}

// The first two columns let the 1 be anything from 0 to `range`, and the third adds one more.
test "a range of any size is kept exactly" with scenarios {
  range = Count(each(30, 101, 70_000, 1_000_000_000))
  grid = Grid.of([[1, range - 1, 20], [range, 20, 30]])
  input = written(grid, Set())
  with_tool(() => {
    expect run_command("release --range {range + 1}", input: input).stdout
      == written(grid, marked("xxx xxx"))
    expect run_command("release --range {range}", input: input).stdout
      == written(grid, marked("xx. xx."))
    refused = run_command("release --range {range + 2}", input: input)
    expect refused.exit_code == 1 and refused.stdout == ""
  })
}

test "cells are hidden until each small count could be the threshold" with scenarios {
  header = "Area,Bus,Bicycle,Walk,Total"
  (command, input, output) = each(
    ("release", Text(haast), "{header}\nHaast,S,S,S,45\nHokitika,S,S,S,100\nTotal,22,33,90,145\n"),
    (
      "release --range 1",
      "{header}\nHaast,1,0,40,41\nHokitika,20,30,50,100\nTotal,21,30,90,141\n",
      "{header}\nHaast,S,0,S,41\nHokitika,S,30,S,100\nTotal,21,30,90,141\n",
    ),
    (
      "release --threshold 10",
      "{header}\nHaast,3,4,40,47\nHokitika,20,30,50,100\nTotal,23,34,90,147\n",
      "{header}\nHaast,S,S,S,47\nHokitika,S,S,S,100\nTotal,23,34,90,147\n",
    ),
  )

  with_tool(() => {
    outcome = run_command(command, input: input)
    expect outcome.exit_code == 0 and outcome.stdout == output
  })
}

test "a total of 0, or one that equals the threshold, is no obstacle" with scenarios {
  top = "Area,Bus,Bicycle,Total\nHaast,0,0,0"
  totals = "Total,22,34,56\n"
  with_tool(() => {
    outcome = run_command("release", input: "{top}\nHokitika,2,4,6\nGreymouth,20,30,50\n{totals}")
    expect outcome.exit_code == 0
    expect outcome.stdout == "{top}\nHokitika,S,S,6\nGreymouth,S,S,50\n{totals}"
  })
}

// test/national.py has these two tables at their real sizes.
test "a table of home by workplace loses just its sensitive cells" with scenarios {
  grid =
    Grid.of(List.filled_by(24, i => List.filled_by(24, j => Count(300 / (1 + (i - j) * (i - j))))))
  with_tool(() => {
    outcome = run_command("release", input: written(grid, Set()))
    expect outcome.exit_code == 0 and outcome.stdout == written(grid, Set.of(small_cells(grid, 6)))
  })
}

test "a table of small area by sex loses each row that has a small count" with scenarios {
  grid = Grid.of(List.filled_by(105, i => [Count(1 + i % 100), Count(40 + i % 23)]))
  hidden = Set.of(places(grid).filter(place => place.row % 100 < 5))
  with_tool(() => {
    outcome = run_command("release", input: written(grid, Set()))
    expect outcome.exit_code == 0 and outcome.stdout == written(grid, hidden)
  })
}
