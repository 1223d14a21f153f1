// These run the real main on a simulated machine, and the real Python unless they replace it.
import glue
import random
import server/scenarios { CommandResult, run_command, write_file }
import ./grid { Count, Grid, Place }
import ./old_module { OldModule }
import ./samples {
  counts_by_trial, marked, outside, places, random_grid, random_kept_rows, small_cells, uneven_grid,
}

const commuters: Str = embed "../examples/commuters.csv"

fn with_tool(scene: fn()) {
  scenarios.run(main, autostart: false, files: [("commuters.csv", commuters)], scene)
}

test "the example is released" with scenarios {
  with_tool(() => {
    expect run_command("release commuters.csv") == CommandResult {
      stdout: """
        District,Car,Bus,Bicycle,Walk,At home,Total
        Kaikōura,912,S,S,131,405,1498
        Ōpōtiki,1740,14,S,S,522,2375
        Mackenzie,1105,S,64,S,610,1804
        Westland,2210,17,88,342,930,3587
        Wairoa,1630,9,12,27,415,2093
        Total,7597,63,215,600,2882,11357

        """,
      stderr: """
        3 sensitive cells, required range 5
        method      hidden cells  audit
        cycles                 6  passed, chosen
        rectangles             9  passed

        """,
    }
  })
}

// In the second case, only the last of the three small counts is in a row that's too small.
test "a table that its totals rule out is refused, and the cell is named" with scenarios {
  (input, options, cell) = each(
    (commuters, "--range 64", `row "Kaikōura", column "Bus"`),
    (",a,b,T\nx,2,3,5\ny,20,30,50\nz,0,4,4\nT,22,37,59", "--threshold 5", `row "z", column "b"`),
  )

  with_tool(() => {
    expect run_command("release {options}", input: input) == CommandResult {
      exit_code: 1,
      stderr: "withhold: the totals alone leave {cell} too little range, "
        + "so no table can be released; try --hide-totals\n",
    }
  })
}

// In the last two cases, a later cell has too little range.
test "a table with a small total is refused, and the first cell is named" with scenarios {
  (input, command, cell) = each(
    (
      "Area,Bus,Bicycle,Total\nHaast,2,3,5\nHokitika,20,30,50\nTotal,22,33,55\n",
      "release",
      `row "Haast", column "Bus"`,
    ),
    (
      "Area,Bus,Bicycle,Total\nHaast,20,3,23\nHokitika,30,4,34\nTotal,50,7,57\n",
      "release --threshold 10",
      `row "Haast", column "Bicycle"`,
    ),
    (",a,b,T\nx,0,1,1\ny,20,30,50\nT,20,31,51", "release --range 1", `row "x", column "b"`),
    (
      "Area,Bus,Bicycle,Walk,Total\nHaast,20,2,30,52\nHokitika,25,3,35,63\n"
        + "Greymouth,1,0,2,3\nTotal,46,5,67,118\n",
      "release",
      `row "Haast", column "Bicycle"`,
    ),
    (",a,b,T\nx,2,3,5\ny,20,30,50\nz,0,4,4\nT,22,37,59", "release", `row "x", column "a"`),
  )

  with_tool(() => {
    expect run_command(command, input: input) == CommandResult {
      exit_code: 1,
      stderr: "withhold: the totals alone show that {cell} is below the threshold, "
        + "so no table can be released; try --hide-totals\n",
    }
  })

  expect OldModule.flag_sensitive never called
}

test "a total of 0, or one that equals the threshold, is no obstacle" with scenarios {
  top = "Area,Bus,Bicycle,Total\nHaast,0,0,0"
  totals = "Total,22,34,56\n"
  with_tool(() => {
    outcome = run_command("release", input: "{top}\nHokitika,2,4,6\nGreymouth,20,30,50\n{totals}")
    expect outcome.exit_code == 0
    expect outcome.stdout == "{top}\nHokitika,S,S,6\nGreymouth,S,S,50\n{totals}"
  })
}

// Python flags a count that isn't small, so only the audits find that it can't be protected.
test "no table is printed if neither method passes" with scenarios {
  OldModule.flag_sensitive.answer_next(marked(".x").keys())
  with_tool(() => {
    outcome = run_command("release commuters.csv --range 64 --threshold 1")
    expect outcome.exit_code == 1 and outcome.stdout == ""
    expect outcome.stderr.ends_with(
      "neither method passed the audit, so no table can be released; try --hide-totals\n"
    )
  })
}

test "a raised threshold hides the count just below it, and not the one at it" with scenarios {
  count = Count(each(6, 7, 100, 70_000, 1_000_000_000))
  grid = Grid.of([[count, count + 1], [count + 1, count + 1]])
  input = written(grid, Set())
  with_tool(() => {
    expect run_command("release --threshold {count + 1}", input: input).stdout
      == written(grid, marked("xx xx"))
    expect run_command("release --threshold {count}", input: input).stdout == input
  })
}

// The first two columns let the 1 be anything from 0 to `range`, and the third adds one more.
test "a range of any size is kept exactly" with scenarios {
  range = Count(each(30, 101, 70_000, 1_000_000_000))
  grid = Grid.of([[1, range - 1, 20], [range, 20, 30]])
  input = written(grid, Set())
  with_tool(() => {
    expect run_command("release --range {range + 1}", input: input).stdout
      == written(grid, marked("xxx xxx"))
    expect run_command("release --range {range}", input: input).stdout
      == written(grid, marked("xx. xx."))
    refused = run_command("release --range {range + 2}", input: input)
    expect refused.exit_code == 1 and refused.stdout == ""
  })
}

test "by default a 5 is sensitive, and a 6 isn't" with scenarios {
  (count, picture) = each((5, "xx xx"), (6, ""))
  grid = Grid.of([[Count(count), 10], [10, 10]])
  with_tool(() => {
    expect run_command("release", input: written(grid, Set())).stdout
      == written(grid, marked(picture))
  })
}

test "the audit shows where a rectangle is too narrow" with scenarios {
  input = ",a,b,c,T\nx,1,6,7,14\ny,20,20,20,60\nT,21,26,27,74"
  with_tool(() => {
    expect run_command("audit --range 10", input: input) == CommandResult {
      stdout: """
        method,row,column,count,low,high,status
        cycles,x,a,1,0,14,protected
        cycles,x,b,6,0,14,extra
        cycles,x,c,7,0,14,extra
        cycles,y,a,20,7,21,extra
        cycles,y,b,20,12,26,extra
        cycles,y,c,20,13,27,extra
        rectangles,x,a,1,0,7,exposed
        rectangles,x,b,6,0,7,extra
        rectangles,y,a,20,14,21,extra
        rectangles,y,b,20,19,26,extra

        """,
      stderr: """
        1 sensitive cell, required range 10
        method      hidden cells  their sum  audit
        cycles                 6         74  passed, chosen
        rectangles             4         47  failed, 1 exposed

        """,
    }

    refused = run_command("audit --range 15", input: input)
    expect refused.exit_code == 1 and refused.stderr.ends_with("; try --hide-totals\n")
  })
}

const haast =
  "Area,Bus,Bicycle,Walk,Total\nHaast,2,3,40,45\nHokitika,20,30,50,100\nTotal,22,33,90,145\n"

test "cells are hidden until each small count could be the threshold" with scenarios {
  header = "Area,Bus,Bicycle,Walk,Total"
  (command, input, output) = each(
    ("release", Text(haast), "{header}\nHaast,S,S,S,45\nHokitika,S,S,S,100\nTotal,22,33,90,145\n"),
    (
      "release --range 1",
      "{header}\nHaast,1,0,40,41\nHokitika,20,30,50,100\nTotal,21,30,90,141\n",
      "{header}\nHaast,S,0,S,41\nHokitika,S,30,S,100\nTotal,21,30,90,141\n",
    ),
    (
      "release --threshold 10",
      "{header}\nHaast,3,4,40,47\nHokitika,20,30,50,100\nTotal,23,34,90,147\n",
      "{header}\nHaast,S,S,S,47\nHokitika,S,S,S,100\nTotal,23,34,90,147\n",
    ),
  )

  with_tool(() => {
    outcome = run_command(command, input: input)
    expect outcome.exit_code == 0 and outcome.stdout == output
  })
}

test "the audit shows where a rectangle stays below the threshold" with scenarios {
  with_tool(() => {
    expect run_command("audit", input: haast) == CommandResult {
      stdout: """
        method,row,column,count,low,high,status
        cycles,Haast,Bus,2,0,22,protected
        cycles,Haast,Bicycle,3,0,33,protected
        cycles,Haast,Walk,40,0,45,extra
        cycles,Hokitika,Bus,20,0,22,extra
        cycles,Hokitika,Bicycle,30,0,33,extra
        cycles,Hokitika,Walk,50,45,90,extra
        rectangles,Haast,Bus,2,0,5,exposed
        rectangles,Haast,Bicycle,3,0,5,exposed
        rectangles,Hokitika,Bus,20,17,22,extra
        rectangles,Hokitika,Bicycle,30,28,33,extra

        """,
      stderr: """
        2 sensitive cells, required range 5
        method      hidden cells  their sum  audit
        cycles                 6        145  passed, chosen
        rectangles             4         55  failed, 2 exposed

        """,
    }
  })
}

test "bad input and bad options exit with 2" with scenarios {
  with_tool(() => {
    expect run_command("release x")
      == CommandResult { exit_code: 2, stderr: "withhold: \"x\": no such file or folder\n" }
    expect run_command("release", input: ",a,T\nx,7,7\nT,7,8") == CommandResult {
      exit_code: 2,
      stderr: "withhold: the totals don't add up to the grand total\n",
    }

    expect run_command("release --hide-totals", input: ",a,T\nx,3,3\nT,3,4").exit_code == 2
    expect run_command("release --hide-totals", input: ",a,T\nx,3,S\nT,3,3").exit_code == 2
    expect run_command("release commuters.csv --range 0").exit_code == 2
    expect run_command("release commuters.csv --threshold 0").exit_code == 2
    expect run_command("invent --rows 10001 --columns 1000").exit_code == 2

    write_file("latin1.csv", concat([",Caf", [0xe9], ",T\nx,7,7\nT,7,7"]))
    expect run_command("release latin1.csv")
      == CommandResult { exit_code: 2, stderr: "withhold: the table isn't UTF-8 text\n" }
  })
}

// Python that raises an error, either at once or after it has flagged the first cell.
shared type FailingPython { can_flag: Bool }

FailingPython is OldModule {
  fn flag_sensitive(self, _counts: [List<Count>], _threshold: Count) -> List<Place>
      fails glue.LibraryError {
    if not @can_flag { fail glue.LibraryError { message: "no flags" } }
    [Place { row: 0, column: 0 }]
  }

  fn hide_rectangles(
    self,
    _counts: [List<Count>],
    _sensitive: [Place],
    _required_range: Count,
  ) -> List<Place> fails glue.LibraryError {
    fail glue.LibraryError { message: "no rectangles" }
  }
}

test "an error in Python exits with 3, and prints no table"
    with scenarios, OldModule = FailingPython { can_flag: each(false, true) } {
  message = if OldModule.can_flag { "no rectangles" } else { "no flags" }
  command =
    each("release", "audit", "release --hide-totals --range 99", "audit --hide-totals --range 99")
  with_tool(() => {
    expect run_command(command, input: ",a,b,T\nx,2,10,12\ny,20,30,50\nT,22,40,62")
      == CommandResult { exit_code: 3, stderr: "withhold: the Python module failed: {message}\n" }
  })
}

test "invent follows its options" with scenarios {
  with_tool(() => {
    expect run_command("invent --rows 3 --columns 2 --seed 7")
      == CommandResult { stdout: to_csv(invented_table(rows: 3, columns: 2, seed: 7)) }
  })
}

test "labels come back as they were" with scenarios {
  input = "\"Age, years\",+65,Total\n\"\"\"Other\"\"\nareas\",7,7\nTotal,7,7\n"
  with_tool(() => { expect run_command("release", input: input).stdout == input })
}

fn written(grid: Grid, hidden: Set<Place>) -> Text {
  var text = "{",c".repeat(grid.width())},Total\n"
  for row in 0..=grid.height() {
    text.add(if row < grid.height() { "r{row}" } else { "Total" })
    for column in 0..=grid.width() {
      place = Place { row, column }
      text.add(if hidden.has(place) { ",S" } else { ",{grid.at(place)}" })
    }

    text.add("\n")
  }

  text
}

test "a reader who tries every table can't expose a sensitive cell" (seed: u32) with scenarios {
  var rng = random.new(seed)
  grid = random_grid(edit rng, max_side: 3, largest: 4)
  threshold = rng.between(2, 5)
  range = rng.between(1, 4)
  sensitive = places(grid).filter(place => 0 < grid.at(place) < threshold)
  with_tool(() => {
    outcome =
      run_command("release --threshold {threshold} --range {range}", input: written(grid, Set()))
    if outcome.exit_code == 0 {
      hidden = blanks_in(outcome.stdout, places(grid))
      expect outcome.stdout == written(grid, hidden)
      expect survives_trial(grid, hidden, sensitive, threshold, range)
      expect not (grid.row_totals + grid.column_totals).any(total => 0 < total < threshold)
    } else {
      expect outcome.exit_code == 1 and outcome.stdout == ""
      expect not survives_trial(grid, Set.of(places(grid)), sensitive, threshold, range)
    }
  })
}

fn blanks_in(output: Str, among: [Place]) -> Set<Place> {
  fields = output.lines().map(line => line.split(',').list())
  Set.of(among.filter(place => fields[place.row + 1][place.column + 1] == "S"))
}

fn survives_trial(
  grid: Grid,
  hidden: Set<Place>,
  sensitive: [Place],
  threshold: Int,
  range: Int,
) -> Bool {
  found = counts_by_trial(grid, hidden, ceiling: grid.grand_total + threshold + range)
  sensitive.all(place => {
    found.get(place) is some(counts) and counts.size > range and counts.has(threshold)
  })
}

test "with --hide-totals, small totals are hidden, and any that they need" with scenarios {
  (command, input, output) = each(
    (
      "release --hide-totals",
      "Area,Bus,Bicycle,Total\nHaast,3,0,3\nGreymouth,200,300,500\nHokitika,20,30,50\n"
        + "Ross,0,0,0\nTotal,223,330,553\n",
      "Area,Bus,Bicycle,Total\nHaast,S,0,S\nGreymouth,200,300,500\nHokitika,S,30,S\n"
        + "Ross,0,0,0\nTotal,223,330,553\n",
    ),
    (
      "release --hide-totals",
      "Area,Bus,Bicycle,Total\nHaast,3,0,3\nRoss,4,0,4\nHokitika,20,30,50\nTotal,27,30,57\n",
      "Area,Bus,Bicycle,Total\nHaast,S,0,S\nRoss,S,0,S\nHokitika,20,30,50\nTotal,27,30,57\n",
    ),
    (
      "release --hide-totals --threshold 10",
      "Area,Bus,Bicycle,Total\nHaast,20,3,23\nHokitika,30,4,34\nTotal,50,7,57\n",
      "Area,Bus,Bicycle,Total\nHaast,S,S,23\nHokitika,S,S,34\nTotal,S,S,57\n",
    ),
    (
      "release --hide-totals",
      "Area,Bus,Bicycle,Walk,Total\nHaast,2,20,20,42\nTotal,2,20,20,42\n",
      "Area,Bus,Bicycle,Walk,Total\nHaast,S,S,20,42\nTotal,S,S,20,42\n",
    ),
    (
      "release --hide-totals",
      "Area,Bus,Bicycle,Total\nHaast,2,0,2\nHokitika,0,30,30\nTotal,2,30,32\n",
      "Area,Bus,Bicycle,Total\nHaast,S,0,S\nHokitika,0,S,S\nTotal,S,S,32\n",
    ),
    (
      "release --hide-totals",
      "Area,Bus,Bicycle,Walk,Total\nHaast,2,3,40,45\nHokitika,20,30,50,100\nTotal,22,33,90,145\n",
      "Area,Bus,Bicycle,Walk,Total\nHaast,S,S,S,45\nHokitika,S,S,S,100\nTotal,22,33,90,145\n",
    ),
  )

  with_tool(() => {
    outcome = run_command(command, input: input)
    expect outcome.exit_code == 0 and outcome.stdout == output
  })
}

test "the audit and the summary count a hidden total as a cell" with scenarios {
  input = "Area,Bus,Bicycle,All modes\nHaast,2,3,5\nHokitika,20,30,50\nWest Coast,22,33,55\n"
  with_tool(() => {
    expect run_command("audit --hide-totals", input: input) == CommandResult {
      stdout: """
        method,row,column,count,low,high,status
        cycles,Haast,Bus,2,0,22,protected
        cycles,Haast,Bicycle,3,0,33,protected
        cycles,Haast,All modes,5,0,55,protected
        cycles,Hokitika,Bus,20,0,22,extra
        cycles,Hokitika,Bicycle,30,0,33,extra
        cycles,Hokitika,All modes,50,0,55,extra
        rectangles,Haast,Bus,2,0,5,exposed
        rectangles,Haast,Bicycle,3,0,5,exposed
        rectangles,Haast,All modes,5,5,5,exposed
        rectangles,Hokitika,Bus,20,17,22,extra
        rectangles,Hokitika,Bicycle,30,28,33,extra

        """,
      stderr: """
        3 sensitive cells, required range 5
        method      hidden cells  their sum  audit
        cycles                 6        110  passed, chosen
        rectangles             5         60  failed, 3 exposed

        """,
    }
  })
}

test "the audit says where nothing bounds a cell" with scenarios {
  input = "Area,Bus,Total\nHaast,3,3\nTotal,3,3\n"
  with_tool(() => {
    expect run_command("audit --hide-totals", input: input) == CommandResult {
      stdout: """
        method,row,column,count,low,high,status
        cycles,Haast,Bus,3,0,unbounded,protected
        cycles,Haast,Total,3,0,unbounded,protected
        cycles,Total,Bus,3,0,unbounded,protected
        cycles,Total,Total,3,0,unbounded,protected
        rectangles,Haast,Bus,3,0,unbounded,protected
        rectangles,Haast,Total,3,0,unbounded,protected
        rectangles,Total,Bus,3,0,unbounded,protected
        rectangles,Total,Total,3,0,unbounded,protected

        """,
      stderr: """
        4 sensitive cells, required range 5
        method      hidden cells  their sum  audit
        cycles                 4         12  passed, chosen
        rectangles             4         12  passed

        """,
    }
  })
}

test "the old module is given no totals" with scenarios {
  input = written(Grid.of([[3, 0], [20, 30]]), Set())
  with_tool(() => {
    expect run_command("release --hide-totals", input: input).exit_code == 0
  })

  expect OldModule.flag_sensitive.calls[0].args.counts == [[3, 0], [20, 30]]
  expect OldModule.hide_rectangles.calls[0].args.counts == [[3, 0], [20, 30]]
  expect OldModule.hide_rectangles.calls[0].args.sensitive == marked("x").keys()
}

test "totals are hidden for a flagged count that isn't small" with scenarios {
  OldModule.flag_sensitive.answer_next(marked("x").keys())
  grid = Grid.of([[20], [30]])
  with_tool(() => {
    expect run_command("release --hide-totals", input: written(grid, Set())).stdout
      == written(grid, marked("xx xx"))
  })
}

test "--hide-totals changes only the tables that would be refused" (seed: u32) with scenarios {
  var rng = random.new(seed)
  input = written(uneven_grid(edit rng, max_side: 6), Set())
  command = "{each("release", "audit")} --threshold {rng.between(2, 6)} --range {rng.between(1, 6)}"
  with_tool(() => {
    without = run_command(command, input: input)
    outcome = run_command("{command} --hide-totals", input: input)
    expect outcome.exit_code == 0
    expect (outcome == without) == (without.exit_code == 0)
  })
}

test "a reader who tries every table can't expose a sensitive total" (seed: u32) with scenarios {
  var rng = random.new(seed)
  (max_side, largest) = each((2, 4), (3, 1))
  grid = random_grid(edit rng, max_side, Count(largest))
  threshold = rng.between(2, 4)
  range = rng.between(1, 4)
  command = "release --hide-totals --threshold {threshold} --range {range}"
  with_tool(() => {
    outcome = run_command(command, input: written(grid, Set()))
    hidden = blanks_in(outcome.stdout, places(grid) + grid.totals())
    expect outcome.exit_code == 0 and outcome.stdout == written(grid, hidden)
    expect survives_trial(grid, hidden, small_cells(grid, threshold), threshold, range)
  })
}

const three_areas =
  "Area,Bus,Bicycle,Total\nHaast,3,40,43\nHokitika,20,30,50\nGreymouth,200,300,500\n"
    + "Total,223,370,593\n"

const west_coast: Str = embed "../examples/west_coast.csv"

test "a kept row is shown in full, and others are hidden in its place" with scenarios {
  header = "Area,Bus,Bicycle,Total"
  (command, input, output) = each(
    (
      "release --keep-row Hokitika",
      Text(three_areas),
      "{header}\nHaast,S,S,43\nHokitika,20,30,50\nGreymouth,S,S,500\nTotal,223,370,593\n",
    ),
    (
      "release --keep-row 'Ōkārito, North' --keep-row Hokitika --keep-row Hokitika",
      "{header}\n\"Ōkārito, North\",12,9,21\nHokitika,20,30,50\nHaast,3,40,43\n"
        + "Greymouth,200,300,500\nTotal,235,379,614\n",
      "{header}\n\"Ōkārito, North\",12,9,21\nHokitika,20,30,50\nHaast,S,S,43\n"
        + "Greymouth,S,S,500\nTotal,235,379,614\n",
    ),
    (
      "release --hide-totals --keep-row Hokitika",
      Text(west_coast),
      "{header}\nHaast,S,0,S\nGreymouth,S,300,S\nHokitika,20,30,50\nRoss,0,0,0\nTotal,223,330,553\n",
    ),
  )

  with_tool(() => {
    outcome = run_command(command, input: input)
    expect outcome.exit_code == 0 and outcome.stdout == output
  })
}

test "the audit shows that both methods go around a kept row" with scenarios {
  with_tool(() => {
    expect run_command("audit --keep-row Hokitika", input: three_areas) == CommandResult {
      stdout: """
        method,row,column,count,low,high,status
        cycles,Haast,Bus,3,0,43,protected
        cycles,Haast,Bicycle,40,0,43,extra
        cycles,Greymouth,Bus,200,160,203,extra
        cycles,Greymouth,Bicycle,300,297,340,extra
        rectangles,Haast,Bus,3,0,43,protected
        rectangles,Haast,Bicycle,40,0,43,extra
        rectangles,Greymouth,Bus,200,160,203,extra
        rectangles,Greymouth,Bicycle,300,297,340,extra

        """,
      stderr: """
        1 sensitive cell, required range 5
        method      hidden cells  their sum  audit
        cycles                 4        543  passed, chosen
        rectangles             4        543  passed

        """,
    }
  })
}

test "the audit shows that a kept row's total isn't hidden" with scenarios {
  input = "Area,Bus,Bicycle,Total\nHokitika,20,30,50\nHaast,3,0,3\nGreymouth,200,300,500\n"
    + "Total,223,330,553\n"
  with_tool(() => {
    outcome = run_command("audit --hide-totals --keep-row Hokitika", input: input)
    expect outcome.exit_code == 0
    expect outcome.stdout == """
      method,row,column,count,low,high,status
      cycles,Haast,Bus,3,0,203,protected
      cycles,Haast,Total,3,0,203,protected
      cycles,Greymouth,Bus,200,0,203,extra
      cycles,Greymouth,Total,500,300,503,extra
      rectangles,Haast,Bus,3,0,3,exposed
      rectangles,Haast,Bicycle,0,0,3,extra
      rectangles,Haast,Total,3,3,3,exposed
      rectangles,Greymouth,Bus,200,200,203,extra
      rectangles,Greymouth,Bicycle,300,297,300,extra

      """
  })
}

test "a label that doesn't match just one row is a bad option" with scenarios {
  two_rosses = "Area,Bus,Bicycle,Total\nHaast,3,40,43\nHokitika,20,30,50\nGreymouth,200,300,500\n"
    + "Ross,12,9,21\nRoss,15,8,23\nTotal,250,387,637\n"
  (label, input, rows) = each(
    ("hokitika", Text(three_areas), "no row has"),
    ("Total", Text(three_areas), "no row has"),
    ("Ross", two_rosses, "2 rows have"),
  )

  command = each("release", "audit")
  with_tool(() => {
    expect run_command("{command} --keep-row {label}", input: input) == CommandResult {
      exit_code: 2,
      stderr: "withhold: --keep-row \"{label}\": {rows} that label between the header and the last row\n",
    }
  })
}

// The last is a character that's escaped in an argument, which is the form that run_command takes.
test "any label can be named" with scenarios {
  label = each("", " 15 ", "-x", "--range", "\u{10fe80}")
  input = ",a,T\n{label},7,7\nT,7,7\n"
  with_tool(() => {
    expect run_command("release --keep-row '{system.decode_file_name(label)}'", input: input).stdout
      == input
  })
}

test "a row with a small count can't be kept, whatever else is allowed" with scenarios {
  command = "{each("release", "audit")} {each("", "--hide-totals")} --keep-row Haast"
  input = each(Text(three_areas), Text(west_coast))
  with_tool(() => {
    expect run_command(command, input: input) == CommandResult {
      exit_code: 2,
      stderr: `withhold: --keep-row "Haast": its count in column "Bus" is sensitive, `
        + "and has to be hidden\n",
    }
  })
}

test "nor can a row in which Python flags a count that isn't small" with scenarios {
  OldModule.flag_sensitive.answer_next(marked("x. .x").keys())
  command = "{each("release", "audit")} {each("", "--hide-totals")} --keep-row Hokitika"
  with_tool(() => {
    expect run_command(command, input: three_areas) == CommandResult {
      exit_code: 2,
      stderr: `withhold: --keep-row "Hokitika": its count in column "Bicycle" is sensitive, `
        + "and has to be hidden\n",
    }
  })
}

test "a count that only the kept rows could protect is refused, or costs totals" with scenarios {
  options = "--keep-row Hokitika --keep-row Greymouth"
  with_tool(() => {
    expect run_command("release {options}", input: three_areas) == CommandResult {
      exit_code: 1,
      stderr: `withhold: the totals and the kept rows leave row "Haast", column "Bus" `
        + "too little range, so no table can be released; try --hide-totals\n",
    }

    audited = run_command("audit {options}", input: three_areas)
    expect audited.exit_code == 1 and audited.stdout.contains("cycles,Haast,Bus,3,3,3,exposed\n")
    expect run_command("release {options} --hide-totals", input: three_areas).stdout
      == "Area,Bus,Bicycle,Total\nHaast,S,S,43\nHokitika,20,30,50\nGreymouth,200,300,500\n"
        + "Total,S,S,593\n"
  })
}

test "a reader who tries every table gains nothing from the kept rows" (seed: u32) with scenarios {
  var rng = random.new(seed)
  grid = random_grid(edit rng, max_side: 3, largest: 4)
  threshold = rng.between(2, 3)
  range = rng.between(1, 4)
  sensitive = small_cells(grid, threshold)
  kept_rows = random_kept_rows(edit rng, grid, Set.of(sensitive))
  command = "release --threshold {threshold} --range {range}"
    + kept_rows.map(row => " --keep-row r{row}").join("")
  allowed = Set.of(outside(kept_rows, places(grid)))
  with_tool(() => {
    without = run_command(command, input: written(grid, Set()))
    outcome = run_command("{command} --hide-totals", input: written(grid, Set()))
    hidden = blanks_in(outcome.stdout, outside(kept_rows, places(grid) + grid.totals()))
    expect outcome.exit_code == 0 and outcome.stdout == written(grid, hidden)
    expect survives_trial(grid, hidden, sensitive, threshold, range)
    if survives_trial(grid, allowed, sensitive, threshold, range) {
      expect without == outcome and allowed.has_all(hidden)
    } else {
      expect without.exit_code == 1 and without.stdout == ""
    }
  })
}

const warning =
  "warning: give out no other release of this table, since two can together reveal a hidden count\n"

// The first two releases together give away x's 2.
test "a release that keeps a row and hides a cell ends with a warning" with scenarios {
  rows: List<List<Count>> = [[2, 10], [20, 30], [40, 50], [70, 80]]
  (options, height, picture) = each(
    ("--keep-row r1", 3, "xx .. xx"),
    ("--keep-row r2", 3, "xx xx .."),
    ("--keep-row r1 --keep-row r2", 4, "xx .. .. xx"),
    ("--keep-row r1 --threshold 2", 3, ""),
  )

  grid = Grid.of(rows[..height])
  with_tool(() => {
    outcome = run_command("release {options}", input: written(grid, Set()))
    expect outcome.exit_code == 0 and outcome.stdout == written(grid, marked(picture))
    expect outcome.stderr.contains("passed, chosen")
    expect outcome.stderr.ends_with("\n{warning}") == (picture != "")
  })
}

// The label S is there to be mistaken for a blank.
test "just the releases that keep a row and hide a cell warn, once and last" (seed: u32)
    with scenarios {
  var rng = random.new(seed)
  grid = uneven_grid(edit rng, max_side: 5)
  threshold = rng.between(1, 4)
  kept_rows = random_kept_rows(edit rng, grid, Set.of(small_cells(grid, threshold)))
  command = each("release", "audit")
  options = "--threshold {threshold} --range {rng.between(1, 6)} {each("", "--hide-totals")}"
    + kept_rows.map(row => " --keep-row r{row}").join("")
  with_tool(() => {
    outcome = run_command("{command} {options}", input: "S{written(grid, Set())}")
    is_due = command == "release"
      and outcome.exit_code == 0
      and not kept_rows.is_empty()
      and not blanks_in(outcome.stdout, places(grid) + grid.totals()).is_empty()
    expect outcome.stderr.count("warning") == Int(is_due)
    expect outcome.stderr.ends_with("\n{warning}") == is_due
  })
}

test "the help says to keep every customer's row in one release" with scenarios {
  with_tool(() => {
    help = run_command("release --help").stdout.words().list().join(" ")
    expect help.contains("keep every customer's row in one release")
  })
}

// The four hidden cells have to be equal, so their sum would give away the 3.
test "the summary of a release has no sums, but the audit's has" with scenarios {
  input = "Area,Bus,Bicycle,Total\nHaast,3,0,3\nTotal,3,0,3\n"
  with_tool(() => {
    expect run_command("release --hide-totals", input: input) == CommandResult {
      stdout: "Area,Bus,Bicycle,Total\nHaast,S,0,S\nTotal,S,0,S\n",
      stderr: """
        4 sensitive cells, required range 5
        method      hidden cells  audit
        cycles                 4  passed, chosen
        rectangles             4  passed

        """,
    }

    expect run_command("audit --hide-totals", input: input) == CommandResult {
      stdout: """
        method,row,column,count,low,high,status
        cycles,Haast,Bus,3,0,unbounded,protected
        cycles,Haast,Total,3,0,unbounded,protected
        cycles,Total,Bus,3,0,unbounded,protected
        cycles,Total,Total,3,0,unbounded,protected
        rectangles,Haast,Bus,3,0,unbounded,protected
        rectangles,Haast,Total,3,0,unbounded,protected
        rectangles,Total,Bus,3,0,unbounded,protected
        rectangles,Total,Total,3,0,unbounded,protected

        """,
      stderr: """
        4 sensitive cells, required range 5
        method      hidden cells  their sum  audit
        cycles                 4         12  passed, chosen
        rectangles             4         12  passed

        """,
    }
  })
}

// Every count but 0 is far above the number of cells, and so is any sum of them. In some runs
// Python flags every cell, so that both methods can fail.
test "whatever a release says on standard error, it counts only cells" (seed: u32) with scenarios {
  var rng = random.new(seed)
  small = uneven_grid(edit rng, max_side: 5)
  grid = Grid.of(small.counts.map(line => line.map(count => Count(count * 1000))))
  threshold = rng.between(1, 4) * 1000
  range = rng.between(1, 6) * 1000
  kept_rows = random_kept_rows(edit rng, grid, Set.of(small_cells(grid, threshold)))
  if each(false, true) {
    OldModule.flag_sensitive.answer_next(outside(kept_rows, places(grid)))
  }

  command = "release --threshold {threshold} --range {range} {each("", "--hide-totals")}"
    + kept_rows.map(row => " --keep-row r{row}").join("")
  with_tool(() => {
    said = run_command(command, input: written(grid, Set())).stderr
    for word in said.replace("required range {range}\n", "").split_in(not_digit) {
      if word.to_int() is some(number) { expect number <= places(grid).size + grid.totals().size }
    }
  })
}

const not_digit = ascii_set_where(c => c is not '0'..='9')

// test/national.py has these two tables at their real sizes.
test "a table of home by workplace loses just its sensitive cells" with scenarios {
  grid =
    Grid.of(List.filled_by(24, i => List.filled_by(24, j => Count(300 / (1 + (i - j) * (i - j))))))
  with_tool(() => {
    outcome = run_command("release", input: written(grid, Set()))
    expect outcome.exit_code == 0 and outcome.stdout == written(grid, Set.of(small_cells(grid, 6)))
  })
}

test "a table of small area by sex loses each row that has a small count" with scenarios {
  grid = Grid.of(List.filled_by(105, i => [Count(1 + i % 100), Count(40 + i % 23)]))
  hidden = Set.of(places(grid).filter(place => place.row % 100 < 5))
  with_tool(() => {
    outcome = run_command("release", input: written(grid, Set()))
    expect outcome.exit_code == 0 and outcome.stdout == written(grid, hidden)
  })
}
