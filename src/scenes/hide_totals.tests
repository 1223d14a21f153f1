// What --hide-totals changes.
import random
import server/scenarios { run_command }
import ../grid { Grid }
import ../main { with_tool }
import ../old_module { OldModule }
import ../samples { marked, uneven_grid }
import ./tables { written }

test "with --hide-totals, small totals are hidden, and any that they need" with scenarios {
  (command, input, output) = each(
    (
      "release --hide-totals",
      "Area,Bus,Bicycle,Total\nHaast,3,0,3\nGreymouth,200,300,500\nHokitika,20,30,50\n"
        + "Ross,0,0,0\nTotal,223,330,553\n",
      "Area,Bus,Bicycle,Total\nHaast,S,0,S\nGreymouth,200,300,500\nHokitika,S,30,S\n"
        + "Ross,0,0,0\nTotal,223,330,553\n",
    ),
    (
      "release --hide-totals",
      "Area,Bus,Bicycle,Total\nHaast,3,0,3\nRoss,4,0,4\nHokitika,20,30,50\nTotal,27,30,57\n",
      "Area,Bus,Bicycle,Total\nHaast,S,0,S\nRoss,S,0,S\nHokitika,20,30,50\nTotal,27,30,57\n",
    ),
    (
      "release --hide-totals --threshold 10",
      "Area,Bus,Bicycle,Total\nHaast,20,3,23\nHokitika,30,4,34\nTotal,50,7,57\n",
      "Area,Bus,Bicycle,Total\nHaast,S,S,23\nHokitika,S,S,34\nTotal,S,S,57\n",
    ),
    (
      "release --hide-totals",
      "Area,Bus,Bicycle,Walk,Total\nHaast,2,20,20,42\nTotal,2,20,20,42\n",
      "Area,Bus,Bicycle,Walk,Total\nHaast,S,S,20,42\nTotal,S,S,20,42\n",
    ),
    (
      "release --hide-totals",
      "Area,Bus,Bicycle,Total\nHaast,2,0,2\nHokitika,0,30,30\nTotal,2,30,32\n",
      "Area,Bus,Bicycle,Total\nHaast,S,0,S\nHokitika,0,S,S\nTotal,S,S,32\n",
    ),
    (
      "release --hide-totals",
      "Area,Bus,Bicycle,Walk,Total\nHaast,2,3,40,45\nHokitika,20,30,50,100\nTotal,22,33,90,145\n",
      "Area,Bus,Bicycle,Walk,Total\nHaast,S,S,S,45\nHokitika,S,S,S,100\nTotal,22,33,90,145\n",
    ),
  )

  with_tool(() => {
    outcome = run_command(command, input: input)
    expect outcome.exit_code == 0 and outcome.stdout == output
  })
}

test "totals are hidden for a flagged count that isn't small" with scenarios {
  OldModule.flag_sensitive.answer_next(marked("x").keys())
  grid = Grid.of([[20], [30]])
  with_tool(() => {
    expect run_command("release --hide-totals", input: written(grid, Set())).stdout
      == written(grid, marked("xx xx"))
  })
}

test "--hide-totals changes only the tables that would be refused" (seed: u32) with scenarios {
  var rng = random.new(seed)
  input = written(uneven_grid(edit rng, max_side: 6), Set())
  command = "{each("release", "audit")} --threshold {rng.between(2, 6)} --range {rng.between(1, 6)}"
  with_tool(() => {
    without = run_command(command, input: input)
    outcome = run_command("{command} --hide-totals", input: input)
    expect outcome.exit_code == 0
    expect (outcome == without) == (without.exit_code == 0)
  })
}

test "the old module is given no totals" with scenarios {
  input = written(Grid.of([[3, 0], [20, 30]]), Set())
  with_tool(() => {
    expect run_command("release --hide-totals", input: input).exit_code == 0
  })

  expect OldModule.flag_sensitive.calls[0].args.counts == [[3, 0], [20, 30]]
  expect OldModule.hide_rectangles.calls[0].args.counts == [[3, 0], [20, 30]]
  expect OldModule.hide_rectangles.calls[0].args.sensitive == marked("x").keys()
}
