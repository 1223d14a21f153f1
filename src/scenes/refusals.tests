// Tables that can't be protected with their totals published.
import server/scenarios { CommandResult, run_command }
import ../main { with_tool }
import ../old_module { OldModule }
import ../samples { marked }
import ./tables { commuters }

// In the second case, only the last of the three small counts is in a row that's too small.
test "a table that its totals rule out is refused, and the cell is named" with scenarios {
  (input, options, cell) = each(
    (commuters, "--range 64", `row "Kaikōura", column "Bus"`),
    (",a,b,T\nx,2,3,5\ny,20,30,50\nz,0,4,4\nT,22,37,59", "--threshold 5", `row "z", column "b"`),
  )

  with_tool(() => {
    expect run_command("release {options}", input: input) == CommandResult {
      exit_code: 1,
      stderr: "withhold: the totals alone leave {cell} too little range, "
        + "so no table can be released; try --hide-totals\n",
    }
  })
}

// In the last two cases, a later cell has too little range.
test "a table with a small total is refused, and the first cell is named" with scenarios {
  (input, command, cell) = each(
    (
      "Area,Bus,Bicycle,Total\nHaast,2,3,5\nHokitika,20,30,50\nTotal,22,33,55\n",
      "release",
      `row "Haast", column "Bus"`,
    ),
    (
      "Area,Bus,Bicycle,Total\nHaast,20,3,23\nHokitika,30,4,34\nTotal,50,7,57\n",
      "release --threshold 10",
      `row "Haast", column "Bicycle"`,
    ),
    (",a,b,T\nx,0,1,1\ny,20,30,50\nT,20,31,51", "release --range 1", `row "x", column "b"`),
    (
      "Area,Bus,Bicycle,Walk,Total\nHaast,20,2,30,52\nHokitika,25,3,35,63\n"
        + "Greymouth,1,0,2,3\nTotal,46,5,67,118\n",
      "release",
      `row "Haast", column "Bicycle"`,
    ),
    (",a,b,T\nx,2,3,5\ny,20,30,50\nz,0,4,4\nT,22,37,59", "release", `row "x", column "a"`),
  )

  with_tool(() => {
    expect run_command(command, input: input) == CommandResult {
      exit_code: 1,
      stderr: "withhold: the totals alone show that {cell} is below the threshold, "
        + "so no table can be released; try --hide-totals\n",
    }
  })

  expect OldModule.flag_sensitive never called
}

// Python flags a count that isn't small, so only the audits find that it can't be protected.
test "no table is printed if neither method passes" with scenarios {
  OldModule.flag_sensitive.answer_next(marked(".x").keys())
  with_tool(() => {
    outcome = run_command("release commuters.csv --range 64 --threshold 1")
    expect outcome.exit_code == 1 and outcome.stdout == ""
    expect outcome.stderr.ends_with(
      "neither method passed the audit, so no table can be released; try --hide-totals\n"
    )
  })
}
