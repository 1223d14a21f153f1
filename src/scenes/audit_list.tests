// What `audit` prints.
import server/scenarios { CommandResult, run_command }
import ../main { with_tool }
import ./tables { haast, three_areas }

test "the audit shows where a rectangle is too narrow" with scenarios {
  input = ",a,b,c,T\nx,1,6,7,14\ny,20,20,20,60\nT,21,26,27,74"
  with_tool(() => {
    expect run_command("audit --range 10", input: input) == CommandResult {
      stdout: """
        method,row,column,count,low,high,status
        cycles,x,a,1,0,14,protected
        cycles,x,b,6,0,14,extra
        cycles,x,c,7,0,14,extra
        cycles,y,a,20,7,21,extra
        cycles,y,b,20,12,26,extra
        cycles,y,c,20,13,27,extra
        rectangles,x,a,1,0,7,exposed
        rectangles,x,b,6,0,7,extra
        rectangles,y,a,20,14,21,extra
        rectangles,y,b,20,19,26,extra

        """,
      stderr: """
        1 sensitive cell, required range 10
        method      hidden cells  their sum  audit
        cycles                 6         74  passed, chosen
        rectangles             4         47  failed, 1 exposed

        """,
    }

    refused = run_command("audit --range 15", input: input)
    expect refused.exit_code == 1 and refused.stderr.ends_with("; try --hide-totals\n")
  })
}

test "the audit shows where a rectangle stays below the threshold" with scenarios {
  with_tool(() => {
    expect run_command("audit", input: haast) == CommandResult {
      stdout: """
        method,row,column,count,low,high,status
        cycles,Haast,Bus,2,0,22,protected
        cycles,Haast,Bicycle,3,0,33,protected
        cycles,Haast,Walk,40,0,45,extra
        cycles,Hokitika,Bus,20,0,22,extra
        cycles,Hokitika,Bicycle,30,0,33,extra
        cycles,Hokitika,Walk,50,45,90,extra
        rectangles,Haast,Bus,2,0,5,exposed
        rectangles,Haast,Bicycle,3,0,5,exposed
        rectangles,Hokitika,Bus,20,17,22,extra
        rectangles,Hokitika,Bicycle,30,28,33,extra

        """,
      stderr: """
        2 sensitive cells, required range 5
        method      hidden cells  their sum  audit
        cycles                 6        145  passed, chosen
        rectangles             4         55  failed, 2 exposed

        """,
    }
  })
}

test "the audit and the summary count a hidden total as a cell" with scenarios {
  input = "Area,Bus,Bicycle,All modes\nHaast,2,3,5\nHokitika,20,30,50\nWest Coast,22,33,55\n"
  with_tool(() => {
    expect run_command("audit --hide-totals", input: input) == CommandResult {
      stdout: """
        method,row,column,count,low,high,status
        cycles,Haast,Bus,2,0,22,protected
        cycles,Haast,Bicycle,3,0,33,protected
        cycles,Haast,All modes,5,0,55,protected
        cycles,Hokitika,Bus,20,0,22,extra
        cycles,Hokitika,Bicycle,30,0,33,extra
        cycles,Hokitika,All modes,50,0,55,extra
        rectangles,Haast,Bus,2,0,5,exposed
        rectangles,Haast,Bicycle,3,0,5,exposed
        rectangles,Haast,All modes,5,5,5,exposed
        rectangles,Hokitika,Bus,20,17,22,extra
        rectangles,Hokitika,Bicycle,30,28,33,extra

        """,
      stderr: """
        3 sensitive cells, required range 5
        method      hidden cells  their sum  audit
        cycles                 6        110  passed, chosen
        rectangles             5         60  failed, 3 exposed

        """,
    }
  })
}

test "the audit says where nothing bounds a cell, and its summary has the sums" with scenarios {
  input = each(
    "Area,Bus,Total\nHaast,3,3\nTotal,3,3\n",
    "Area,Bus,Bicycle,Total\nHaast,3,0,3\nTotal,3,0,3\n",
  )

  with_tool(() => {
    expect run_command("audit --hide-totals", input: input) == CommandResult {
      stdout: """
        method,row,column,count,low,high,status
        cycles,Haast,Bus,3,0,unbounded,protected
        cycles,Haast,Total,3,0,unbounded,protected
        cycles,Total,Bus,3,0,unbounded,protected
        cycles,Total,Total,3,0,unbounded,protected
        rectangles,Haast,Bus,3,0,unbounded,protected
        rectangles,Haast,Total,3,0,unbounded,protected
        rectangles,Total,Bus,3,0,unbounded,protected
        rectangles,Total,Total,3,0,unbounded,protected

        """,
      stderr: """
        4 sensitive cells, required range 5
        method      hidden cells  their sum  audit
        cycles                 4         12  passed, chosen
        rectangles             4         12  passed

        """,
    }
  })
}

test "the audit shows that both methods go around a kept row" with scenarios {
  with_tool(() => {
    expect run_command("audit --keep-row Hokitika", input: three_areas) == CommandResult {
      stdout: """
        method,row,column,count,low,high,status
        cycles,Haast,Bus,3,0,43,protected
        cycles,Haast,Bicycle,40,0,43,extra
        cycles,Greymouth,Bus,200,160,203,extra
        cycles,Greymouth,Bicycle,300,297,340,extra
        rectangles,Haast,Bus,3,0,43,protected
        rectangles,Haast,Bicycle,40,0,43,extra
        rectangles,Greymouth,Bus,200,160,203,extra
        rectangles,Greymouth,Bicycle,300,297,340,extra

        """,
      stderr: """
        1 sensitive cell, required range 5
        method      hidden cells  their sum  audit
        cycles                 4        543  passed, chosen
        rectangles             4        543  passed

        """,
    }
  })
}

test "the audit shows that a kept row's total isn't hidden" with scenarios {
  input = "Area,Bus,Bicycle,Total\nHokitika,20,30,50\nHaast,3,0,3\nGreymouth,200,300,500\n"
    + "Total,223,330,553\n"
  with_tool(() => {
    outcome = run_command("audit --hide-totals --keep-row Hokitika", input: input)
    expect outcome.exit_code == 0
    expect outcome.stdout == """
      method,row,column,count,low,high,status
      cycles,Haast,Bus,3,0,203,protected
      cycles,Haast,Total,3,0,203,protected
      cycles,Greymouth,Bus,200,0,203,extra
      cycles,Greymouth,Total,500,300,503,extra
      rectangles,Haast,Bus,3,0,3,exposed
      rectangles,Haast,Bicycle,0,0,3,extra
      rectangles,Haast,Total,3,3,3,exposed
      rectangles,Greymouth,Bus,200,200,203,extra
      rectangles,Greymouth,Bicycle,300,297,300,extra

      """
  })
}

test "the audit still prints its list if neither method passes" with scenarios {
  input = "Area,Bus,Bicycle,Total\nHaast,2,20,22\nTotal,2,20,22\n"
  with_tool(() => {
    expect run_command("audit", input: input) == CommandResult {
      exit_code: 1,
      stdout: """
        method,row,column,count,low,high,status
        cycles,Haast,Bus,2,2,2,exposed
        rectangles,Haast,Bus,2,2,2,exposed

        """,
      stderr: """
        1 sensitive cell, required range 5
        method      hidden cells  their sum  audit
        cycles                 1          2  failed, 1 exposed
        rectangles             1          2  failed, 1 exposed
        withhold: neither method passed the audit, so no table can be released; try --hide-totals

        """,
    }
  })
}

test "the audit marks a label that a spreadsheet would take for a formula" with scenarios {
  input = "Area,Bus,Bicycle,Total\n=Haast,3,40,43\nRoss,20,30,50\nTotal,23,70,93\n"
  with_tool(() => {
    outcome = run_command("audit", input: input)
    expect outcome.exit_code == 0
    expect outcome.stdout == """
      method,row,column,count,low,high,status
      "cycles","'=Haast","Bus","3","0","23","protected"
      "cycles","'=Haast","Bicycle","40","20","43","extra"
      cycles,Ross,Bus,20,0,23,extra
      cycles,Ross,Bicycle,30,27,50,extra
      "rectangles","'=Haast","Bus","3","0","23","protected"
      "rectangles","'=Haast","Bicycle","40","20","43","extra"
      rectangles,Ross,Bus,20,0,23,extra
      rectangles,Ross,Bicycle,30,27,50,extra

      """
  })
}
