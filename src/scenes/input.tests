// How tables and options are read, and how `invent` makes a table.
import server/scenarios { CommandResult, run_command, write_file }
import ../invent { invented_table }
import ../main { with_tool }
import ../sheet { to_csv }
import ./tables { commuters }

test "labels come back as they were" with scenarios {
  input = "\"Age, years\",+65,Total\n\"\"\"Other\"\"\nareas\",7,7\nTotal,7,7\n"
  with_tool(() => { expect run_command("release", input: input).stdout == input })
}

test "a release keeps each field's text, but not a byte-order mark, CRs or needless quotes"
    with scenarios {
  input = "\u{feff}Area,Bus,Bicycle,Total\r\n\"Haast\",8,40,48\r\nRoss,20,30,50\r\n"
    + "=Greymouth,0200,300,500\r\nTotal,228,370,598\r\n"
  with_tool(() => {
    write_file("t.csv", input)
    outcome = run_command("release t.csv --threshold 2 --threshold 10")
    expect outcome.exit_code == 0
    expect outcome.stdout == """
      Area,Bus,Bicycle,Total
      Haast,S,S,48
      Ross,S,S,50
      =Greymouth,0200,300,500
      Total,228,370,598

      """
  })
}

test "a repeated --threshold or --range takes its last value" with scenarios {
  option = each("--threshold", "--range")
  (first, last) = each((2, 30), (30, 2))
  command = "{each("release", "audit")} commuters.csv"
  with_tool(() => {
    outcome = run_command("{command} {option} {first} {option} {last}")
    expect outcome == run_command("{command} {option} {last}")
    expect outcome != run_command("{command} {option} {first}")
  })
}

test "a row that doesn't add up is named" with scenarios {
  input = "Area,Bus,Bicycle,Total\nHaast,3,40,43\nRoss,20,30,51\nTotal,23,70,94\n"
  with_tool(() => {
    expect run_command("release", input: input) == CommandResult {
      exit_code: 2,
      stderr: "withhold: row \"Ross\" doesn't add up to the total in the last column\n",
    }
  })
}

test "bad input and bad options exit with 2" with scenarios {
  with_tool(() => {
    expect run_command("release x")
      == CommandResult { exit_code: 2, stderr: "withhold: \"x\": no such file or folder\n" }
    expect run_command("release", input: ",a,T\nx,7,7\nT,7,8") == CommandResult {
      exit_code: 2,
      stderr: "withhold: the totals don't add up to the grand total\n",
    }

    expect run_command("release --hide-totals", input: ",a,T\nx,3,3\nT,3,4").exit_code == 2
    expect run_command("release --hide-totals", input: ",a,T\nx,3,S\nT,3,3").exit_code == 2
    expect run_command("release commuters.csv --range 0").exit_code == 2
    expect run_command("release commuters.csv --threshold 0").exit_code == 2
    expect run_command("invent --rows 10001 --columns 1000").exit_code == 2

    write_file("latin1.csv", concat([",Caf", [0xe9], ",T\nx,7,7\nT,7,7"]))
    expect run_command("release latin1.csv")
      == CommandResult { exit_code: 2, stderr: "withhold: the table isn't UTF-8 text\n" }
  })
}

test "invent follows its options" with scenarios {
  with_tool(() => {
    outcome = run_command("invent --rows 3 --columns 2 --seed 7")
    expect outcome == CommandResult { stdout: to_csv(invented_table(rows: 3, columns: 2, seed: 7)) }
    expect outcome.stdout == """
      Area,Group 1,Group 2,Total
      Area 1,262,18,280
      Area 2,16,64,80
      Area 3,54,195,249
      Total,332,277,609

      """
  })
}
