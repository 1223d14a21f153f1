// How tables and options are read, and how `invent` makes a table.
import server/scenarios { CommandResult, run_command, write_file }
import ../invent { invented_table }
import ../main { with_tool }
import ../sheet { to_csv }
import ./tables { commuters }

test "labels come back as they were" with scenarios {
  input = "\"Age, years\",+65,Total\n\"\"\"Other\"\"\nareas\",7,7\nTotal,7,7\n"
  with_tool(() => { expect run_command("release", input: input).stdout == input })
}

test "bad input and bad options exit with 2" with scenarios {
  with_tool(() => {
    expect run_command("release x")
      == CommandResult { exit_code: 2, stderr: "withhold: \"x\": no such file or folder\n" }
    expect run_command("release", input: ",a,T\nx,7,7\nT,7,8") == CommandResult {
      exit_code: 2,
      stderr: "withhold: the totals don't add up to the grand total\n",
    }

    expect run_command("release --hide-totals", input: ",a,T\nx,3,3\nT,3,4").exit_code == 2
    expect run_command("release --hide-totals", input: ",a,T\nx,3,S\nT,3,3").exit_code == 2
    expect run_command("release commuters.csv --range 0").exit_code == 2
    expect run_command("release commuters.csv --threshold 0").exit_code == 2
    expect run_command("invent --rows 10001 --columns 1000").exit_code == 2

    write_file("latin1.csv", concat([",Caf", [0xe9], ",T\nx,7,7\nT,7,7"]))
    expect run_command("release latin1.csv")
      == CommandResult { exit_code: 2, stderr: "withhold: the table isn't UTF-8 text\n" }
  })
}

test "invent follows its options" with scenarios {
  with_tool(() => {
    expect run_command("invent --rows 3 --columns 2 --seed 7")
      == CommandResult { stdout: to_csv(invented_table(rows: 3, columns: 2, seed: 7)) }
  })
}
