// What --keep-row changes, and which rows it refuses.
import system
import server/scenarios { CommandResult, run_command }
import ../main { with_tool }
import ../old_module { OldModule }
import ../samples { marked }
import ./tables { three_areas, west_coast }

test "a kept row is shown in full, and others are hidden in its place" with scenarios {
  header = "Area,Bus,Bicycle,Total"
  (command, input, output) = each(
    (
      "release --keep-row Hokitika",
      Text(three_areas),
      "{header}\nHaast,S,S,43\nHokitika,20,30,50\nGreymouth,S,S,500\nTotal,223,370,593\n",
    ),
    (
      "release --keep-row 'Ōkārito, North' --keep-row Hokitika --keep-row Hokitika",
      "{header}\n\"Ōkārito, North\",12,9,21\nHokitika,20,30,50\nHaast,3,40,43\n"
        + "Greymouth,200,300,500\nTotal,235,379,614\n",
      "{header}\n\"Ōkārito, North\",12,9,21\nHokitika,20,30,50\nHaast,S,S,43\n"
        + "Greymouth,S,S,500\nTotal,235,379,614\n",
    ),
    (
      "release --hide-totals --keep-row Hokitika",
      Text(west_coast),
      "{header}\nHaast,S,0,S\nGreymouth,S,300,S\nHokitika,20,30,50\nRoss,0,0,0\nTotal,223,330,553\n",
    ),
  )

  with_tool(() => {
    outcome = run_command(command, input: input)
    expect outcome.exit_code == 0 and outcome.stdout == output
  })
}

test "a count that only the kept rows could protect is refused, or costs totals" with scenarios {
  options = "--keep-row Hokitika --keep-row Greymouth"
  with_tool(() => {
    expect run_command("release {options}", input: three_areas) == CommandResult {
      exit_code: 1,
      stderr: `withhold: the totals and the kept rows leave row "Haast", column "Bus" `
        + "too little range, so no table can be released; try --hide-totals\n",
    }

    audited = run_command("audit {options}", input: three_areas)
    expect audited.exit_code == 1 and audited.stdout.contains("cycles,Haast,Bus,3,3,3,exposed\n")

    released = run_command("release {options} --hide-totals", input: three_areas)
    expect released.exit_code == 0 and released.stderr.contains("warning")
    expect released.stdout
      == "Area,Bus,Bicycle,Total\nHaast,S,S,43\nHokitika,20,30,50\nGreymouth,200,300,500\n"
        + "Total,S,S,593\n"
  })
}

// The last is a character that's escaped in an argument, which is the form that run_command takes.
test "any label can be named" with scenarios {
  label = each("", " 15 ", "-x", "--range", "\u{10fe80}")
  input = ",a,T\n{label},7,7\nT,7,7\n"
  with_tool(() => {
    expect run_command("release --keep-row '{system.decode_file_name(label)}'", input: input).stdout
      == input
  })
}

test "a label that doesn't match just one row is a bad option" with scenarios {
  two_rosses = "Area,Bus,Bicycle,Total\nHaast,3,40,43\nHokitika,20,30,50\nGreymouth,200,300,500\n"
    + "Ross,12,9,21\nRoss,15,8,23\nTotal,250,387,637\n"
  (label, input, rows) = each(
    ("hokitika", Text(three_areas), "no row has"),
    ("Total", Text(three_areas), "no row has"),
    ("Ross", two_rosses, "2 rows have"),
  )

  command = each("release", "audit")
  with_tool(() => {
    expect run_command("{command} --keep-row {label}", input: input) == CommandResult {
      exit_code: 2,
      stderr: "withhold: --keep-row \"{label}\": {rows} that label between the header and the last row\n",
    }
  })
}

test "a row with a small count can't be kept, whatever else is allowed" with scenarios {
  command = "{each("release", "audit")} {each("", "--hide-totals")} --keep-row Haast"
  input = each(Text(three_areas), Text(west_coast))
  with_tool(() => {
    expect run_command(command, input: input) == CommandResult {
      exit_code: 2,
      stderr: `withhold: --keep-row "Haast": its count in column "Bus" is sensitive, `
        + "and has to be hidden\n",
    }
  })
}

test "nor can a row in which Python flags a count that isn't small" with scenarios {
  OldModule.flag_sensitive.answer_next(marked("x. .x").keys())
  command = "{each("release", "audit")} {each("", "--hide-totals")} --keep-row Hokitika"
  with_tool(() => {
    expect run_command(command, input: three_areas) == CommandResult {
      exit_code: 2,
      stderr: `withhold: --keep-row "Hokitika": its count in column "Bicycle" is sensitive, `
        + "and has to be hidden\n",
    }
  })
}
