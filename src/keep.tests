import ./samples { asking, marked }

fn labelled(labels: [Str]) -> Sheet {
  Sheet.parse("Area,a,b,T\n{labels.map(label => "{label},0,0,0\n").join("")}Total,0,0,0")
}

fn found(sheet: Sheet, labels: [Str]) -> Set<Size> {
  rows_labelled(sheet, labels.map(label => copy label.bytes))
}

test "a row is found by its label, without its quoting" {
  sheet = labelled(["Ross", " Ross", `"Ōkārito, ""North"""`, ""])
  expect found(sheet, []).is_empty()
  expect found(sheet, [" Ross"]) == Set.of([1])
  expect found(sheet, [`Ōkārito, "North"`, "Ross", "", "Ross"]) == Set.of([0, 2, 3])
}

test "a label has to be exact, and can't name the header or the last row" {
  label = each("ross", "Ross ", "Ros", `"Ross"`, "", "Area", "Total")
  expect found(labelled(["Ross"]), ["Ross", label]) fails CannotKeep {
    label,
    reason: "no row has that label between the header and the last row",
  }
}

test "a row may share its label with the header or the last row, but not with another" {
  sheet = labelled(["Ross", "Area", "Total", "Ross"])
  expect found(sheet, ["Area", "Total"]) == Set.of([1, 2])
  expect found(sheet, ["Ross"]) fails CannotKeep {
    label: "Ross",
    reason: "2 rows have that label between the header and the last row",
  }
}

test "the first sensitive count in a kept row is named" {
  sheet = Sheet.parse(",a,b,T\nw,1,9,10\nx,0,6,6\ny,9,7,16\nz,2,2,4\nT,12,24,36")
  flagged = marked("x. .. .x xx")
  check_no_small_count_is_kept(sheet, asking(kept_rows: Set.of([1])))
  check_no_flagged_cell_is_kept(sheet, asking(kept_rows: Set.of([1])), flagged)

  kept_rows: Set<Size> = Set.of([3, 2])
  reason = `its count in column "b" is sensitive, and has to be hidden`
  expect check_no_small_count_is_kept(
    sheet,
    asking(threshold: 8, kept_rows: kept_rows),
  ) fails CannotKeep { label: "y", reason }
  expect check_no_flagged_cell_is_kept(
    sheet,
    asking(threshold: 1, kept_rows: kept_rows),
    flagged,
  ) fails CannotKeep { label: "y", reason }
}
