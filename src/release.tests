import ./grid { Place }
import ./old_module { OldModule }
import ./samples { asking, marked }

const sample = ",a,b,c,T\nx,2,50,7,59\ny,060,70,80,210\nz,8,90,9,107\nT,70,210,96,376"
const protected = ",a,b,c,T\nx,S,50,S,59\ny,060,70,80,210\nz,S,90,S,107\nT,70,210,96,376"

fn released(text: Str, threshold: Count = 6, range: Count = 5) -> Text? {
  fields = try Comparison.of(Sheet.parse(text), asking(threshold, range)).safe_table()
  fields.map(line => line.join(",")).join("\n")
}

test "only the hidden cells change" { expect released(sample) == protected }

test "a table with no sensitive cells is unchanged" {
  expect released(sample, threshold: 2) == sample
}

test "nothing is released if neither method passes" { expect released(sample, range: 60) is none }

// The cycles hide seven cells here.
test "the rectangles are released when they hide less" {
  top = ",a,b,c,T\nw,9,27,54,90"
  bottom = "z,44,31,23,98\nT,81,65,122,268"
  expect released("{top}\nx,27,4,21,52\ny,1,3,24,28\n{bottom}")
    == "{top}\nx,S,S,S,52\ny,S,S,S,28\n{bottom}"
}

test "if both methods hide the same cells, those are released" {
  header = ",a,b,c,d,T"
  totals = "T,346,208,55,310,919"
  expect released("{header}\nx,154,106,37,54,351\ny,170,100,16,241,527\nz,22,2,2,15,41\n{totals}")
    == "{header}\nx,154,S,S,S,351\ny,170,100,16,241,527\nz,22,S,S,S,41\n{totals}"
}

test "the cycles are released in a tie" {
  OldModule.hide_rectangles.answer_next(marked(each("xx. xx.", "x.x x.x")).keys())
  expect released(",a,b,c,T\nx,2,10,10,22\ny,20,30,30,80\nT,22,40,40,102")
    == ",a,b,c,T\nx,S,S,10,22\ny,S,S,30,80\nT,22,40,40,102"
}

test "Python can't win by hiding too little" {
  OldModule.hide_rectangles.answer_next(each([], [Place { row: 0, column: 0 }]))
  expect released(sample) == protected
}
