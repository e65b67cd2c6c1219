import ./samples { at, dials_of, pair_answer, pair_of_blocks, wire_between }

test "a full notebook drops the town that was played longest ago, but remembers that it was lit" {
  var notebook = Notebook {}
  for number in 0..100 { notebook.write("city-{number}", Sheet {}, true) }
  notebook.write("city-0", Sheet {}, false)
  notebook.write("2027-01-08", Sheet {}, false)
  expect notebook.sheets.size == 100
  expect notebook.sheets.has("city-0") and not notebook.sheets.has("city-1")
  expect notebook.lit.size == 100 and notebook.latest_slug() == "2027-01-08"
}

test "a notebook that stays full has the tour and the latest hundred others" {
  slugs = List.filled_by(150, number => "city-{number}")
  var notebook = Notebook {}
  notebook.write("12", Sheet {}, false)
  for slug in slugs { notebook.write(slug, Sheet {}, false) }
  notebook.write("1", Sheet {}, false)
  expect notebook.sheets.keys().join(" ") == "12 {slugs[50..].join(" ")} 1"
}

test "a sheet that doesn't suit its town is mended" {
  var notebook = Notebook {}
  notebook.write("1", Sheet { marks: Marks { dials: dials_of("5 4 ? 9") } }, false)
  expect notebook.sheet_for("1", pair_of_blocks()).marks.dials == dials_of("12 4")
}

test "a saved arrow is kept only if it's on one of the town's wires, with that wire's gap" {
  town = pair_of_blocks()
  real = [wire_between(town, "A1", "B1"), wire_between(town, "C2", "C1")]
  diagonal = Wire { from: at("A1"), to: at("B2"), gap: 5 }
  misread = Wire { from: at("B1"), to: at("B2"), gap: 4 }
  var notebook = Notebook {}
  notebook.write("1", Sheet { marks: Marks { arrows: Set.of(real + [diagonal, misread]) } }, false)
  expect notebook.sheet_for("1", town).marks.arrows == Set.of(real)
}

test "a saved maybe is kept only if its generator is in the town" {
  var marks = Marks {}, notebook = Notebook {}
  for name in ["C2", "D2"] { marks.toggle_maybe(at(name), 3) }
  notebook.write("1", Sheet { marks }, false)
  expect notebook.sheet_for("1", pair_of_blocks()).marks.maybes.keys() == [(at("C2"), 3)]
}

test "what Drop would bring back is mended too" {
  var notebook = Notebook {}
  notebook.write("1", Sheet { before_trial: Marks { dials: dials_of("5 4 ? 9") } }, false)
  expect notebook.sheet_for("1", pair_of_blocks()).before_trial?.dials == dials_of("12 4")
}

test "a saved trial is closed if its town is lit, or if Drop would light it" {
  (lit, unlit) = (Marks { dials: dials_of(pair_answer) }, Marks { dials: dials_of("12 4") })
  (marks, before) = each((lit, unlit), (unlit, lit))
  var notebook = Notebook {}
  notebook.write("1", Sheet { marks, before_trial: before }, false)
  expect notebook.sheet_for("1", pair_of_blocks()) == Sheet { marks }
}

test "Crossed Wires and the hard towns count toward the hundred" {
  var notebook = Notebook {}
  notebook.write("hard-lesson", Sheet {}, false)
  for number in 0..100 { notebook.write("hard-city-{number}", Sheet {}, false) }
  expect notebook.sheets.size == 100 and not notebook.sheets.has("hard-lesson")
}
