import ./samples { dials_of, pair_of_blocks }

test "a full notebook drops the town that was played longest ago, but remembers that it was lit" {
  var notebook = Notebook {}
  for number in 0..100 { notebook.write("{number}", Sheet {}, true) }
  notebook.write("0", Sheet {}, false)
  notebook.write("new", Sheet {}, false)
  expect notebook.sheets.size == 100 and notebook.sheets.has("0") and not notebook.sheets.has("1")
  expect notebook.lit.size == 100 and notebook.latest_slug() == "new"
}

test "a sheet that doesn't suit its town is mended" {
  var notebook = Notebook {}
  notebook.write("1", Sheet { marks: Marks { dials: dials_of("5 4 ? 9") } }, false)
  expect notebook.sheet_for("1", pair_of_blocks()).marks.dials == dials_of("12 4")
}
