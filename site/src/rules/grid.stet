// The street plan: junctions on a square grid, and the rectangular lots between them.

const column_letters = "ABCDEFGHIJ"

pub data Junction { column: Int, row: Int }

// As on a street map, such as "B3".
pub fn Junction.name(self) -> Text { "{column_name(@column)}{@row + 1}" }

pub fn column_name(column: Int) -> Text { "{Char(column_letters[column])}" }

pub fn Junction.moved(self, right: Int, down: Int) -> Junction {
  Junction { column: @column + right, row: @row + down }
}

// Row by row, from the top left.
pub fn junctions(columns: Int, rows: Int) -> List<Junction> {
  List.filled_by(columns * rows, i => Junction { column: i % columns, row: i / columns })
}

pub data Lot { top_left: Junction, width: Int = 1, height: Int = 1 }

// The junctions on the lot's edge, clockwise from the top left.
pub fn Lot.edge(self) -> List<Junction> {
  var edge = List<Junction>()
  for right in 0..@width { edge.push(@top_left.moved(right, 0)) }
  for down in 0..@height { edge.push(@top_left.moved(@width, down)) }
  for left in 0..@width { edge.push(@top_left.moved(@width - left, @height)) }
  for up in 0..@height { edge.push(@top_left.moved(0, @height - up)) }
  edge
}

// By its opposite corners, such as "A1–B2".
pub fn Lot.name(self) -> Text {
  "{@top_left.name()}–{@top_left.moved(@width, @height).name()}"
}

test "a long lot has six junctions on its edge, in clockwise order" {
  lot = Lot { top_left: Junction { column: 1, row: 0 }, width: 2 }
  expect lot.name() == "B1–D2"
  expect lot.edge().map(junction => junction.name()).join(" ") == "B1 C1 D1 D2 C2 B2"
}
