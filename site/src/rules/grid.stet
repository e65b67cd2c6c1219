// The street plan: junctions on a square grid, and the rectangular lots between them.

const column_letters = "ABCDEFGHIJ"

pub data Junction { column: Int, row: Int }

// As on a street map, such as "B3".
pub fn Junction.name(self) -> Text { "{column_name(@column)}{@row + 1}" }

pub fn column_name(column: Int) -> Text { "{Char(column_letters[column])}" }

pub fn Junction.moved(self, right: Int, down: Int) -> Junction {
  Junction { column: @column + right, row: @row + down }
}

pub spec fn Junction.is_within(self, columns: Int, rows: Int) -> Bool {
  0 <= @column < columns and 0 <= @row < rows
}

// Row by row, from the top left.
pub fn junctions(columns: Int, rows: Int) -> List<Junction> {
  claim every junction: Junction {
    result.count(it => it == junction) == Int(junction.is_within(columns, rows))
  }

  var all = List<Junction>()
  for row in 0..rows {
    for column in 0..columns {
      invariant every junction: Junction {
        all.count(it => it == junction)
          == Int(junction.is_within(columns, row) or junction.is_within(column, row + 1))
      }

      all.push(Junction { column, row })
    }
  }

  all
}

// One square of the grid, or two side by side. So no junction is inside a lot.
pub data Lot { top_left: Junction, width: Int = 1, height: Int = 1 }
  where width >= 1 and height >= 1 and width <= 3 - height

// A square of the grid is named by the junction at its top left.
pub spec fn Lot.covers(self, square: Junction) -> Bool {
  0 <= square.column - @top_left.column < @width and 0 <= square.row - @top_left.row < @height
}

// Whether the lots fill a grid of this many junctions, with no overlap and nothing outside it.
pub spec fn cover_exactly(lots: [Lot], columns: Int, rows: Int) -> Bool {
  every square: Junction {
    lots.count(lot => lot.covers(square)) == Int(square.is_within(columns - 1, rows - 1))
  }
}

pub fn square_lots(columns: Int, rows: Int) -> List<Lot> {
  claim cover_exactly(result, columns, rows)

  junctions(columns - 1, rows - 1).map(top_left => Lot { top_left })
}

pub spec fn Lot.touches(self, junction: Junction) -> Bool {
  0 <= junction.column - @top_left.column <= @width and 0 <= junction.row - @top_left.row <= @height
}

// Whether `to` is the next junction clockwise: right along the top, down the right side, and so on.
pub spec fn Lot.has_side(self, from: Junction, to: Junction) -> Bool {
  across = from.column - @top_left.column
  below = from.row - @top_left.row
  right = to.column - from.column
  down = to.row - from.row
  @touches(from)
    and @touches(to)
    and ((below == 0 and right == 1 and down == 0)
      or (across == @width and right == 0 and down == 1)
      or (below == @height and right == -1 and down == 0)
      or (across == 0 and right == 0 and down == -1))
}

// The junctions on the lot's edge, clockwise from the top left.
pub fn Lot.edge(self) -> List<Junction> {
  claim result.size == 2 * (@width + @height)
  claim every i, from in result { @has_side(from, result[(i + 1) % result.size]) }
  claim every junction: Junction { result.has(junction) == @touches(junction) }

  var edge = List<Junction>()
  for right in 0..@width { edge.push(@top_left.moved(right, 0)) }
  for down in 0..@height { edge.push(@top_left.moved(@width, down)) }
  for left in 0..@width { edge.push(@top_left.moved(@width - left, @height)) }
  for up in 0..@height { edge.push(@top_left.moved(0, @height - up)) }
  edge
}

// By its opposite corners, such as "A1–B2".
pub fn Lot.name(self) -> Text {
  "{@top_left.name()}–{@top_left.moved(@width, @height).name()}"
}

test "a long lot has six junctions on its edge, in clockwise order" {
  lot = Lot { top_left: Junction { column: 1, row: 0 }, width: 2 }
  expect lot.name() == "B1–D2"
  expect lot.edge().map(junction => junction.name()).join(" ") == "B1 C1 D1 D2 C2 B2"
}
