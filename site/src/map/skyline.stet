// The houses on a lot. They're only scenery, but their windows are the town's lights.
import random { Rng }
import ../rules/grid { Junction, Lot }
import ./geometry { pitch }

const story_height = 8
const bay_width = 6

// The dials cover the lot's corners, so the houses keep this far from its edges.
const setback = 21

type Roof = gable | mansard | flat | spire

data House { left: Int, ground: Int, bays: Int, stories: Int, roof: Roof, shade: Int }

fn House.width(self) -> Int { @bays * bay_width + 3 }
fn House.height(self) -> Int { @stories * story_height + 3 }

fn House.outline(self) -> Text {
  (width, half) = (@width(), F64(@width()) / 2.0)
  top = match @roof {
    :gable => "l{half} -7 l{half} 7"
    :mansard => "l3 -5 h{width - 6} l3 5"
    :flat => "h2 v-4 h3 v4 h{width - 5}"
    :spire => "l{half - 2.0} -3 l2 -7 l2 7 l{half - 2.0} 3"
  }

  "M{@left} {@ground} v{-@height()} {top} v{@height()} Z"
}

// Every third window, starting from `first`, so that they can come on in three waves.
fn House.windows(self, first: Int) -> Text {
  var path = ""
  for window in (first + @shade) % 3..@bays * @stories by 3 {
    x = @left + 3 + window / @stories * bay_width
    y = @ground - story_height * (1 + (window + window / @stories) % @stories)
    path.add("M{x} {y} h3 v4.5 h-3 Z")
  }

  path
}

// A row of houses, centered in one square of the lot.
fn terrace(square: Junction, is_low: Bool, edit rng: Rng) -> List<House> {
  var houses = List<House>(), left = square.column * pitch + setback
  end = (square.column + 1) * pitch - setback
  while end - left >= bay_width + 3 {
    house = House {
      left,
      ground: (square.row + 1) * pitch - 19,
      bays: min(rng.between(1, 3), (end - left - 3) / bay_width),
      stories: if is_low { rng.between(1, 2) } else { rng.between(2, 5) },
      roof: Roof.all[rng.below(Roof.all.size)],
      shade: houses.size % 3,
    }

    left += house.width() + 1
    houses.push(house)
  }

  for edit house in houses { house.left += (end - left + 1) / 2 }
  houses
}

fn houses_on(lot: Lot, is_low: Bool, seed: Int) -> List<House> {
  var rng = random.new(seed), houses = List<House>()
  for square in grid.junctions(lot.width, lot.height) {
    houses.append(terrace(square, is_low, edit rng))
  }

  houses
}

// Low houses leave room for a number above them.
pub view Skyline(lot: Lot, is_low: Bool, seed: Int) {
  for i, house in houses_on(lot, is_low, seed) key i {
    <path class="house shade-{house.shade}" d={house.outline()}/>
    for wave in 0..3 {
      <path class="windows wave-{wave}" d={house.windows(wave)}/>
    }
  }
}

// Two trees and a street lamp.
pub view Park() {
  <path class="house" d="M-13 13 v-4 h-6 l5 -8 h-3 l5 -10 l5 10 h-3 l5 8 h-6 v4 Z"/>
  <path class="house" d="M11 13 v-5 a7 7.5 0 1 1 2 0 v5 Z M-0.7 13 v-20 h1.4 v20 Z"/>
  <circle class="windows wave-0 lamp" cy="-9" r="2.8"/>
}
