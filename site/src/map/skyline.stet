// The houses on a lot. They're only scenery, but their windows are the town's lights.
import random { Rng }
import ../rules/grid { Lot }
import ./geometry { pitch }

const story_height = 8
const bay_width = 6

// The dials cover the lot's corners, so the houses keep this far from its edges.
const setback = 21

type Roof = gable | mansard | flat | spire

data House { left: Int, ground: Int, bays: Int, stories: Int, roof: Roof, shade: Int }

fn House.width(self) -> Int { @bays * bay_width + 3 }
fn House.height(self) -> Int { @stories * story_height + 3 }

fn House.outline(self) -> Text {
  (width, half) = (@width(), F64(@width()) / 2.0)
  top = match @roof {
    :gable => "l{half} -7 l{half} 7"
    :mansard => "l3 -5 h{width - 6} l3 5"
    :flat => "h2 v-4 h3 v4 h{width - 5}"
    :spire => "l{half - 2.0} -3 l2 -7 l2 7 l{half - 2.0} 3"
  }

  "M{@left} {@ground} v{-@height()} {top} v{@height()} Z"
}

// Every third window, starting from `first`, so that they can come on in three waves.
fn House.windows(self, first: Int) -> Text {
  var path = ""
  for window in (first + @shade) % 3..@bays * @stories by 3 {
    x = @left + 3 + window / @stories * bay_width
    y = @ground - story_height * (1 + (window + window / @stories) % @stories)
    path.add("M{x} {y} h3 v4.5 h-3 Z")
  }

  path
}

// A row of houses, centered on the lot. Those under the block's number are kept low.
fn terrace(ground: Int, lot_width: Int, has_sign: Bool, edit rng: Rng) -> List<House> {
  var houses = List<House>(), left = setback
  end = lot_width - setback
  while end - left >= bay_width + 3 {
    bays = min(rng.between(1, 3), (end - left - 3) / bay_width)
    is_low = has_sign and (left + bays * bay_width / 2 - lot_width / 2).abs() < 28
    stories = if is_low { rng.between(1, 2) } else { rng.between(2, 5) }
    house = House {
      left,
      ground,
      bays,
      stories,
      roof: Roof.all[rng.below(4)],
      shade: houses.size % 3,
    }

    left += house.width() + 1
    houses.push(house)
  }

  for edit house in houses { house.left += (end - left + 1) / 2 }
  houses
}

fn houses_on(lot: Lot, has_sign: Bool, seed: Int) -> List<House> {
  var rng = random.new(seed), houses = List<House>()
  for street in 1..=lot.height {
    houses.append(
      terrace(street * pitch - 19, lot.width * pitch, has_sign and street == 1, edit rng)
    )
  }

  houses
}

pub view Skyline(lot: Lot, has_sign: Bool, seed: Int) {
  for i, house in houses_on(lot, has_sign, seed) key i {
    <path class="house shade-{house.shade}" d={house.outline()}/>
    for wave in 0..3 {
      <path class="windows wave-{wave}" d={house.windows(wave)}/>
    }
  }
}
