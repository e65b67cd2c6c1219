// The towns that a player can visit: a tour of twelve, one for each day, a lesson in supposing, and
// endless others.
import time { Date }
import ./design { Design }
import ./difficulty { is_hard }
import ./fairness { is_fair }
import ./grid { Junction }
import ./layout { Plan }
import ./planner
import ./solver { needs_no_guess }
import ./town { Town }

pub table Stop | title: Str | columns: Int | rows: Int | long_blocks: Int | numbers: Int
    | seed: Int? {
  first_light    | "First Light"    | 3 | 2 | 0 | 2 | none
  candlewick     | "Candlewick"     | 3 | 3 | 0 | 4 | 228
  little_dimming | "Little Dimming" | 3 | 3 | 0 | 2 | 2
  long_acre      | "Long Acre"      | 4 | 3 | 1 | 4 | 1
  ohmstead       | "Ohmstead"       | 4 | 4 | 0 | 5 | 1
  watts_crossing | "Watts Crossing" | 4 | 4 | 1 | 3 | 2
  faraday_green  | "Faraday Green"  | 5 | 4 | 1 | 6 | 1
  copperfield    | "Copperfield"    | 5 | 4 | 2 | 4 | 2
  hertzford      | "Hertzford"      | 5 | 5 | 2 | 7 | 1
  dynamo_docks   | "Dynamo Docks"   | 5 | 5 | 3 | 4 | 2
  port_ampere    | "Port Ampère"    | 6 | 5 | 3 | 8 | 1
  great_voltham  | "Great Voltham"  | 6 | 5 | 4 | 1 | 2
}

// The one stop that has no seed.
const first_light = Design {
  columns: Stop.first_light.columns,
  rows: Stop.first_light.rows,
  answer: [0, 1, 5, 9, 4, 0],
  known: Junction { column: 0, row: 0 },
}

pub const crossed_wires = Design {
  columns: 4,
  rows: 3,
  answer: [0, 11, 6, 9, 5, 6, 8, 1, 1, 8, 10, 2],
  known: Junction { column: 0, row: 1 },
  unnumbered_blocks: [4],
}

pub table Scale | title: Str | plan: Plan {
  village       | "Village"  | Plan { columns: 3, rows: 3, numbers: 2 }
  borough       | "Borough"  | Plan { columns: 4, rows: 4, long_blocks: 1, numbers: 4 }
  city          | "City"     | Plan { columns: 5, rows: 5, long_blocks: 2, numbers: 6 }
  capital       | "Capital"  | Plan { columns: 6, rows: 5, long_blocks: 3, numbers: 5 }
}

pub const seed_count = 100_000
pub type Seed = Int where 0 <= it < seed_count

pub type HardScale = Scale where it != :village

pub type Place =
  | tour(Stop)
  | daily(Date)
  | random(Scale, Seed)
  | hard_lesson
  | hard(HardScale, Seed)

pub fn Place.needs_supposing(self) -> Bool { self is :hard_lesson | :hard(_, _) }

const name_starts = [
  "Amber", "Arc", "Coil", "Ember", "Flicker", "Fuse", "Glimmer", "Lamp", "Rotor", "Spark", "Tinder",
]

const name_ends = [
  "bridge", "bury", "combe", "dale", "ford", "gate", "haven", "mouth", "ton", "wick",
]

pub fn Place.title(self) -> Text {
  match self {
    :tour(stop) => stop.title
    :daily(date) => made_up_name(seed_of(date))
    :random(_, seed) | :hard(_, seed) => made_up_name(seed)
    :hard_lesson => "Crossed Wires"
  }
}

pub fn Place.subtitle(self) -> Text {
  match self {
    :tour(stop) => "Town {Int(stop) + 1} of {Stop.all.size}"
    :daily(date) => "The town for {date}"
    :random(scale, seed) => "{scale.title} no. {seed}"
    :hard_lesson => "A lesson in supposing"
    :hard(scale, seed) => "Hard {scale.title} no. {seed}"
  }
}

fn made_up_name(seed: Int) -> Text {
  "{name_starts[seed.floor_mod(name_starts.size)]}{name_ends[seed.floor_mod(name_ends.size)]}"
}

fn seed_of(date: Date) -> Int { (date.year * 100 + date.month) * 100 + date.day }

pub fn Place.town(self) -> Town {
  claim is_fair(result)
  claim if @needs_supposing() { is_hard(result) } else { needs_no_guess(result) }

  match self {
    :tour(stop) => if stop.seed is some(seed) {
      planner.build(stop.plan(), :plain, seed)
    } else {
      first_light.build(:plain)
    }
    :daily(date) => planner.build(Scale.borough.plan, :plain, seed_of(date))
    :random(scale, seed) => planner.build(scale.plan, :plain, seed)
    :hard_lesson => crossed_wires.build(:hard)
    :hard(scale, seed) => planner.build(scale.plan, :hard, seed)
  }
}

fn Stop.plan(self) -> Plan {
  Plan { columns: @columns, rows: @rows, long_blocks: @long_blocks, numbers: @numbers }
}

// How a place is named in the page's address, and in what's saved.
pub fn Place.slug(self) -> Text {
  match self {
    :tour(stop) => "{Int(stop) + 1}"
    :daily(date) => "{date}"
    :random(scale, seed) => "{scale.name}-{seed}"
    :hard_lesson => "hard-lesson"
    :hard(scale, seed) => "hard-{scale.name}-{seed}"
  }
}

pub fn Place.from_slug(slug: Str) -> Place? {
  if Date.parse(slug) is some(date) { return :daily(date) }
  (name, number) = slug.cut('-')
  if name == "hard" and number is some(rest) { return from_hard_slug(rest) }
  if number is some(digits) {
    return :random(try Scale.from_name(name), try Seed.of(try digits.to_int()))
  }

  Stop.all.map(stop => Place.tour(stop)).first_where(place => place.slug() == slug)
}

// Reads what comes after "hard-".
fn from_hard_slug(name: Str) -> Place? {
  if name == "lesson" { return :hard_lesson }
  (scale, some(digits)) = name.cut('-') else return none
  :hard(try HardScale.of(try Scale.from_name(scale)), try Seed.of(try digits.to_int()))
}

pub proof fn slug_reads_back(place: Place) { claim Place.from_slug(place.slug()) == place }

// A date has hyphens, and so have the slugs of random and hard towns.
pub fn is_on_tour(slug: Str) -> Bool { not slug.has('-') }
