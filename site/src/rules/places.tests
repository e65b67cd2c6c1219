import ./marks { Marks }
import ./samples { dials_of, follow_hints, town_named }

test "a place reads back from its slug" (stop: Stop, scale: Scale, seed: Seed) {
  expect Place.from_slug(Place.tour(stop).slug()) == :tour(stop)
  expect Place.from_slug(Place.random(scale, seed).slug()) == :random(scale, seed)
}

test "a hard town reads back from its slug" (scale: HardScale, seed: Seed) {
  expect Place.from_slug(Place.hard(scale, seed).slug()) == :hard(scale, seed)
}

expect Place.from_slug("hard-lesson") == :hard_lesson
expect Place.from_slug("hard-city-7")?.subtitle() == "Hard City no. 7"

expect Place.from_slug(
  each(
    "hard-village-1",
    "hard-city-100000",
    "hard",
    "hard-",
    "hard-city",
    "hard-7",
    "hard-lesson-1",
  )
) is none

test "only the tour's slugs are on the tour" (place: Place) {
  expect is_on_tour(place.slug()) == (place is :tour(_))
}

expect Place.from_slug("2027-01-08")?.slug() == "2027-01-08"

expect Place.from_slug(
  each("", "0", "13", "city-", "city--1", "city-100000", "moon-1", "2027-02-30")
) is none

test "the first town has the answer that was worked out by hand" {
  expect Place.tour(:first_light).town().is_solved_by(dials_of("12 1 5 / 9 4 12"))
}

test "hints alone lead through every town of the tour, and set every generator" {
  stop = Stop.all[each(0..12)]
  town = Place.tour(stop).town()
  expect town.blocks.count(block => block.wires.size == 6) == stop.long_blocks
  expect follow_hints(town, Marks.start(town)).last()?.after.dials.size == stop.columns * stop.rows
}

test "a random town has its scale's size and long blocks, and one meter on each street" {
  (name, columns, rows, long_blocks) =
    each(("village", 3, 3, 0), ("borough", 4, 4, 1), ("city", 5, 5, 2), ("capital", 6, 5, 3))
  town = town_named("{name}-{each(100..110)}")
  expect town.columns == columns and town.rows == rows
  expect town.blocks.count(block => block.wires.size == 6) == long_blocks
  expect town.wires.size == 2 * columns * rows - columns - rows - long_blocks
}

fn has_a_turn_beside_the_known(town: Town) -> Bool {
  town.blocks.any(block => block.touches(town.known) and (block.turns else 0) != 0)
}

test "the known generator is beside a block that shows a turn, or else on a meter of 0" {
  town = Place.random(Scale.all[each(0..4)], each(0..20)).town()
  expect has_a_turn_beside_the_known(town) or town.wires_into(town.known).any(it => it.gap == 0)
}

test "a town with no turn beside its known generator still needs no guess" {
  town = town_named(each("borough-23084", "capital-48889"))
  expect not has_a_turn_beside_the_known(town)
  expect not follow_hints(town, Marks.start(town)).any(it => it.hint.is_supposition())
}
