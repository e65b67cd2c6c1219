// A link or a saved sheet names a town only by its slug, so each slug has to go on giving the same
// town. If a test here fails, players' towns have changed: mend the code, and not the fingerprint.
import codec
import sha256
import ./grid { Junction }
import ./places { Place, Scale, Stop }
import ./samples { town_named }
import ./town { Town }

// All that a player sees of a town. A wire that's missing is where a long block lies.
fn picture(town: Town) -> List<Text> {
  var lines = List.filled(2 * town.rows, Text())
  for junction in town.junctions() {
    dial = if junction == town.known { "({town.known_position})" } else { "()" }
    turns = town.blocks.first_where(block => block.lot.top_left == junction)?.turns
    number = if turns is some(shown) { "[{shown}]" } else { "" }
    right = meter(town, junction, junction.moved(1, 0))
    below = meter(town, junction, junction.moved(0, 1))
    lines[2 * junction.row].add("{dial.pad_end(4)}{right.pad_end(4)}")
    lines[2 * junction.row + 1].add("{below.pad_end(4)}{number.pad_end(4)}")
  }

  lines[..lines.size - 1].map(line => "{line.trim()}")
}

fn meter(town: Town, from: Junction, to: Junction) -> Text {
  wire = town.wires.first_where(it => it.from == from and it.to == to) else return ""
  "{wire.gap}"
}

fn fingerprint(slugs: [Text]) -> Text {
  towns = slugs.map(slug => {
    title = Place.from_slug(slug)?.title() else panic("a slug has stopped naming a town")
    "{title}\n{picture(town_named(slug)).join("\n")}"
  })

  codec.hex(sha256.sha256(towns.join("\n\n"))[..6])
}

test "a picture has a town's known generator, meters, long blocks and numbers" {
  expect picture(town_named("2027-01-08")) == [
    "()  3   ()  1   ()  2   ()",
    "5       4       1   [1] 5",
    "()  4   ()  4   ()  4   ()",
    "1   [-1]2       2   [0] 3",
    "()      ()  4   ()  1   ()",
    "0       1   [0] 1       4",
    "()  4   (9) 4   ()  2   ()",
  ]
}

test "each town of the tour is the one that players have saved" {
  pinned: List<Text> = [
    "4d32ec8d565a", "163f78475aac", "5df84bf61b27", "a2f1bbacf621", "1eec0decbbf1", "068ea4cc31b1",
    "274b94aca4dd", "c9b3c2bfba00", "32069407b9ac", "367414b37fe5", "b45e562b91c4", "57a13f5aa9f3",
  ]

  expect Stop.all.map(stop => fingerprint(["{Int(stop) + 1}"])) == pinned
}

// A picture doesn't show this order, which can decide the hint that comes first.
test "each town of the tour lists its wires in the same order" {
  first_meters =
    Stop.all.map(stop => Place.tour(stop).town().wires[..7].map(wire => "{wire.gap}").join(""))
  expect first_meters.join(" ")
    == "1353454 4125232 4433332 5331243 2455343 5125432 5511243 2154442 5355432 4552452 2343441 4341243"
}

test "random towns of each size are the ones that players have shared" {
  (scale, pinned) = each(
    ("village", "0397e52207df"),
    ("borough", "e228050072ef"),
    ("city", "aabea9625320"),
    ("capital", "92bc64a61896"),
  )
  seeds = List.filled_by(20, seed => seed) + [23_084, 48_889, 99_999]
  expect fingerprint(seeds.map(seed => "{scale}-{seed}")) == pinned
}

test "Crossed Wires is the town that was drawn for it" {
  expect picture(town_named("hard-lesson")) == [
    "()  1   ()  5   ()  3   ()",
    "5   [-1]5   [0] 2   [0] 4",
    "(5) 1   ()  2   ()  5   ()",
    "4   [1] 2       2   [0] 1",
    "()  5   ()  2   ()  4   ()",
  ]
}

test "hard towns of each size are the ones that players have shared" {
  set_time_limit(120s)
  (scale, pinned) =
    each(("borough", "0ce3e79e6ccf"), ("city", "fb1fa8e139e3"), ("capital", "58eab8762879"))
  seeds = List.filled_by(20, seed => seed) + [23_084, 48_889, 99_999]
  expect fingerprint(seeds.map(seed => "hard-{scale}-{seed}")) == pinned
}

test "each day's town is the one that players had on that day" {
  year = List.filled_by(12, i => "2027-{(i + 1).zero_pad(2)}-{(28 - 2 * i).zero_pad(2)}")
  expect fingerprint(year + ["2026-12-31", "2028-02-29", "0001-01-01", "9999-12-31"])
    == "6b5ca72be5e5"
}
