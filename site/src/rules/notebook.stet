// What the browser keeps between visits. Towns are named by their slugs.
import json { Json }
import ./grid { Junction }
import ./marks { Marks }
import ./phase { Position }
import ./places { Place, is_on_tour, slug_reads_back }
import ./town { Town, Wire }
import ./work { Work }

// There's no end to the random and daily towns, but there is to a browser's storage. The tour's
// sheets don't count toward this.
pub const most_sheets = 100

// One town's work and its count of hints. Work's fields are spelled out, since that's the form in
// which players have saved them.
pub data Sheet { marks: Marks = Marks {}, hints_given: Size = 0, before_trial: Marks? = none }

pub fn Sheet.new(work: Work, hints_given: Size) -> Sheet {
  Sheet { marks: work.marks, hints_given, before_trial: work.before_trial }
}

pub fn Sheet.work(self) -> Work { Work { marks: @marks, before_trial: @before_trial } }

// `sheets` has the towns that were played most recently, oldest first. `lit` has every town that
// has ever been solved.
pub data Notebook { sheets: Map<Text, Sheet> = Map(), lit: Set<Text> = Set() }
pub Notebook is Json

pub fn Notebook.write(edit self, slug: Str, take sheet: Sheet, is_lit: Bool) {
  claim @sheets.get(slug) == old sheet and @latest_slug() == slug
  claim if count_off_tour((old @sheets).keys()) <= 100 { count_off_tour(@sheets.keys()) <= 100 }

  // No other town's sheet changes, except that off the tour, the oldest makes way for a 101st.
  spec earlier = without((old @sheets).keys(), slug)
  spec droppable = earlier.filter(it => not is_on_tour(it))
  spec is_full = droppable.size >= 100 and not is_on_tour(slug)
  claim every other, kept in old @sheets {
    other == slug or @sheets.get(other) == kept or (is_full and other == droppable[0])
  }

  // The rest stay in order, so the first is always the one that was played longest ago.
  claim @sheets.keys() == (if is_full { without(earlier, droppable[0]) } else { earlier }) + [slug]

  // No amount of play elsewhere loses a town of the tour.
  claim every other, kept in old @sheets {
    if other != slug and is_on_tour(other) { @sheets.get(other) == kept }
  }

  // A town counts as lit from the first time that it's solved.
  claim every other: Text {
    @lit.has(other) == ((old @lit).has(other) or (is_lit and other == slug))
  }

  tear_out(slug, edit @sheets)
  off_tour = @sheets.keys().filter(it => not is_on_tour(it))
  prove off_tour == droppable
  prove off_tour.size == count_off_tour(@sheets.keys())
  if off_tour.size >= most_sheets and not is_on_tour(slug) {
    prove @sheets.has(off_tour[0]) and not is_on_tour(off_tour[0]) and off_tour[0] == droppable[0]
    tear_out(off_tour[0], edit @sheets)
    prove @sheets.keys() == without(earlier, droppable[0])
  }

  @sheets[slug] = sheet
  if is_lit { @lit.add(slug) }
}

fn tear_out(slug: Str, edit sheets: Map<Text, Sheet>) {
  claim sheets.keys() == without((old sheets).keys(), slug)
  claim every other: Text {
    if other == slug {
      not sheets.has(other)
    } else {
      identical(sheets.get(other), (old sheets).get(other))
    }
  }

  claim count_off_tour(sheets.keys())
    == count_off_tour((old sheets).keys()) - Int((old sheets).has(slug) and not is_on_tour(slug))

  proof count_without(sheets.keys(), slug)
  sheets.retain((other, _) => other != slug)
}

spec fn without(slugs: [Text], gone: Str) -> [Text] { slugs.filter(it => it != gone) }

spec fn count_off_tour(slugs: [Text]) -> Int { slugs.count(it => not is_on_tour(it)) }

proof fn count_without(slugs: [Text], gone: Str) {
  claim count_off_tour(without(slugs, gone))
    == count_off_tour(slugs) - if is_on_tour(gone) { 0 } else { slugs.count(it => it == gone) }

  if slugs.size > 0 { count_without(slugs[..slugs.size - 1], gone) }
}

// What's saved may have been changed by hand, so this keeps only the marks that suit the town.
pub fn Notebook.sheet_for(self, slug: Str, town: Town) -> Sheet {
  claim result.work().is_proper_for(town)

  spec saved = @sheets.get(slug) else Sheet {}
  claim result.hints_given == saved.hints_given
  claim keep_what_suits(result.marks, saved.marks, town)

  // A trial stays open unless the town is lit, or Drop would light it.
  claim if result.before_trial is some(kept) {
    saved.before_trial is some(before) and keep_what_suits(kept, before, town)
  } else if saved.before_trial is some(before) {
    town.is_solved_by(result.marks.dials) or town.is_solved_by(suited(before, town).dials)
  }

  sheet = @sheets.get(slug) else Sheet {}
  marks = suited(sheet.marks, town)
  var before_trial = sheet.before_trial.map(before => suited(before, town))
  if before_trial is some(before)
      and (town.is_solved_by(marks.dials) or town.is_solved_by(before.dials)) {
    before_trial = none
  }

  Sheet { marks, hints_given: sheet.hints_given, before_trial }
}

fn suited(take marks: Marks, town: Town) -> Marks {
  claim result.dials.get(town.known) == town.known_position
  claim keep_what_suits(result, old marks, town)

  marks.dials.retain((junction, _) => town.has(junction))
  marks.arrows.retain(arrow => town.has_wire(arrow))
  marks.maybes.retain(maybe => town.has(maybe.0))
  marks.dials[town.known] = town.known_position
  if town.is_solved_by(marks.dials) { marks.arrows.clear() }
  marks
}

// They drop whatever isn't on this town's map, and a lit town's arrows. They lose nothing else.
spec fn keep_what_suits(marks: Marks, saved: Marks, town: Town) -> Bool {
  is_lit = town.is_solved_by(marks.dials)
  (every arrow: Wire {
    marks.arrows.has(arrow) == (saved.arrows.has(arrow) and town.has_wire(arrow) and not is_lit)
  })
    and (every junction: Junction {
      if junction != town.known {
        marks.dials.get(junction)
          == if town.has(junction) { saved.dials.get(junction) } else { none }
      }
    })
    and every maybe: (Junction, Position) {
      marks.maybes.has(maybe) == (saved.maybes.has(maybe) and town.has(maybe.0))
    }
}

pub fn Notebook.latest_slug(self) -> Text? { @sheets.keys().last() }

// The towns off the tour that have the player's marks and were never lit, the latest first. Marks
// that Drop would bring back count too.
pub fn Notebook.unfinished(self) -> List<Place> {
  // No half-done town is left with no way back to it, and no other is listed.
  claim every place: Place {
    result.has(place)
      == (place is not :tour(_)
        and not @lit.has(place.slug())
        and @sheets.get(place.slug()) is some(sheet)
        and (sheet.marks.are_begun()
          or (sheet.before_trial is some(before) and before.are_begun())))
  }

  // Each is listed once, and before those that were played earlier.
  claim result.map(place => place.slug())
    == @sheets.keys().reversed().filter(slug => @unfinished_place(slug) is not none)

  prove every place: Place { Place.from_slug(place.slug()) == place } by { slug_reads_back(place) }
  @sheets.keys().reversed().filter_map(slug => @unfinished_place(slug))
}

fn Notebook.unfinished_place(self, slug: Str) -> Place? {
  (sheet, place) = (try @sheets.get(slug), try Place.from_slug(slug))

  // Another spelling, such as "city-07", would open the town without this sheet.
  if place is :tour(_) or place.slug() != slug { return none }
  if sheet.work().is_begun() and not @lit.has(slug) { place } else { none }
}
