// What the browser keeps between visits. Towns are named by their slugs.
import json { Json }
import ./grid { Junction }
import ./marks { Marks }
import ./phase { Position }
import ./places { is_on_tour }
import ./town { Town, Wire }

// There's no end to the random towns, but there is to a browser's storage.
const most_sheets = 100

pub data Sheet { marks: Marks = Marks {}, hints_given: Size = 0 }

// `sheets` has the towns that were played most recently, oldest first. `lit` has every town that
// has ever been solved.
pub data Notebook { sheets: Map<Text, Sheet> = Map(), lit: Set<Text> = Set() }
pub Notebook is Json

pub fn Notebook.write(edit self, slug: Str, take sheet: Sheet, is_lit: Bool) {
  claim @sheets.get(slug) == old sheet and @latest_slug() == slug
  claim if old @sheets.size <= 100 { @sheets.size <= 100 }

  // No other town's sheet changes, except that the oldest makes way for a 101st.
  claim every other, kept in old @sheets {
    other == slug
      or @sheets.get(other) == kept
      or (old @sheets.size - Int((old @sheets).has(slug)) >= 100
        and other == (old @sheets).keys().first_where(it => it != slug))
  }

  // No amount of play elsewhere loses a town of the tour.
  claim every other, kept in old @sheets {
    if other != slug and is_on_tour(other) { @sheets.get(other) == kept }
  }

  // A town counts as lit from the first time that it's solved.
  claim every other: Text {
    @lit.has(other) == ((old @lit).has(other) or (is_lit and other == slug))
  }

  @sheets.retain((other, _) => other != slug)
  if @sheets.size >= most_sheets {
    oldest = @sheets.keys()[0]
    @sheets.retain((other, _) => other != oldest)
  }

  @sheets[slug] = sheet
  if is_lit { @lit.add(slug) }
}

// What's saved may have been changed by hand, so this keeps only the marks that suit the town.
pub fn Notebook.sheet_for(self, slug: Str, town: Town) -> Sheet {
  claim result.marks.dials.get(town.known) == town.known_position

  // It drops whatever isn't on this town's map, and loses nothing else.
  spec saved = @sheets.get(slug) else Sheet {}
  claim result.hints_given == saved.hints_given
  claim every arrow: Wire {
    result.marks.arrows.has(arrow) == (saved.marks.arrows.has(arrow) and town.has_wire(arrow))
  }

  claim every junction: Junction {
    if junction != town.known {
      result.marks.dials.get(junction)
        == if town.has(junction) { saved.marks.dials.get(junction) } else { none }
    }
  }

  claim every maybe: (Junction, Position) {
    result.marks.maybes.has(maybe) == (saved.marks.maybes.has(maybe) and town.has(maybe.0))
  }

  var sheet = @sheets.get(slug) else Sheet {}
  sheet.marks.dials.retain((junction, _) => town.has(junction))
  sheet.marks.arrows.retain(arrow => town.has_wire(arrow))
  sheet.marks.maybes.retain(maybe => town.has(maybe.0))
  sheet.marks.dials[town.known] = town.known_position
  sheet
}

pub fn Notebook.latest_slug(self) -> Text? { @sheets.keys().last() }
