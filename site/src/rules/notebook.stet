// What the browser keeps between visits. Towns are named by their slugs.
import json { Json }
import ./marks { Marks }
import ./town { Town }

// There's no end to the random towns, but there is to a browser's storage.
const most_sheets = 100

pub data Sheet { marks: Marks = Marks {}, hints_given: Size = 0 }

// `sheets` has the towns that were played most recently, oldest first. `lit` has every town that
// has ever been solved.
pub data Notebook { sheets: Map<Text, Sheet> = Map(), lit: Set<Text> = Set() }
pub Notebook is Json

pub fn Notebook.write(edit self, slug: Str, take sheet: Sheet, is_lit: Bool) {
  @sheets.retain((other, _) => other != slug)
  if @sheets.size >= most_sheets {
    oldest = @sheets.keys()[0]
    @sheets.retain((other, _) => other != oldest)
  }

  @sheets[slug] = sheet
  if is_lit { @lit.add(slug) }
}

// What's saved may have been changed by hand, so this keeps only the marks that suit the town.
pub fn Notebook.sheet_for(self, slug: Str, town: Town) -> Sheet {
  claim result.marks.dials.get(town.known) == town.known_position

  var sheet = @sheets.get(slug) else Sheet {}
  sheet.marks.dials.retain((junction, _) => town.has(junction))
  sheet.marks.arrows.retain(arrow => town.has_wire(arrow))
  sheet.marks.dials[town.known] = town.known_position
  sheet
}

pub fn Notebook.latest_slug(self) -> Text? { @sheets.keys().last() }
