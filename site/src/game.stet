// The game in progress.
import ./rules/marks { Marks }
import ./rules/places { Place }

pub var place = Place.tour(:first_light)
pub live town = @place.town()
pub live marks = Marks.start(@town)
pub live is_lit = @town.is_solved_by(@marks.dials)
