// Moving between towns. The address names the town, so that it can be shared and Back works.
import locale
import router
import time
import widgets/toasts
import ./game
import ./rules/places { HardScale, Place, Scale, Stop, seed_count }
import ./selection
import ./steady_map

task follow_address {
  restart on router.query("town")

  slug = router.query("town")
  if Place.from_slug(slug else "") is some(place) { return arrive_at(place) }
  if slug is not none {
    toasts.show("That link names no town, so here's {game.place.title()}.")
  }

  router.replace("?town={game.place.slug()}")
}

fn arrive_at(place: Place) {
  if place == game.place { return }
  game.open(place)
  selection.reset()
  steady_map.forget_closed_card()
}

pub fn go_to(place: Place) {
  if place != game.place { router.push("?town={place.slug()}") }
}

pub fn todays_place() -> Place {
  :daily(locale.local_date(Clock.now()) else time.date(Clock.now()))
}

pub fn random_place(scale: Scale) -> Place { :random(scale, Random.below(seed_count)) }

pub fn random_hard_place(scale: HardScale) -> Place { :hard(scale, Random.below(seed_count)) }

pub fn go_onward() {
  go_to(match game.place {
    :tour(stop) => if Stop.all.get(Int(stop) + 1) is some(next) {
      :tour(next)
    } else {
      random_place(:capital)
    }
    :daily(_) => random_place(:borough)
    :random(scale, _) => random_place(scale)
    :hard_lesson => random_hard_place(:borough)
    :hard(scale, _) => random_hard_place(scale)
  })
}
