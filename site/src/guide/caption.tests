import test_tabs { BrowserTab, css, open_tab }
import ../rules/marks { Marks }
import ../rules/samples { at, town_named }
import ../rules/solver { deductions, solve }
import ../rules/supposition_search { next_deductions }
import ../rules/town { Block, Town }
import ../steps { set_dials }

with test_tabs

const start_beside = "Start beside the golden generator."

const copy_across =
  "Copy the golden generator across its meter of 0, then start at a block that shows a turn."

const go_on = "If a loop closes in more than one way, mark only what's certain, and try another, even a numbered one that's far off. There's one answer, and it needs no guess."

fn advice_in(tab: BrowserTab) -> Text { tab.texts(css(".advice")).join("") }

test "with no turn beside the golden generator, the advice is to copy it across its meter of 0" {
  tab = open_tab("/?town={each("2027-02-27", "borough-23084")}")
  expect advice_in(tab) == "{copy_across} {go_on}"
}

test "with a turn beside the golden generator, the advice is to start there" {
  // The borough's golden generator also has a meter of 0.
  expect advice_in(open_tab("/?town={each("12", "borough-57")}")) == "{start_beside} {go_on}"
}

test "a town that teaches the game has its lesson in place of that advice" {
  expect advice_in(open_tab("/?town=4")).starts_with("A long block has six wires")
}

test "First Light's lesson goes on once four dials are set, and Undo takes it back" {
  tab = open_tab("/")
  set_dials(tab, "B1=1 B2=4")
  expect advice_in(tab).starts_with("Set every dial to light the town.")
  set_dials(tab, "A2=9")
  expect advice_in(tab).starts_with("A meter's arrow points to the dial that's ahead.")
  tab.click("Undo")
  expect advice_in(tab).starts_with("Set every dial to light the town.")
}

test "the advice in a hard town says that it needs a supposition" {
  words = advice_in(open_tab("/?town={each("hard-lesson", "hard-borough-0", "hard-city-7")}"))
  expect words.contains("This town needs a supposition") and words.contains(start_beside)
  expect not words.contains("needs no guess")
}

test "any of the meters that Crossed Wires' advice names can be settled by supposing" {
  expect advice_in(open_tab("/?town=hard-lesson")).contains("point one of C2's meters")
  town = town_named("hard-lesson")
  expect next_deductions(town, solve(town)).count(it => it.wire().touches(at("C2"))) == 4
}

// The blocks in which the solver finds an arrow before anything is marked.
fn first_blocks(town: Town) -> List<Block> {
  deductions(town, Marks.start(town))
    .filter_map(it => if it is :lead(_, _, :around(index, _)) { town.blocks[index] } else { none })
}

fn has_zero_at_known(town: Town) -> Bool { town.wires_into(town.known).any(wire => wire.gap == 0) }

test "the advice sends a player to where a first arrow can be found" {
  set_time_limit(120s)
  prefix = each("2027-01-", "borough-", "city-", "capital-")
  slugs = List.filled_by(31, i => "{prefix}{(i + 1).zero_pad(2)}")

  // Few towns have a meter of 0 at the known generator, so all of those are opened.
  for i, slug in slugs {
    town = town_named(slug)
    if i >= 3 and not has_zero_at_known(town) { continue }
    blocks = first_blocks(town)
    words = advice_in(open_tab("/?town={slug}"))
    if blocks.any(block => block.touches(town.known)) {
      expect words.starts_with(start_beside)
    } else {
      expect words.starts_with(copy_across)
      expect has_zero_at_known(town) and blocks.any(block => (block.turns else 0) != 0)
    }
  }
}
