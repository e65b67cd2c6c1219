import test_tabs { BrowserTab, css, open_tab }

with test_tabs

const start_beside = "Start beside the golden generator."

const copy_across =
  "Copy the golden generator across its meter of 0, then start at a block that shows a turn."

const go_on = "If a loop closes in more than one way, mark only what's certain, and try another, even a numbered one that's far off. There's one answer, and it needs no guess."

fn advice_in(tab: BrowserTab) -> Text { tab.texts(css(".advice")).join("") }

test "with no turn beside the golden generator, the advice is to copy it across its meter of 0" {
  tab = open_tab("/?town={each("2027-02-27", "borough-23084")}")
  expect advice_in(tab) == "{copy_across} {go_on}"
}

test "with a turn beside the golden generator, the advice is to start there" {
  expect advice_in(open_tab("/?town=12")) == "{start_beside} {go_on}"
}
