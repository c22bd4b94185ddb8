import test_tabs { BrowserTab }
import ../helpers { open_game, open_summer_after_boom, pick, shown }

with test_tabs

fn forecast(tab: BrowserTab) -> Text { shown(tab, ".forecast dt, .forecast b, .forecast small") }

test "the first winter's owls follow no colony, and the second's follow the first colony" {
  expect forecast(open_game())
    == "Winter 1 | 4 owls | No colony last year | Winter 2 | 5 owls | 4 + 1 for 18 lemmings"
}

test "the forecast ends with the last winter" {
  tab = open_summer_after_boom(9)
  pick(tab, "breed")
  expect forecast(tab)
    == "Winter 10 | 4 owls | 4 + 0 for 2 lemmings | After that | The end | No more owls to fear"
}
