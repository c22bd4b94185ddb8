import test_tabs { BrowserTab, css }
import ../helpers {
  begin_winter, draw, end_winter, idle_through_game, open_game, open_summer, pick, shown,
}

with test_tabs

fn attributes(tab: BrowserTab, selector: Str, names: Str) -> Text {
  names.words().list().filter_map(name => tab.attribute(css(selector), name)).join(" ")
}

// The colony goes from 18 to 33, breeds to 66, and falls to 22 for want of moss.
test "the chart draws each count at its height" {
  tab = open_summer()
  pick(tab, "breed")
  begin_winter(tab)
  expect attributes(tab, ".chart polygon", "points")
    == "2.0,100.0 2.0,74.3 8.0,52.9 12.0,5.7 12.0,100.0"

  end_winter(tab)
  expect shown(tab, ".chart .level") == "0 | 35 | 70"
  expect attributes(tab, ".chart .summer", "x1 y1 x2 y2") == "8.0% 52.9% 12.0% 5.7%"
  expect attributes(tab, ".chart [data-year='2'] line", "x1 y1 x2 y2") == "12.0% 5.7% 18.0% 68.6%"
  expect attributes(tab, ".chart [data-year='1'] circle", "cx cy") == "8.0% 52.9%"
  expect shown(tab, ".chart .owls text") == "4 | 5 | 10" and shown(tab, ".coming text") == "10"
  expect attributes(tab, ".owls [data-year='1'] rect", "x y height") == "2.0% 60.0% 40.0%"
  expect tab.count(css(".years li:first-child .chose-breed")) == 1
}

test "a disaster is marked" {
  tab = open_game()
  draw(tab, 11)
  expect tab.count(css(".chart .disaster")) == 0
  draw(tab, 1)
  expect attributes(tab, ".chart .disaster line", "y1 y2") == "55.0% 85.0%"
}

test "the final chart labels an autumn only where it's a peak" {
  tab = open_game()
  idle_through_game(tab, "breed")
  expect shown(tab, ".chart .peak") == "12"
}

test "the axis exceeds a peak of 40 or more by a quarter at most" {
  for peak in 40..=500_000 {
    top = axis_top(peak)
    expect peak <= top and 4 * top <= 5 * peak and top % 2 == 0
  }
}
