import test_tabs { css, open_tab, wait }
import ../helpers {
  bag_counts, begin_winter, end_winter, finish_year, heading, open_game, open_summer,
  open_summer_after_boom, pick, shown,
}

with test_tabs

test "each plan shows the bag and the owls that it would bring" {
  tab = open_summer()
  expect shown(tab, ".turn header p") == "You have 33 lemmings, and 5 owls are on their way."
  expect shown(tab, ".plan b") == "33 → 66 lemmings | 33 → 33 lemmings | 33 → 16 lemmings"
  expect tab.is_disabled("Begin winter 2") and bag_counts(tab) == "10 | 3 | 1 | 5"
  expect shown(tab, ".forecast dt, .forecast b") == "Winter 2 | 5 owls | Winter 3 | ? owls"

  (plan, counts, later_owls) = each(
    ("breed", "9 | 3 | 1 | 5", "10 owls 4 + 6 for 66 lemmings"),
    ("dig", "10 | 3 | 2 | 5", "7 owls 4 + 3 for 33 lemmings"),
    ("send", "10 | 4 | 1 | 5", "5 owls 4 + 1 for 16 lemmings"),
  )
  forecast = "Winter 2 | 5 owls 4 + 1 for 18 lemmings | Winter 3 | {later_owls}"
  pick(tab, plan)
  expect bag_counts(tab) == counts and shown(tab, ".forecast dt, .forecast dd") == forecast
  begin_winter(tab)
  expect heading(tab) == "Winter 2"
  expect bag_counts(tab) == counts and shown(tab, ".forecast dt, .forecast dd") == forecast
}

test "the slider sends at least one, and leaves a pair" {
  tab = open_summer()
  pick(tab, "send")
  tab.click("Send one fewer")
  expect shown(tab, ".leavers b") == "16 leaving | 17 staying"
    and bag_counts(tab) == "10 | 3 | 1 | 5"
  tab.type("Lemmings to send away", "1")
  tab.click("Send one fewer")
  expect shown(tab, ".leavers b") == "1 leaving | 32 staying"
  tab.type("Lemmings to send away", "30")
  for _ in 0..2 { tab.click("Send one more") }
  begin_winter(tab)
  expect shown(tab, ".turn header p") == "2 lemmings in 1 nest. Each moss feeds 1 young."
}

test "last summer's plan isn't carried over, and the last pair can't be sent away" {
  tab = open_game()
  finish_year(tab, "dig")
  end_winter(tab)
  expect tab.is_disabled("Begin winter 3") and tab.is_disabled(css(".plan.send input"))
}

test "a colony that has dwindled can send all but a pair, and then nobody" {
  tab = open_summer_after_boom(4)
  expect shown(tab, ".plan.send b") == "4 → 2 lemmings"
  pick(tab, "dig")
  begin_winter(tab)
  end_winter(tab)
  expect shown(tab, ".plan.send b") == "The last pair has to stay"
  tab.press("3")
  expect tab.is_disabled("Begin winter 6")
}

test "breeding warns of more owls, unless they would come too late" {
  (year, advice) = each(
    (5, "More nests make more of every moss, and draw more owls a year later."),
    (9, "It's the last winter, so the owls that this draws will come too late."),
  )
  tab = open_summer_after_boom(year)
  pick(tab, "breed")
  expect shown(tab, ".details") == advice
}

test "a plan that's half chosen is dropped when another tab plays on" {
  first = open_summer()
  pick(first, "send")
  second = open_tab("/")
  pick(second, "dig")
  begin_winter(second)
  end_winter(second)
  expect heading(first) == "Summer 2" and first.is_disabled("Begin winter 3")
}

test "a double click on Begin doesn't play the winter too" {
  tab = open_summer()
  pick(tab, "dig")
  tab.double_click("Begin winter 2")
  expect heading(tab) == "Winter 2" and tab.is_visible("20 tokens")
}

test "a second tap on Begin, where Go home has come, doesn't throw the winter away" {
  set_time_limit(120s)
  tab = open_summer()
  tab.resize(1024, 768)
  pick(tab, "dig")
  begin = tab.bounding_box("Begin winter 2")
  (x, y) = (begin.width - 20.0, begin.height - 8.0)
  tab.finger_down("Begin winter 2", x, y)
  tab.finger_up()
  wait(550ms)
  home = tab.bounding_box("Go home")
  tab.finger_down("Go home", begin.x + x - home.x, begin.y + y - home.y)
  tab.finger_up()
  wait(1s)
  expect shown(tab, ".masthead dd") == "2 of 10 | 33 | 0 | 33" and heading(tab) == "Winter 2"
}

// With 5 owls and 1 tunnel there are 7 runs of moss. A careful player gets 2 of them, or 4 if the
// tunnel comes before the second owl, which it does 1 time in 3. So that's 8/21 of the moss.
test "the prospects follow the plan" {
  tab = open_summer()
  opening = "With no risks taken, winter 2 averages"
  expect shown(tab, ".prospects") == "{opening} 6.1 moss: 33 lemmings become about 49."
  pick(tab, "breed")
  expect shown(tab, ".prospects") == "{opening} 5.7 moss: 66 lemmings become about 85."
  expect tab.count(css(".prospects.lean")) == 0

  // With 10 owls it's 26/132 of the 14 moss that a second breeding leaves, in 8 nests.
  begin_winter(tab)
  end_winter(tab)
  pick(tab, "breed")
  expect shown(tab, ".prospects.lean b") == "44 lemmings become about 38."
}

test "the prospects count a cloudberry or a larder that was just bought" {
  (key, outlook) = each(
    ("4", "7.9 moss: 24 lemmings become about 40."),
    ("5", "7.5 moss: 24 lemmings become about 38."),
  )
  tab = open_game(tundra: 40)
  tab.press("s")
  wait(5s)
  tab.press(key)
  end_winter(tab)
  pick(tab, "dig")
  expect shown(tab, ".prospects").ends_with(outlook)
}
