import test_tabs { wait }
import ../helpers { bag_counts, draw, heading, open_game, open_summer, start_again }

with test_tabs

test "a game isn't given up by Cancel, or for a tundra that doesn't exist" {
  tab = open_summer()
  tab.click("New game")
  tab.type("Tundra number", each("0", "10000", "moss"))
  tab.click("Start")
  expect tab.is_visible("This gives up your colony in year 1.")
  tab.click("Cancel")
  expect heading(tab) == "Summer 1"
}

test "a friend's tundra brings the same draws, and a run doesn't spill into it" {
  tab = open_game(tundra: 9)
  tab.click("Draw while it's safe")
  start_again(tab)
  wait(5s)
  expect bag_counts(tab) == "10 | 3 | 1 | 4"
  draw(tab, 6)
  expect bag_counts(tab) == "7 | 2 | 0 | 3"
}

test "a key that's struck twice on New game leaves the question open" {
  tab = open_summer()
  tab.focus("New game")
  key = each("enter", "space")
  for _ in 0..2 { tab.press(key) }
  expect heading(tab) == "Summer 1"
  expect tab.is_visible("This gives up your colony in year 1.")
}

test "a new game can be started from the keyboard" {
  tab = open_summer()
  tab.focus("New game")
  for key in ["enter", "tab", "enter"] { tab.press(key) }
  expect heading(tab) == "Winter 1" and not tab.is_visible("Start a new game")
}
