import test_tabs { wait }
import ../helpers {
  bag_counts, draw, go_home, heading, idle_through_game, idle_to_last_winter, open_game,
  open_summer, shown, start_again,
}

with test_tabs

test "a game isn't given up by Cancel, or for a tundra that doesn't exist" {
  tab = open_summer()
  tab.click("New game")
  tab.type("Tundra number", each("0", "10000", "moss"))
  tab.click("Start")
  expect tab.is_visible("This gives up your colony in year 1.")
  tab.click("Cancel")
  expect heading(tab) == "Summer 1"
}

test "a friend's tundra brings the same draws, and a run doesn't spill into it" {
  tab = open_game(tundra: 9)
  tab.click("Draw while it's safe")
  start_again(tab)
  wait(5s)
  expect bag_counts(tab) == "10 | 3 | 1 | 4"
  draw(tab, 6)
  expect bag_counts(tab) == "7 | 2 | 0 | 3"
}

test "the best score is that of the best finished game" {
  tab = open_game()
  idle_through_game(tab, "send")
  expect shown(tab, ".best") == "5" and tab.is_visible("Tundra 2 · Your best yet")
  expect heading(tab) == "Owl food" and tab.is_visible("Reach 100 for “A stubborn few”.")

  // This game is given up with 18 lemmings, which don't count.
  tab.click("Play again")
  start_again(tab)
  idle_through_game(tab, "dig")
  tab.reload()
  expect shown(tab, ".best, .total") == "5 | 2 lemmings"
  expect not shown(tab, ".result").contains("Your best yet")
}

test "a score is the best from its tenth spring on, and New game doesn't give it up" {
  tab = open_game()
  idle_to_last_winter(tab, "send")
  go_home(tab)
  expect heading(tab) == "Spring 10" and shown(tab, ".score, .best") == "5 | 5"
  tab.click("New game")
  expect tab.is_visible("Start a new game") and not tab.screen().contains("gives up")
  tab.click("Start")
  expect heading(tab) == "Winter 1" and shown(tab, ".best") == "5"
  tab.reload()
  expect shown(tab, ".best") == "5"
}

test "a score that only equals the best isn't the best yet" {
  tab = open_game()
  idle_through_game(tab, "send")
  expect tab.is_visible("Tundra 2 · Your best yet")
  start_again(tab)
  idle_through_game(tab, "send")
  expect shown(tab, ".best, .total") == "5 | 5 lemmings"
  expect not shown(tab, ".result").contains("Your best yet")
}

test "a replayed tundra counts toward the best" {
  tab = open_game()
  idle_through_game(tab, "dig")
  start_again(tab)
  expect shown(tab, ".best") == "2"
  idle_through_game(tab, "send")
  expect shown(tab, ".best") == "5" and tab.is_visible("Tundra 2 · Your best yet")
}

test "a game that's given up in its tenth winter doesn't count" {
  tab = open_game()
  idle_to_last_winter(tab, "send")
  tab.click("New game")
  expect tab.is_visible("This gives up your colony in year 10.")
  tab.click("Start")
  expect heading(tab) == "Winter 1" and not tab.is_visible("Best")
}

test "a key that's struck twice on New game leaves the question open" {
  tab = open_summer()
  tab.focus("New game")
  key = each("enter", "space")
  for _ in 0..2 { tab.press(key) }
  expect heading(tab) == "Summer 1"
  expect tab.is_visible("This gives up your colony in year 1.")
}

test "a new game can be started from the keyboard" {
  tab = open_summer()
  tab.focus("New game")
  for key in ["enter", "tab", "enter"] { tab.press(key) }
  expect heading(tab) == "Winter 1" and not tab.is_visible("Start a new game")
}
