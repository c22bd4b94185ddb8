// The best score: which games count toward it, and that nothing loses it.
import test_tabs { wait }
import ./helpers {
  go_home, heading, idle_through_game, idle_to_last_winter, open_game, shown, start_again,
}
import ./input_helpers { tab_stops, tab_to }
import ./samples
import ./save_helpers { resume, save_unheard }

with test_tabs

test "the best score is that of the best finished game" {
  tab = open_game()
  idle_through_game(tab, "send")
  expect shown(tab, ".best") == "5" and tab.is_visible("Tundra 2 · Your best yet")
  expect heading(tab) == "Owl food" and tab.is_visible("Reach 100 for “A stubborn few”.")

  // This game is given up with 18 lemmings, which don't count.
  tab.click("Play again")
  start_again(tab)
  idle_through_game(tab, "dig")
  tab.reload()
  expect shown(tab, ".best, .total") == "5 | 2 lemmings"
  expect not shown(tab, ".result").contains("Your best yet")
}

test "a score is the best from its tenth spring on, and New game doesn't give it up" {
  tab = open_game()
  idle_to_last_winter(tab, "send")
  go_home(tab)
  expect heading(tab) == "Spring 10" and shown(tab, ".score, .best") == "5 | 5"
  tab.click("New game")
  expect tab.is_visible("Start a new game") and not tab.screen().contains("gives up")
  tab.click("Start")
  expect heading(tab) == "Winter 1" and shown(tab, ".best") == "5"
  tab.reload()
  expect shown(tab, ".best") == "5"
}

test "a score that only equals the best isn't the best yet" {
  tab = open_game()
  idle_through_game(tab, "send")
  expect tab.is_visible("Tundra 2 · Your best yet")
  start_again(tab)
  idle_through_game(tab, "send")
  expect shown(tab, ".best, .total") == "5 | 5 lemmings"
  expect not shown(tab, ".result").contains("Your best yet")
}

test "a replayed tundra counts toward the best" {
  tab = open_game()
  idle_through_game(tab, "dig")
  start_again(tab)
  expect shown(tab, ".best") == "2"
  idle_through_game(tab, "send")
  expect shown(tab, ".best") == "5" and tab.is_visible("Tundra 2 · Your best yet")
}

test "a game that's given up in its tenth winter doesn't count" {
  tab = open_game()
  idle_to_last_winter(tab, "send")
  tab.click("New game")
  expect tab.is_visible("This gives up your colony in year 10.")
  tab.click("Start")
  expect heading(tab) == "Winter 1" and not tab.is_visible("Best")
}

test "no control loses a score from the best once its tenth winter has ended" {
  set_time_limit(120s)
  moves = each(samples.finished_games)
  tab = open_game()
  for stop in 0..tab_stops {
    resume(tab, moves)
    wait(1s)
    tab_to(tab, stop)
    tab.press("enter")
    if tab.is_visible("Start") { tab.click("Start") }
    tab.reload()
    expect shown(tab, ".best") == "5"
  }
}

test "a new game keeps a best score that another tab has just made" {
  (earlier_best, expected) = each((0, "2"), (700, "700"))
  tab = open_game()
  save_unheard(tab, samples.idle_result, earlier_best: earlier_best)
  tab.click("New game")
  tab.click("Start")
  tab.reload()
  expect heading(tab) == "Winter 1" and shown(tab, ".best") == expected
}

test "a new game keeps the score of a tenth winter that has just ended in another tab" {
  tab = open_game()
  tab.click("New game")
  save_unheard(tab, each(samples.finished_games))
  tab.click("Start")
  expect heading(tab) == "Winter 1" and shown(tab, ".best") == "5"
}
