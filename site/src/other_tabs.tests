// All tabs play one game, and a tab that's behind can't undo what another has done.
import test_tabs { css, open_tab, wait }
import ./helpers { bag_counts, draw, heading, open_game, open_spring, shown, tokens_drawn }
import ./input_helpers { tab_stops, tab_to }
import ./journal { Journal, Move }
import ./samples { draws, eventful_tundra }
import ./save_helpers { resume, save_unheard, saved_journal }

with test_tabs

test "two tabs play one game" {
  first = open_game()
  second = open_tab("/")
  for _ in 0..3 {
    draw(first, 1)
    draw(second, 1)
  }

  expect bag_counts(first) == "7 | 2 | 0 | 3" and bag_counts(second) == "7 | 2 | 0 | 3"
}

test "a move is dropped if another tab has just made one" {
  tab = open_game()
  draw(tab, 7)
  save_unheard(tab, samples.first_risk)
  expect shown(tab, ".notice strong") == "The next draw is safe"
  tab.click(each("Draw", "Draw while it's safe", "Go home"))
  wait(5s)
  expect heading(tab) == "Winter 1" and tokens_drawn(tab) == 8

  // This tab has now caught up, and can play on.
  draw(tab, 1)
  tab.reload()
  expect tokens_drawn(tab) == 9
}

test "a move is dropped if another tab has just started a new game" {
  tab = open_game(tundra: 9)
  save_unheard(tab, [])
  tab.click("Draw")
  expect tokens_drawn(tab) == 0
}

test "a purchase is dropped if another tab has just moved" {
  tab = open_game()
  draw(tab, 4)
  ahead = draws(4) + [each(Move.draw, :go_home)]
  save_unheard(tab, ahead)
  tab.press("4")
  expect saved_journal(tab).moves == ahead
}

test "a purchase in spring is dropped if another tab has just bought, or gone on to summer" {
  tab = open_spring(11)
  ahead = saved_journal(tab).moves + [each(Move.buy(:snowdrift), :leave_spring)]
  save_unheard(tab, ahead)
  tab.press("4")
  expect saved_journal(tab).moves == ahead
}

test "a yes to going home is dropped if another tab has just moved" {
  tab = open_game()
  tab.click("Go home")
  wait(1s)
  save_unheard(tab, [:draw])
  tab.click("Go home anyway")
  expect saved_journal(tab).moves == [:draw] and tab.count(css("dialog")) == 0
}

test "a tab that's behind doesn't end a winter in which another has drawn nothing" {
  tab = open_game()
  draw(tab, 11)
  save_unheard(tab, samples.second_winter)
  tab.click("Go home")
  expect saved_journal(tab).moves == samples.second_winter
}

test "Play again doesn't give up a game that another tab has begun" {
  tab = open_game()
  resume(tab, samples.idle_result)
  save_unheard(tab, [:draw, :go_home])
  tab.click("Play again")
  expect heading(tab) == "Spring 1"
}

test "Start asks again if another tab has just played on, and then starts" {
  tab = open_game()
  tab.click("New game")
  tab.type("Tundra number", "9")
  save_unheard(tab, [:go_home, :leave_spring, :follow(:dig)])
  tab.click("Start")
  expect tab.is_visible("This gives up your colony in year 2.")
  tab.click("Start")
  expect saved_journal(tab) == Journal { tundra: 9 }
}

test "no control in a tab that's behind changes a game under way in another" {
  set_time_limit(120s)
  moves = each(samples.games_under_way + [samples.idle_result])
  ahead = Journal { tundra: eventful_tundra, moves: [:draw, :draw] }
  tab = open_game()
  for stop in 0..tab_stops {
    resume(tab, moves)
    wait(1s)
    tab_to(tab, stop)
    is_asking_first = tab.is_focused("New game")
    if is_asking_first { tab.press("enter") }
    save_unheard(tab, ahead.moves)
    if is_asking_first { tab.click("Start") } else { tab.press("enter") }
    wait(1s)
    expect saved_journal(tab) == ahead
  }
}
