// A slip of the hand, such as a double press, makes no move that the player didn't mean.
import test_tabs { BrowserTab, css, wait }
import ./commands
import ./helpers { open_game, tokens_drawn }
import ./input_helpers { Input, press_twice, tab_stops, tab_to }
import ./samples { draws, eventful_tundra }
import ./save_helpers { resume, saved_journal }

with test_tabs

fn press_draw_twice(tab: BrowserTab, input: Input) {
  press_twice(tab, css(".moves .primary"), input)
}

fn expect_no_empty_spring(tab: BrowserTab) {
  wait(1s)
  now = saved_journal(tab).replay()
  expect now.season == :winter or not now.winter.forage.drawn.is_empty()
}

// The eighth draw is safe, and the ninth and tenth are risks.
test "a double press on Draw doesn't take a risk whose warning has only just appeared" {
  set_time_limit(120s)
  before = each(7, 8)
  tab = open_game()
  helpers.draw(tab, before)
  wait(1s)
  press_draw_twice(tab, each(Input.mouse, :finger, :key("d"), :key("enter"), :key("space")))
  wait(5s)
  expect tokens_drawn(tab) == before + 1
}

test "a double press on Draw takes two tokens while both are safe" {
  tab = open_game()
  press_draw_twice(tab, each(Input.mouse, :key("d")))
  expect tokens_drawn(tab) == 2
}

test "a double press on an offer buys it and does nothing else" {
  set_time_limit(120s)
  tab = open_game()
  (width, height) = each((1280, 800), (375, 667))
  is_spring = each(false, true)
  tab.resize(width, height)
  helpers.draw(tab, 11)
  if is_spring { tab.click("Go home") }
  moves = saved_journal(tab).moves
  wait(1s)
  before = tab.bounding_box(helpers.offer(2))
  press_twice(
    tab,
    helpers.offer(2),
    each(Input.mouse, :finger, :key("5"), :key("enter"), :key("space")),
  )
  wait(5s)
  expect saved_journal(tab).moves == moves + [:buy(:snowdrift)]
  expect tab.bounding_box(helpers.offer(2)) == before
}

test "a double press on Go home buys nothing" {
  set_time_limit(120s)
  tab = open_game()
  (width, height) = each((1280, 800), (375, 667))
  tab.resize(width, height)
  helpers.draw(tab, 11)
  press_twice(tab, "Go home", each(Input.mouse, :key("enter"), :key("space")))
  wait(5s)
  expect saved_journal(tab).moves == draws(11) + [:go_home]
}

test "no control gives up a game under way when its key is struck twice" {
  set_time_limit(120s)
  (moves, key) = (each(samples.games_under_way), each("enter", "space"))
  tab = open_game()
  for stop in 0..tab_stops {
    resume(tab, moves)
    wait(1s)
    tab_to(tab, stop)
    for _ in 0..2 { tab.press(key) }
    kept = saved_journal(tab)
    expect kept.tundra == eventful_tundra and kept.moves.starts_with(moves)
  }
}

test "the tests' walk by Tab reaches a summer's last control" {
  tab = open_game()
  resume(tab, samples.first_summer)
  tab_to(tab, tab_stops - 1)
  expect tab.is_focused("Begin winter 2")
}

test "no key ends a winter with nothing drawn, even if it's struck twice" {
  set_time_limit(120s)
  (moves, pause) = (each(samples.fresh_winters), each(0ms, 550ms))
  tab = open_game()
  strokes = commands.all.map(command => (0, command.keys))
    + List.filled_by(2 * tab_stops, i => (i / 2, if i % 2 == 0 { "enter" } else { "space" }))
  for (stop, key) in strokes {
    resume(tab, moves)
    wait(1s)
    tab_to(tab, stop)
    tab.press(key)
    wait(pause)
    tab.press(key)
    expect_no_empty_spring(tab)
  }
}

test "no tap or double click on a button ends a winter with nothing drawn" {
  set_time_limit(120s)
  moves = each(samples.fresh_winters)
  tab = open_game()
  resume(tab, moves)
  for label in tab.texts(css("button:enabled")) {
    for is_finger in [false, true] {
      resume(tab, moves)
      wait(1s)
      if is_finger { tab.tap(label) } else { tab.double_click(label) }
      expect_no_empty_spring(tab)
    }
  }
}
