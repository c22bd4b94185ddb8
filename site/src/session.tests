import test_tabs { BrowserTab, css, open_tab, wait }
import ./commands
import ./helpers { heading, open_game, start_again, tokens_drawn }
import ./input_helpers { Cover, Input, hold, let_go, look_away, press_twice, tab_stops, tab_to }
import ./journal { Journal, Move }
import ./samples { draws, eventful_tundra }
import ./save_helpers { resume, save_text, saved_journal, store_save }

with test_tabs

fn press_draw_twice(tab: BrowserTab, input: Input) {
  press_twice(tab, css(".moves .primary"), input)
}

// The eighth draw is safe, and the ninth and tenth are risks.
test "a double press on Draw doesn't take a risk whose warning has only just appeared" {
  set_time_limit(120s)
  before = each(7, 8)
  tab = open_game()
  helpers.draw(tab, before)
  wait(1s)
  press_draw_twice(tab, each(Input.mouse, :finger, :key("d"), :key("enter"), :key("space")))
  wait(5s)
  expect tokens_drawn(tab) == before + 1
}

test "a double press on Draw takes two tokens while both are safe" {
  tab = open_game()
  press_draw_twice(tab, each(Input.mouse, :key("d")))
  expect tokens_drawn(tab) == 2
}

test "a double press on an offer buys it and does nothing else" {
  set_time_limit(120s)
  tab = open_game()
  (width, height) = each((1280, 800), (375, 667))
  is_spring = each(false, true)
  tab.resize(width, height)
  helpers.draw(tab, 11)
  if is_spring { tab.click("Go home") }
  moves = saved_journal(tab).moves
  wait(1s)
  before = tab.bounding_box(helpers.offer(2))
  press_twice(
    tab,
    helpers.offer(2),
    each(Input.mouse, :finger, :key("5"), :key("enter"), :key("space")),
  )
  wait(5s)
  expect saved_journal(tab).moves == moves + [:buy(:snowdrift)]
  expect tab.bounding_box(helpers.offer(2)) == before
}

test "a double press on Go home buys nothing" {
  set_time_limit(120s)
  tab = open_game()
  (width, height) = each((1280, 800), (375, 667))
  tab.resize(width, height)
  helpers.draw(tab, 11)
  press_twice(tab, "Go home", each(Input.mouse, :key("enter"), :key("space")))
  wait(5s)
  expect saved_journal(tab).moves == draws(11) + [:go_home]
}

test "a risk can be taken once its warning has shown for half a second" {
  tab = open_game()
  helpers.draw(tab, 8)
  wait(400ms)
  expect tab.is_disabled("Risk a draw")
  tab.press("enter")
  expect tokens_drawn(tab) == 8

  // The button has kept the focus, and the ignored press hasn't made the wait longer.
  wait(100ms)
  expect tab.is_enabled("Risk a draw")
  tab.press("enter")
  expect tokens_drawn(tab) == 9
}

test "a press on the dimmed Risk a draw or On to summer is ignored though it's held" {
  set_time_limit(120s)
  input = each(Input.mouse, :finger, :key("space"))
  tab = open_game()
  helpers.draw(tab, 8)
  wait(100ms)
  for (time, drawn) in [(500ms, 8), (0ms, 9)] {
    hold(tab, "Risk a draw", input)
    wait(time)
    let_go(tab, input)
    expect tokens_drawn(tab) == drawn
  }

  expect helpers.tray_labels(tab).last() == "Moss sprig"
  helpers.draw(tab, 2)
  tab.click("Go home")
  wait(100ms)
  for (time, season) in [(500ms, "Spring 1"), (0ms, "Summer 1")] {
    hold(tab, "On to summer", input)
    wait(time)
    let_go(tab, input)
    expect heading(tab) == season
  }
}

test "a warning that another tab's draw brought up gets its time too" {
  first = open_game()
  helpers.draw(first, 7)
  wait(1s)
  helpers.draw(open_tab("/"), 1)
  first.press("d")
  expect tokens_drawn(first) == 8
}

test "no control gives up a game under way when its key is struck twice" {
  set_time_limit(120s)
  (moves, key) = (each(samples.games_under_way), each("enter", "space"))
  tab = open_game()
  for stop in 0..tab_stops {
    resume(tab, moves)
    wait(1s)
    tab_to(tab, stop)
    for _ in 0..2 { tab.press(key) }
    kept = saved_journal(tab)
    expect kept.tundra == eventful_tundra and kept.moves.starts_with(moves)
  }
}

test "the tests' walk by Tab reaches a summer's last control" {
  tab = open_game()
  resume(tab, samples.first_summer)
  tab_to(tab, tab_stops - 1)
  expect tab.is_focused("Begin winter 2")
}

fn expect_no_empty_spring(tab: BrowserTab) {
  wait(1s)
  now = saved_journal(tab).replay()
  expect now.season == :winter or not now.winter.forage.drawn.is_empty()
}

test "no key ends a winter with nothing drawn, even if it's struck twice" {
  set_time_limit(120s)
  (moves, pause) = (each(samples.fresh_winters), each(0ms, 550ms))
  tab = open_game()
  strokes = commands.all.map(command => (0, command.keys))
    + List.filled_by(2 * tab_stops, i => (i / 2, if i % 2 == 0 { "enter" } else { "space" }))
  for (stop, key) in strokes {
    resume(tab, moves)
    wait(1s)
    tab_to(tab, stop)
    tab.press(key)
    wait(pause)
    tab.press(key)
    expect_no_empty_spring(tab)
  }
}

test "no tap or double click on a button ends a winter with nothing drawn" {
  set_time_limit(120s)
  moves = each(samples.fresh_winters)
  tab = open_game()
  resume(tab, moves)
  for label in tab.texts(css("button:enabled")) {
    for is_finger in [false, true] {
      resume(tab, moves)
      wait(1s)
      if is_finger { tab.tap(label) } else { tab.double_click(label) }
      expect_no_empty_spring(tab)
    }
  }
}

test "a warning gets its time again when its tundra is played again" {
  tab = open_game()
  helpers.draw(tab, 8)
  wait(1s)
  start_again(tab)
  for _ in 0..9 { tab.press("d") }
  expect tokens_drawn(tab) == 8
}

test "a warning that comes up behind the rules sheet gets its time once that's closed" {
  tab = open_game()
  tab.press("s")
  tab.click("How to play")
  wait(5s)
  for key in ["escape", "d"] { tab.press(key) }
  expect tokens_drawn(tab) == 8
}

type Arrival = by_hand | by_run | from_other_tab | by_reload

// Brings up the first risk, and lets no time pass once it's there.
fn reach_risk(tab: BrowserTab, arrival: Arrival) {
  moves = samples.first_risk
  match arrival {
    :by_hand => for _ in moves { tab.press("d") }
    :by_run => {
      tab.press("s")
      wait(time_between_draws * (moves.size - 1))
    }
    :from_other_tab => store_save(tab, save_text(Journal { tundra: eventful_tundra, moves }))
    :by_reload => resume(tab, moves)
  }

  expect tokens_drawn(tab) == 8
}

test "a risk is taken after half a second in view and no sooner, however its warning came up" {
  set_time_limit(120s)
  tab = open_game()
  is_replay = each(false, true)
  if is_replay {
    reach_risk(tab, :by_hand)
    wait(1s)
    start_again(tab)
  }

  reach_risk(tab, each(Arrival.by_hand, :by_run, :from_other_tab, :by_reload))
  look_away(tab, each(Cover.nothing, :other_tab, :dialog("How to play"), :dialog("New game")))
  wait(450ms)
  tab.press("d")
  expect tokens_drawn(tab) == 8
  wait(50ms)
  tab.press("d")
  expect tokens_drawn(tab) == 9
}

// Ends the winter with the last of these moves, and lets no time pass once the news is there.
fn reach_spring(tab: BrowserTab, moves: List<Move>, arrival: Arrival) {
  resume(tab, moves[..moves.size - 1])
  wait(1s)
  match arrival {
    :by_hand => if moves.last() == Move.draw { tab.press("d") } else { helpers.go_home(tab) }
    :by_run => panic("a run never ends a winter")
    :from_other_tab => store_save(tab, save_text(Journal { tundra: eventful_tundra, moves }))
    :by_reload => resume(tab, moves)
  }

  expect heading(tab).starts_with("Spring")
}

test "a spring is left after half a second in view and no sooner, however its news came up" {
  set_time_limit(120s)
  moves = each(samples.spring_after_disaster, samples.last_spring)
  tab = open_game()
  reach_spring(tab, moves, each(Arrival.by_hand, :from_other_tab, :by_reload))
  look_away(tab, each(Cover.nothing, :other_tab, :dialog("How to play"), :dialog("New game")))
  wait(450ms)
  tab.press("n")
  expect saved_journal(tab).moves == moves
  wait(50ms)
  tab.press("n")
  expect saved_journal(tab).moves == moves + [:leave_spring]
}

test "no click, tap or key leaves a spring early, then or later" {
  set_time_limit(120s)
  moves = each(
    samples.spring_with_nothing_drawn, samples.spring_after_disaster, samples.last_spring,
    samples.last_spring_after_disaster,
  )
  button = css(".notice button")
  tab = open_game()
  reach_spring(tab, moves, :by_hand)
  wait(450ms)
  for key in ["enter", "space"] + commands.all.map(command => command.keys) { tab.press(key) }
  tab.click(button)
  tab.tap(button)
  expect tab.is_disabled(button) and tab.is_focused(button)
  wait(50ms)
  expect tab.is_enabled(button)
  wait(5s)
  expect saved_journal(tab).moves == moves
}

type Dimming = risk | news(List<Move>) | question | purchase

// Brings up a dimmed button, and returns a target for it.
fn dim_button(tab: BrowserTab, dimming: Dimming) -> Text {
  match dimming {
    :risk => reach_risk(tab, :by_hand)
    :news(moves) => reach_spring(tab, moves, :by_hand)
    :question => tab.press("h")
    :purchase => {
      reach_risk(tab, :by_hand)
      wait(1s)
      tab.press("4")
    }
  }

  [label] = tab.texts(css(".big[aria-disabled=true]")) else panic("just one button is dimmed")
  label
}

test "a press that begins on any dimmed button does nothing, and the next press counts" {
  set_time_limit(120s)
  dimming = each(
    Dimming.risk,
    :purchase,
    :news(samples.spring_with_nothing_drawn),
    :news(samples.spring_after_disaster),
    :news(samples.last_spring),
    :question,
  )
  input = each(Input.mouse, :finger, :key("space"), :key("enter"))
  tab = open_game()
  button = dim_button(tab, dimming)
  before = saved_journal(tab).moves
  wait(450ms)
  hold(tab, button, input)
  for _ in 0..2 {
    wait(100ms)
    if input is :key(name) { tab.key_repeat(name) }
  }

  expect tab.is_enabled(button)
  let_go(tab, input)
  expect saved_journal(tab).moves == before
  hold(tab, button, input)
  let_go(tab, input)
  expect saved_journal(tab).moves.size == before.size + 1
}

// A run dims Draw as well, and leaves a risk under whatever is holding it.
test "a press that begins during a run doesn't take the risk that ends it" {
  set_time_limit(120s)
  (input, pauses) = (each(Input.mouse, :finger), each(2, 7))
  tab = open_game()
  tab.resize(1280, 800)
  tab.press("s")
  wait(time_between_draws * pauses)

  // A test can't aim a finger at a disabled button, so this aims at its place in the row.
  hold(tab, css(if input == :finger { ".moves" } else { ".moves .primary" }), input)
  wait(2s)
  expect tab.is_enabled("Risk a draw")
  let_go(tab, input)
  expect tokens_drawn(tab) == 8
}

test "an early press stays ignored, and doesn't stop a later one of another kind" {
  set_time_limit(120s)
  (early, later) = each(
    (Input.mouse, Input.key("space")),
    (Input.mouse, Input.key("enter")),
    (Input.key("space"), Input.mouse),
    (Input.key("space"), Input.key("enter")),
  )
  tab = open_game()
  reach_risk(tab, :by_hand)
  hold(tab, "Risk a draw", early)
  wait(500ms)
  hold(tab, "Risk a draw", later)
  let_go(tab, later)
  expect tokens_drawn(tab) == 9
  wait(500ms)
  let_go(tab, early)
  expect tokens_drawn(tab) == 9
}

test "two presses that both begin early are both ignored" {
  set_time_limit(120s)
  inputs = [Input.mouse, :key("space")]
  tab = open_game()
  reach_risk(tab, :by_hand)
  for input in inputs { hold(tab, "Risk a draw", input) }
  wait(500ms)
  for input in inputs.reversed() { let_go(tab, input) }
  expect tokens_drawn(tab) == 8
}

test "the news gets its time again when its tundra is played again" {
  tab = open_game()
  for key in ["d", "h"] { tab.press(key) }
  wait(1s)
  start_again(tab)
  for key in ["d", "h", "n"] { tab.press(key) }
  expect heading(tab) == "Spring 1"
}
