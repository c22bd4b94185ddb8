// A press that begins on a dimmed button is ignored, however long it's held.
import test_tabs { BrowserTab, css, wait }
import ../helpers { draw, heading, open_game, tokens_drawn, tray_labels }
import ../input_helpers { Input, hold, let_go }
import ../journal { Move }
import ../samples
import ../save_helpers { saved_journal }
import ../session { time_between_draws }
import ../waits { reach_risk, reach_spring }

with test_tabs

// What has dimmed the button.
type Dimming = risk | news(List<Move>) | question | purchase

// Brings up a dimmed button, and returns a target for it.
fn dim_button(tab: BrowserTab, dimming: Dimming) -> Text {
  match dimming {
    :risk => reach_risk(tab, :by_hand)
    :news(moves) => reach_spring(tab, moves, :by_hand)
    :question => tab.press("h")
    :purchase => {
      reach_risk(tab, :by_hand)
      wait(1s)
      tab.press("4")
    }
  }

  [label] = tab.texts(css(".big[aria-disabled=true]")) else panic("just one button is dimmed")
  label
}

test "a press on the dimmed Risk a draw or On to summer is ignored though it's held" {
  set_time_limit(120s)
  input = each(Input.mouse, :finger, :key("space"))
  tab = open_game()
  draw(tab, 8)
  wait(100ms)
  for (time, drawn) in [(500ms, 8), (0ms, 9)] {
    hold(tab, "Risk a draw", input)
    wait(time)
    let_go(tab, input)
    expect tokens_drawn(tab) == drawn
  }

  expect tray_labels(tab).last() == "Moss sprig"
  draw(tab, 2)
  tab.click("Go home")
  wait(100ms)
  for (time, season) in [(500ms, "Spring 1"), (0ms, "Summer 1")] {
    hold(tab, "On to summer", input)
    wait(time)
    let_go(tab, input)
    expect heading(tab) == season
  }
}

test "a press that begins on any dimmed button does nothing, and the next press counts" {
  set_time_limit(120s)
  dimming = each(
    Dimming.risk,
    :purchase,
    :news(samples.spring_with_nothing_drawn),
    :news(samples.spring_after_disaster),
    :news(samples.last_spring),
    :question,
  )
  input = each(Input.mouse, :finger, :key("space"), :key("enter"))
  tab = open_game()
  button = dim_button(tab, dimming)
  before = saved_journal(tab).moves
  wait(450ms)
  hold(tab, button, input)
  for _ in 0..2 {
    wait(100ms)
    if input is :key(name) { tab.key_repeat(name) }
  }

  expect tab.is_enabled(button)
  let_go(tab, input)
  expect saved_journal(tab).moves == before
  hold(tab, button, input)
  let_go(tab, input)
  expect saved_journal(tab).moves.size == before.size + 1
}

// A run dims Draw as well, and leaves a risk under whatever is holding it.
test "a press that begins during a run doesn't take the risk that ends it" {
  set_time_limit(120s)
  (input, pauses) = (each(Input.mouse, :finger), each(2, 7))
  tab = open_game()
  tab.resize(1280, 800)
  tab.press("s")
  wait(time_between_draws * pauses)

  // A test can't aim a finger at a disabled button, so this aims at its place in the row.
  hold(tab, css(if input == :finger { ".moves" } else { ".moves .primary" }), input)
  wait(2s)
  expect tab.is_enabled("Risk a draw")
  let_go(tab, input)
  expect tokens_drawn(tab) == 8
}

test "an early press stays ignored, and doesn't stop a later one of another kind" {
  set_time_limit(120s)
  (early, later) = each(
    (Input.mouse, Input.key("space")),
    (Input.mouse, Input.key("enter")),
    (Input.key("space"), Input.mouse),
    (Input.key("space"), Input.key("enter")),
  )
  tab = open_game()
  reach_risk(tab, :by_hand)
  hold(tab, "Risk a draw", early)
  wait(500ms)
  hold(tab, "Risk a draw", later)
  let_go(tab, later)
  expect tokens_drawn(tab) == 9
  wait(500ms)
  let_go(tab, early)
  expect tokens_drawn(tab) == 9
}

test "two presses that both begin early are both ignored" {
  set_time_limit(120s)
  inputs = [Input.mouse, :key("space")]
  tab = open_game()
  reach_risk(tab, :by_hand)
  for input in inputs { hold(tab, "Risk a draw", input) }
  wait(500ms)
  for input in inputs.reversed() { let_go(tab, input) }
  expect tokens_drawn(tab) == 8
}
