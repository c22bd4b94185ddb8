// A risk, and the way out of a spring, each wait until the player has had half a second to look.
import test_tabs { BrowserTab, css, open_tab, wait }
import ./commands
import ./helpers { draw, go_home, heading, open_game, start_again, tokens_drawn }
import ./input_helpers { Cover, look_away }
import ./journal { Move }
import ./samples { eventful_tundra }
import ./save_helpers { resume, save_text, saved_journal, store_save }
import ./session { time_between_draws }

with test_tabs

// How a warning or the news comes up.
pub type Arrival = by_hand | by_run | from_other_tab | by_reload

// Brings up the first risk, and lets no time pass once it's there.
pub fn reach_risk(tab: BrowserTab, arrival: Arrival) {
  moves = samples.first_risk
  match arrival {
    :by_hand => for _ in moves { tab.press("d") }
    :by_run => {
      tab.press("s")
      wait(time_between_draws * (moves.size - 1))
    }
    :from_other_tab => store_save(tab, save_text(Journal { tundra: eventful_tundra, moves }))
    :by_reload => resume(tab, moves)
  }

  expect tokens_drawn(tab) == 8
}

// Ends the winter with the last of these moves, and lets no time pass once the news is there.
pub fn reach_spring(tab: BrowserTab, moves: List<Move>, arrival: Arrival) {
  resume(tab, moves[..moves.size - 1])
  wait(1s)
  match arrival {
    :by_hand => if moves.last() == Move.draw { tab.press("d") } else { go_home(tab) }
    :by_run => panic("a run never ends a winter")
    :from_other_tab => store_save(tab, save_text(Journal { tundra: eventful_tundra, moves }))
    :by_reload => resume(tab, moves)
  }

  expect heading(tab).starts_with("Spring")
}

test "a risk can be taken once its warning has shown for half a second" {
  tab = open_game()
  draw(tab, 8)
  wait(400ms)
  expect tab.is_disabled("Risk a draw")
  tab.press("enter")
  expect tokens_drawn(tab) == 8

  // The button has kept the focus, and the ignored press hasn't made the wait longer.
  wait(100ms)
  expect tab.is_enabled("Risk a draw")
  tab.press("enter")
  expect tokens_drawn(tab) == 9
}

test "a risk is taken after half a second in view and no sooner, however its warning came up" {
  set_time_limit(120s)
  tab = open_game()
  is_replay = each(false, true)
  if is_replay {
    reach_risk(tab, :by_hand)
    wait(1s)
    start_again(tab)
  }

  reach_risk(tab, each(Arrival.by_hand, :by_run, :from_other_tab, :by_reload))
  look_away(tab, each(Cover.nothing, :other_tab, :dialog("How to play"), :dialog("New game")))
  wait(450ms)
  tab.press("d")
  expect tokens_drawn(tab) == 8
  wait(50ms)
  tab.press("d")
  expect tokens_drawn(tab) == 9
}

test "a warning that another tab's draw brought up gets its time too" {
  first = open_game()
  draw(first, 7)
  wait(1s)
  draw(open_tab("/"), 1)
  first.press("d")
  expect tokens_drawn(first) == 8
}

test "a warning gets its time again when its tundra is played again" {
  tab = open_game()
  draw(tab, 8)
  wait(1s)
  start_again(tab)
  for _ in 0..9 { tab.press("d") }
  expect tokens_drawn(tab) == 8
}

test "a warning that comes up behind the rules sheet gets its time once that's closed" {
  tab = open_game()
  tab.press("s")
  tab.click("How to play")
  wait(5s)
  for key in ["escape", "d"] { tab.press(key) }
  expect tokens_drawn(tab) == 8
}

test "a spring is left after half a second in view and no sooner, however its news came up" {
  set_time_limit(120s)
  moves = each(samples.spring_after_disaster, samples.last_spring)
  tab = open_game()
  reach_spring(tab, moves, each(Arrival.by_hand, :from_other_tab, :by_reload))
  look_away(tab, each(Cover.nothing, :other_tab, :dialog("How to play"), :dialog("New game")))
  wait(450ms)
  tab.press("n")
  expect saved_journal(tab).moves == moves
  wait(50ms)
  tab.press("n")
  expect saved_journal(tab).moves == moves + [:leave_spring]
}

test "no click, tap or key leaves a spring early, then or later" {
  set_time_limit(120s)
  moves = each(
    samples.spring_with_nothing_drawn, samples.spring_after_disaster, samples.last_spring,
    samples.last_spring_after_disaster,
  )
  button = css(".notice button")
  tab = open_game()
  reach_spring(tab, moves, :by_hand)
  wait(450ms)
  for key in ["enter", "space"] + commands.all.map(command => command.keys) { tab.press(key) }
  tab.click(button)
  tab.tap(button)
  expect tab.is_disabled(button) and tab.is_focused(button)
  wait(50ms)
  expect tab.is_enabled(button)
  wait(5s)
  expect saved_journal(tab).moves == moves
}

test "the news gets its time again when its tundra is played again" {
  tab = open_game()
  for key in ["d", "h"] { tab.press(key) }
  wait(1s)
  start_again(tab)
  for key in ["d", "h", "n"] { tab.press(key) }
  expect heading(tab) == "Spring 1"
}
