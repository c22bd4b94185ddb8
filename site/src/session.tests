import test_tabs { BrowserTab, css, open_tab, wait }
import ./helpers { open_game }

with test_tabs

fn tokens_drawn(tab: BrowserTab) -> Int { tab.count(css(".tray li")) }

type Input = mouse | finger | key(Text)

fn press_draw_twice(tab: BrowserTab, input: Input) {
  button = css(".moves .primary")
  match input {
    :mouse => tab.double_click(button)
    :finger => for _ in 0..2 { tab.tap(button) }
    :key(name) => {
      tab.focus(button)
      for _ in 0..2 { tab.press(name) }
    }
  }
}

// The eighth draw is safe, and the ninth and tenth are risks.
test "a double press on Draw doesn't take a risk whose warning has only just appeared" {
  set_time_limit(120s)
  before = each(7, 8)
  tab = open_game()
  helpers.draw(tab, before)
  wait(1s)
  press_draw_twice(tab, each(Input.mouse, :finger, :key("d"), :key("enter"), :key("space")))
  wait(5s)
  expect tokens_drawn(tab) == before + 1
}

test "a double press on Draw takes two tokens while both are safe" {
  tab = open_game()
  press_draw_twice(tab, each(Input.mouse, :key("d")))
  expect tokens_drawn(tab) == 2
}

test "a risk can be taken once its warning has shown for half a second" {
  tab = open_game()
  helpers.draw(tab, 8)
  wait(400ms)
  expect tab.is_disabled("Risk a draw")
  tab.press("enter")
  expect tokens_drawn(tab) == 8

  // The button has kept the focus, and the ignored press hasn't made the wait longer.
  wait(100ms)
  expect tab.is_enabled("Risk a draw")
  tab.press("enter")
  expect tokens_drawn(tab) == 9
}

test "a warning that another tab's draw brought up gets its time too" {
  first = open_game()
  helpers.draw(first, 7)
  wait(1s)
  helpers.draw(open_tab("/"), 1)
  first.press("d")
  expect tokens_drawn(first) == 8
}
