import test_tabs { wait }
import ./helpers { bag_counts, draw, heading, open_game, open_summer, shown, tokens_drawn }

with test_tabs

test "a whole year can be played from the keyboard" {
  tab = open_game()
  tab.press("s")
  wait(5s)
  for key in ["d", "h"] { tab.press(key) }
  wait(500ms)
  for key in ["n", "1", "3", "2", "n"] { tab.press(key) }
  expect heading(tab) == "Winter 2" and bag_counts(tab) == "10 | 3 | 2 | 5"
  expect tab.is_visible("24 lemmings in 4 nests. Each moss feeds 4 young.")
}

test "each plan has its own key" {
  (key, counts, totals) = each(
    ("1", "9 | 3 | 1 | 5", "66 | 0 | 66"),
    ("2", "10 | 3 | 2 | 5", "33 | 0 | 33"),
    ("3", "10 | 4 | 1 | 5", "16 | 17 | 33"),
  )
  tab = open_summer()

  // The first "n" does nothing, since no plan has been chosen.
  for pressed in ["n", key, "n"] { tab.press(pressed) }
  expect bag_counts(tab) == counts and shown(tab, ".masthead dd") == "2 of 10 | {totals}"
}

test "keys pressed during a run don't take a risk" {
  tab = open_game()
  tab.press("s")
  for _ in 0..12 { tab.press("d") }
  expect tokens_drawn(tab) == 1
  wait(5s)
  expect tab.is_visible("10 tokens")
}

// The repeats are slow, so that it isn't the wait for a new warning that stops them.
test "a held key draws only once" {
  (key, before) = (each("d", "enter"), each(0, 7))
  tab = open_game()
  draw(tab, before)
  tab.focus("Draw")
  tab.key_down(key)
  for _ in 0..3 {
    wait(1s)
    tab.key_repeat(key)
  }

  tab.key_up(key)
  expect tokens_drawn(tab) == before + 1
  tab.press(key)
  expect tokens_drawn(tab) == before + 2
}

test "a winter key leaves the summer's plan alone" {
  tab = open_summer()
  for key in ["1", each("d", "s", "h"), "n"] { tab.press(key) }
  expect heading(tab) == "Winter 2"
}

test "no key plays behind a dialog" {
  tab = open_game()
  tab.click(each("How to play", "New game"))
  tab.press("d")
  tab.press("escape")
  expect tab.is_visible("18 tokens")
}

test "the keys still work once the focused button has been disabled" {
  tab = open_game()
  tab.click("Draw while it's safe")
  wait(5s)
  tab.press("h")
  expect heading(tab) == "Spring 1"
}
