// With full storage the game goes on, and the failed save's message shows until a save succeeds.
import test_tabs { BrowserTab, css, open_blank_tab, role, wait }
import ./helpers { bag_counts, draw, offer, open_game, start_again, tokens_drawn }
import ./input_helpers { look_away_in_every_way }
import ./samples
import ./save_helpers { failed_save_message, resume, saved_journal }

with test_tabs

// Each kind of change that has to be saved.
type Change = draw | buy | go_home | leave_spring | begin_winter | see_result | play_again

// Opens a screen on which the change can be made, fills the storage and makes it.
fn change_while_full(tab: BrowserTab, change: Change) {
  (moves, control) = match change {
    :draw => (samples.first_winter, "Draw while it's safe")
    :buy => (samples.winter_with_moss_to_spend, offer(1))
    :go_home => (samples.winter_with_no_moss, "Go home")
    :leave_spring => (samples.spring_with_moss_to_spend, "On to summer")
    :begin_winter => (samples.first_summer, "Begin winter 2")
    :see_result => (samples.last_spring, "See the result")
    :play_again => (samples.final_result, "Play again")
  }

  resume(tab, moves)
  wait(1s)
  tab.set_storage_full(true)
  expect not tab.is_visible(failed_save_message)
  tab.click(control)
}

// The message has to be in the window, and clear of all that a player reads or presses to move.
fn expect_failed_save_message(tab: BrowserTab, height: Int) {
  expect tab.texts(role(:alert)) == [failed_save_message] and tab.count(css(".toast")) == 0
  message = tab.bounding_box(role(:alert))
  expect message.y >= 0.0 and message.y + message.height <= F64(height)
  expect not tab.bounding_boxes(css(".masthead, .panel")).any(box => box.overlaps(message))
}

test "the game goes on when it can't be saved" {
  tab = open_game()
  tab.set_storage_full(true)
  draw(tab, 6)
  expect bag_counts(tab) == "7 | 2 | 0 | 3"
}

test "with full storage a phone says so after every draw, until one is saved" {
  set_time_limit(120s)
  tab = open_game()
  tab.resize(375, 667)
  buttons = tab.bounding_box(css(".moves"))
  tab.set_storage_full(true)
  for _ in 0..4 {
    tab.press("d")
    expect_failed_save_message(tab, 667)
    expect tab.bounding_box(css(".moves")) == buttons
  }

  tab.set_storage_full(false)
  tab.click("Draw")
  expect not tab.is_visible(failed_save_message)
  tab.reload()
  expect tokens_drawn(tab) == 5
}

test "any unsaved change brings the failed save's message, and only a save takes it away" {
  set_time_limit(120s)
  tab = open_game()
  change_while_full(tab, each(Change.all))
  wait(5s)
  expect tab.is_visible(failed_save_message)
  start_again(tab)
  draw(tab, 2)
  tab.set_storage_full(false)
  look_away_in_every_way(tab)
  wait(10m)
  expect tab.is_visible(failed_save_message)
  tab.press("d")
  expect not tab.is_visible(failed_save_message) and saved_journal(tab).moves.size == 3
}

test "the failed save's message is clear of the controls on every screen, in any shape of window" {
  set_time_limit(120s)
  tab = open_game()
  change_while_full(tab, each(Change.buy, :go_home, :leave_spring, :see_result))
  for (width, height) in [(320, 568), (375, 667), (667, 375), (1024, 768), (1280, 800)] {
    tab.resize(width, height)
    tab.scroll_by(css(".turn"), 0.0, -5000.0)
    expect_failed_save_message(tab, height)
  }
}

test "the failed save's message stays in sight on a touch phone, though summer scrolls the page" {
  set_time_limit(120s)
  tab = open_blank_tab()
  tab.add_touch_screen()
  tab.resize(375, 667)
  tab.visit("/")
  resume(tab, samples.spring_with_moss_to_spend)
  tab.set_storage_full(true)
  for key in ["n", "2", "n", "d"] {
    wait(1s)
    tab.press(key)
    message = tab.bounding_box(role(:alert))
    expect message.y >= 0.0
    expect not tab.bounding_boxes(css("button, label, .notice")).any(box => box.overlaps(message))
  }
}
