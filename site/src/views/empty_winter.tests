import test_tabs { BrowserTab, css, open_tab, wait }
import ../helpers {
  begin_winter, draw, heading, notice, open_game, open_summer, pick, shown, tokens_drawn,
}
import ../save_helpers { open_save }

with test_tabs

fn open_second_winter() -> BrowserTab {
  tab = open_summer()
  pick(tab, "dig")
  begin_winter(tab)
  wait(1s)
  tab
}

fn is_asking(tab: BrowserTab) -> Bool { tab.is_visible("Go home with nothing drawn?") }

fn expect_untouched_winter(tab: BrowserTab) {
  wait(5s)
  expect heading(tab) == "Winter 2" and tokens_drawn(tab) == 0
  expect shown(tab, ".masthead dd") == "2 of 10 | 33 | 0 | 33"
}

test "going home with nothing drawn asks first, and anything but a yes keeps the winter" {
  tab = open_second_winter()
  for answer in ["Cancel", "escape", "reload"] {
    tab.click("Go home")
    expect is_asking(tab)
    expect shown(tab, "dialog p")
      == "With no moss for the young, 12 lemmings would be left. You have 33 now."
    match answer {
      "Cancel" => tab.click(answer)
      "escape" => tab.press(answer)
      else => tab.reload()
    }

    expect not is_asking(tab)
    expect_untouched_winter(tab)
  }
}

test "a key that's struck twice or held leaves the question open" {
  key = each("h", "enter", "space")
  tab = open_second_winter()
  tab.focus("Go home")
  tab.press(key)
  tab.key_down(key)
  wait(1s)
  tab.key_repeat(key)
  tab.key_up(key)
  expect_untouched_winter(tab)
  expect is_asking(tab)
}

test "a double click leaves the question open, and no key plays behind it" {
  set_time_limit(120s)
  tab = open_second_winter()
  tab.double_click("Go home")
  wait(1s)
  for key in ["d", "s", "h", "n", "enter", "space"] { tab.press(key) }
  expect_untouched_winter(tab)
  expect is_asking(tab)
}

test "a yes counts once the question has shown for half a second, each time that it's asked" {
  tab = open_second_winter()
  tab.press("h")
  wait(1s)
  for key in ["escape", "h"] { tab.press(key) }
  wait(450ms)
  tab.click("Go home anyway")
  expect heading(tab) == "Winter 2" and tab.is_disabled("Go home anyway")
  wait(50ms)
  tab.click("Go home anyway")
  expect heading(tab) == "Spring 2" and not is_asking(tab)
}

test "a yes from the keyboard brings the news, which gets its half second and the focus" {
  tab = open_second_winter()
  tab.press_in("Go home", "enter")
  wait(500ms)
  for key in ["tab", "enter"] { tab.press(key) }
  expect heading(tab) == "Spring 2" and notice(tab).starts_with("The colony falls from 33 to 12 |")
  wait(450ms)
  tab.press("enter")
  expect heading(tab) == "Spring 2" and tab.is_focused("On to summer")
  wait(50ms)
  tab.press("enter")
  expect heading(tab) == "Summer 2"
}

test "on common screens the yes isn't where Go home was, so even a slow second tap misses it" {
  set_time_limit(120s)
  tab = open_game()
  for (width, height) in [(375, 667), (667, 375), (768, 1024), (1024, 768), (1280, 800)] {
    tab.resize(width, height)
    tab.tap("Go home")
    wait(1s)
    (asked, yes) = (tab.bounding_box(css(".moves :last-child")), tab.bounding_box("Go home anyway"))
    expect not asked.overlaps(yes)
    tab.press("escape")
    wait(1s)
  }
}

test "the question goes when another tab plays on" {
  first = open_game()
  first.click("Go home")
  expect is_asking(first)
  draw(open_tab("/"), 1)
  expect not is_asking(first) and tokens_drawn(first) == 1
}

test "once a token is drawn, going home doesn't ask, even with no moss" {
  tab = open_game()
  draw(tab, 1)
  tab.click("Go home")
  expect not is_asking(tab) and heading(tab) == "Spring 1"
  expect shown(tab, ".masthead dd") == "1 of 10 | 6 | 0 | 6"
}

test "a save that went home with nothing drawn opens in its spring, where H asks nothing" {
  tab = open_save(`{"journal":{"tundra":2,"moves":["go_home"]},"earlier_best":700}`)
  for _ in 0..2 {
    expect heading(tab) == "Spring 1" and shown(tab, ".masthead dd") == "1 of 10 | 6 | 0 | 6 | 700"
    expect tab.count(css("dialog, .alert")) == 0
    tab.press("h")
  }
}
