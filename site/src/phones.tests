// The page fits a phone, and its controls don't move under a finger.
import test_tabs { css, wait }
import ./helpers { draw, end_winter, idle_through_game, open_game, pick }
import ./journal { Journal }
import ./samples { draw_while_free, late_boom }
import ./save_helpers { open_save, save_text, store_save }

with test_tabs

test "every screen fits a small phone" {
  set_time_limit(120s)
  tab = open_game()
  tab.resize(360, 700)
  draw(tab, 12)
  wait(1s)
  expect not tab.overflows_horizontally(css("html"))
  end_winter(tab)
  pick(tab, "send")
  expect not tab.overflows_horizontally(css(".turn"))
  tab.click("New game")
  tab.click("Start")
  idle_through_game(tab, "send")
  expect not tab.overflows_horizontally(css("html"))
}

test "on a phone the offers, the warning and the buttons show together, and stay where they are" {
  set_time_limit(120s)
  played = each(Journal { tundra: 2 }, late_boom())
  tab = open_game()
  tab.resize(375, 667)
  store_save(tab, save_text(played))
  tab.reload()
  parts = [".offers", ".notice", ".moves"]
  places = parts.map(part => tab.bounding_box(css(part)))
  expect tab.bounding_box(css(".masthead")).y >= 0.0
    and places.all(box => box.y + box.height <= 667.0)

  tab.press("s")
  wait(10s)
  expect tab.count(css(".offers.open")) == 1
  expect parts.map(part => tab.bounding_box(css(part))) == places
  tab.press("4")
  expect tab.count(css(".bought")) == 1
  expect parts.map(part => tab.bounding_box(css(part))) == places
}

test "on a phone the offers, the news and its button show together, and stay where they are" {
  set_time_limit(120s)
  var played = each(Journal { tundra: 2 }, late_boom())
  draw_while_free(edit played)
  tab = open_game()
  tab.resize(375, 667)
  store_save(tab, save_text(played, earlier_best: 2500))
  tab.reload()
  tab.click("Go home")
  parts = [".offers", ".notice", ".notice button"]
  places = parts.map(part => tab.bounding_box(css(part)))
  expect tab.count(css(".offers.open")) == 1
  expect tab.bounding_box(css(".masthead")).y >= 0.0
    and places.all(box => box.y + box.height <= 667.0)

  tab.tap(css(".offer:first-of-type"))
  expect tab.count(css(".bought")) == 1
  expect parts.map(part => tab.bounding_box(css(part))) == places
}

test "a purchase in spring doesn't move the offers, even on the narrowest phone" {
  set_time_limit(120s)
  var played = late_boom()
  draw_while_free(edit played)
  played.add(:go_home)
  tab = open_save(save_text(played))
  tab.resize(each(320, 340), 667)
  before = tab.bounding_boxes(css(".offer"))
  tab.press("4")
  expect tab.count(css(".bought")) == 1 and tab.bounding_boxes(css(".offer")) == before
}
