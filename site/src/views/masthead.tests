import test_tabs { css }
import ../helpers { open_game }

test "the buttons stand beside the whole title, even on the narrowest phone" with test_tabs {
  set_time_limit(120s)
  tab = open_game()
  for width in [320, 360, 374, 375] {
    tab.resize(width, 568)
    (title, button) = (tab.bounding_box(css("h1")), tab.bounding_box("How to play"))
    expect not tab.overflows_horizontally(css("h1")) and title.x + title.width <= button.x
    expect not tab.overflows_horizontally(css("html"))
  }
}
