import test_tabs { css }
import ../helpers { draw, open_game }

test "the scene has the owls that are in the bag, those that are out, and the nests"
    with test_tabs {
  tab = open_game()
  expect tab.count(css(".flying")) == 4
  draw(tab, 8)
  expect [".flying", ".landed", ".nest"].map(part => tab.count(css(part))) == [1, 2, 3]
}
