import test_tabs
import ../helpers { open_game, shown }

test "the forecast and the rules sheet give the rules' real numbers" with test_tabs {
  tab = open_game()
  expect shown(tab, ".forecast header p")
    == "4, plus 1 for every full 10 lemmings that began the winter before."
  tab.click("How to play")
  rules = shown(tab, ".help p")
  expect rules.contains("The next winter has 4 owls, plus 1 for every full 10 lemmings")
  expect rules.contains("A nest holds up to 6 lemmings")
}
