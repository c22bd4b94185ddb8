import test_tabs
import ../helpers { open_game, shown }

test "the forecast and the rules sheet give the rules' real numbers" with test_tabs {
  tab = open_game()
  expect shown(tab, ".forecast header p")
    == "4, plus 1 for every full 10 lemmings that began the winter before."
  tab.click("How to play")
  rules = shown(tab, ".help p")
  expect rules.contains("The next winter has 4 owls, plus 1 for every full 10 lemmings")
  expect rules.contains("A nest holds up to 6 lemmings")
}

test "the rules sheet explains each find, its price and its keys" with test_tabs {
  tab = open_game()
  tab.click("How to play")
  rules = shown(tab, ".help p")
  for part in [
    "Your first costs 3 moss, and each later one costs 2 more.",
    "you can still buy a find in spring, at the same price",
    "A cloudberry gives 2 more moss for each owl that's out.",
    "A root gives 1 more for each tunnel",
    "A larder stores all the moss that you hold",
    "A snowdrift puts one owl that's out back in the bag",
    "The keys 4 and 5 buy",
    "reach 2,000",
  ] {
    expect rules.contains(part)
  }
}
