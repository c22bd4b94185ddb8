import test_tabs
import ../helpers { begin_winter, end_winter, open_summer_after_boom, pick, shown }

test "the result tells of the boom and its owls, and can be copied" with test_tabs {
  tab = open_summer_after_boom(9)
  pick(tab, "dig")
  begin_winter(tab)
  end_winter(tab)
  expect shown(tab, ".story")
    == "The 66 lemmings of winter 2 brought 10 owls a year later. "
      + "The colony stayed to face them, and went from 22 to 8."

  tab.click("Copy the result")
  result = "Lemming Year, tundra 2: █▆▂▁▁▁▁▁▁▁ 2 lemmings"
  expect tab.copied() == result and tab.is_visible("Copied: {result}")
}
