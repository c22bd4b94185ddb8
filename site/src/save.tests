// Saves that can be read. The rest is in damaged_saves, failed_saves, other_tabs and best.
import test_tabs { open_tab }
import ./helpers { bag_counts, draw, heading, open_game, shown }
import ./save_helpers { lost_game_message, open_save, saved_journal }

with test_tabs

test "a first visit reports no lost game" {
  tab = open_tab("/")
  expect heading(tab) == "Winter 1" and not tab.is_visible(lost_game_message)
}

test "a reload doesn't take back a disaster" {
  tab = open_game()
  draw(tab, 12)
  tab.reload()
  expect heading(tab) == "Spring 1" and bag_counts(tab) == "5 | 1 | 0 | 0"
}

test "a save may leave out its moves and its best" {
  tab = open_save(`{"journal":{"tundra":2}}`)
  expect not tab.is_visible(lost_game_message) and not tab.is_visible("Best")
  draw(tab, 1)
  expect saved_journal(tab) == Journal { tundra: 2, moves: [:draw] }
}

test "a saved move that the rules don't allow is skipped without a word" {
  tab = open_save(
    `{"journal":{"tundra":2,"moves":["draw","leave_spring","draw"]},"earlier_best":700}`
  )
  expect heading(tab) == "Winter 1" and bag_counts(tab) == "9 | 3 | 1 | 3"
  expect tab.is_visible("16 tokens") and shown(tab, ".best") == "700"
  expect not tab.is_visible(lost_game_message)
}
