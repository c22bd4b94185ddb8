// A save that can't be read gives a fresh game and the lost game's message, and may keep its best.
import test_tabs { BrowserTab, css, open_tab, role, wait }
import ./helpers {
  bag_counts, draw, go_home, heading, idle_through_game, open_game, shown, start_again,
  tokens_drawn,
}
import ./input_helpers { look_away_in_every_way }
import ./save_helpers { failed_save_message, lost_game_message, open_save, store_save }

with test_tabs

const damaged_save = `{"journal":{"tundra":2,"moves":["draw","fly"]},"earlier_best":700}`

// Reloads with this save, and expects the game to be lost and this best kept, even after a move.
fn expect_lost_game(tab: BrowserTab, save: Str, kept: Str) {
  store_save(tab, save, is_heard: false)
  tab.reload()
  expect tab.is_visible(lost_game_message) and shown(tab, ".best") == kept
  tab.press("d")
  tab.reload()
  expect tokens_drawn(tab) == 1 and shown(tab, ".best") == kept
}

type Beginning = button(Text) | new_tundra | same_tundra

fn begin(tab: BrowserTab, beginning: Beginning) {
  if beginning == :button("Go home") { return go_home(tab) }
  if beginning is :button(label) { return tab.click(label) }
  tab.click("New game")
  if beginning == :same_tundra {
    (_, some(rest)) = shown(tab, "form small").cut_text("tundra ") else panic("no tundra is named")
    tab.type("Tundra number", rest.cut('.').0)
  }

  tab.click("Start")
}

test "a save that can't be read gives a fresh game" {
  tab = open_tab("/")
  store_save(tab, `{"journal":{"tundra":-5}}`)
  draw(tab, 1)
  expect heading(tab) == "Winter 1" and tab.is_visible("17 tokens")
}

test "a save with a move that can't be read is reported, and its best is kept" {
  tab = open_save(damaged_save)
  expect heading(tab) == "Winter 1" and tab.is_visible("18 tokens")
  expect tab.is_visible(lost_game_message) and shown(tab, ".best") == "700"
  tab.click("Draw")
  expect not tab.is_visible(lost_game_message)
  tab.reload()
  expect tab.is_visible("17 tokens") and shown(tab, ".best") == "700"
  expect not tab.is_visible(lost_game_message)
}

test "a save that's cut short is reported, and has no best" {
  tab = open_save(`{"journ`)
  expect heading(tab) == "Winter 1" and tab.is_visible(lost_game_message)
  expect not tab.is_visible("Best")
}

test "a best is kept however the game beside it is damaged" {
  journal = each(
    `{"tundra":0}`,
    `{"moves":["draw"]}`,
    `{"tundra":2,"moves":"draw"}`,
    `{"tundra":2,"moves":[{"follow":{"send":"all"}}]}`,
    `{"earlier_best":9000}`,
    `[]`,
    `null`,
  )
  tab = open_tab("/")
  expect_lost_game(tab, `{"journal":` + journal + `,"earlier_best":700}`, "700")
  expect_lost_game(tab, `{"earlier_best":41,"journal":` + journal + `}`, "41")
}

test "a best that isn't a valid score isn't guessed at" {
  invalid = each("-700", "700.5", `"700"`, "[700]", "null", "1e99", `700,"earlier_best":41`)
  journal = each(`{"tundra":2,"moves":["fly"]}`, `{"tundra":2}`)
  expect_lost_game(open_tab("/"), `{"journal":` + journal + `,"earlier_best":` + invalid + `}`, "")
}

test "no best is taken from a save that isn't well-formed" {
  set_time_limit(120s)
  whole = `{"earlier_best":700,"journal":{"tundra":2}}`
  save = each(
    "",
    `{"earlier_best":70`,
    `{"earlier_best":700`,
    whole[..whole.size - 1],
    whole + "}",
    whole.replace(":2", ":2,"),
    whole.replace(":2", ":two"),
  )
  expect_lost_game(open_tab("/"), save, "")
}

test "a best that was kept from a damaged save is the one to beat" {
  tab = open_save(damaged_save)
  idle_through_game(tab, "send")
  expect shown(tab, ".best, .total") == "700 | 5 lemmings"
  expect not shown(tab, ".result").contains("Your best yet")
}

test "a save that's damaged while the page is open keeps its best too" {
  (has_game, is_heard) = (each(false, true), each(false, true))
  tab = if has_game { open_game() } else { open_tab("/") }
  store_save(tab, damaged_save, is_heard: is_heard)

  // A tab that still has the game plays on, so it has no loss to report.
  expect tab.is_visible(lost_game_message) == (is_heard and not has_game)
  expect shown(tab, ".best") == if is_heard { "700" } else { "" }
  begin(tab, each(Beginning.button("Draw"), :new_tundra))
  tab.reload()
  expect shown(tab, ".best") == "700" and not tab.is_visible(lost_game_message)
}

test "the lost game's message goes with any first move or new game, and none loses the best" {
  (save, kept) = each((damaged_save, "700"), (`{"journ`, ""))
  tab = open_save(save)
  is_full = each(false, true)
  tab.set_storage_full(is_full)
  begin(
    tab,
    each(
      Beginning.button("Draw"),
      :button("Draw while it's safe"),
      :button("Go home"),
      :new_tundra,
      :same_tundra,
    ),
  )
  expect not tab.is_visible(lost_game_message) and shown(tab, ".best") == kept

  // If nothing could be saved, the damaged save is still there.
  tab.reload()
  expect tab.is_visible(lost_game_message) == is_full and shown(tab, ".best") == kept
}

test "the lost game's message stays through all that isn't a move or a new game" {
  tab = open_save(damaged_save)
  for key in ["n", "1", "escape"] { tab.press(key) }
  look_away_in_every_way(tab)
  wait(10m)
  expect tab.is_visible(lost_game_message)
  tab.reload()
  expect tab.is_visible(lost_game_message) and shown(tab, ".best") == "700"
}

test "on a phone the lost game's message covers only the picture, and no control moves as it goes" {
  set_time_limit(120s)
  tab = open_save(damaged_save)
  (width, height) = each((320, 568), (360, 700), (700, 360))
  tab.resize(width, height)
  tab.reload()
  (message, turn) = (tab.bounding_box(role(:alert)), tab.bounding_box(css(".turn")))
  expect tab.texts(role(:alert)) == [lost_game_message]
  expect not message.overlaps(turn) and not message.overlaps(tab.bounding_box(css(".masthead")))
  expect message.y >= 0.0 and message.y + message.height <= F64(height)
  expect not tab.overflows_horizontally(css("html"))
  tab.press("d")
  expect tab.bounding_box(css(".turn")).y == turn.y
}

test "a new game starts over a save that can't be read, or when nothing can be saved" {
  tab = open_tab("/")
  store_save(tab, each(`{"journal":{"tundra":-5}}`, `{"journal":{"tundra":9}}`))
  tab.set_storage_full(each(false, true))
  start_again(tab)
  draw(tab, 6)
  expect bag_counts(tab) == "7 | 2 | 0 | 3"
}

test "a game that can't be saved over a damaged one brings the failed save's message" {
  tab = open_save(damaged_save)
  tab.set_storage_full(true)
  begin(tab, each(Beginning.button("Draw"), :new_tundra, :same_tundra))
  expect tab.texts(role(:alert)) == [failed_save_message]
  tab.set_storage_full(false)
  begin(tab, each(Beginning.button("Draw"), :same_tundra))
  expect tab.count(role(:alert)) == 0
}
