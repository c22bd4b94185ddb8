// Helpers that read and write the browser's save, behind the page's back.
import json
import test_tabs { BrowserTab, open_blank_tab }
import ./journal { Journal, Move }
import ./samples { eventful_tundra }
import ./save { Saved }

// Players' games are kept under this key. It's spelled out again so that a change would be noticed.
const save_key = "lemming-year"

pub const lost_game_message = "Your saved game couldn't be read, so this is a new one."

pub const failed_save_message =
  "Your game isn't being saved. Reloading will lose your latest moves."

pub fn save_text(take journal: Journal, earlier_best: Size = 0) -> Text {
  json.encode(Saved { journal, earlier_best })
}

// Saves as another tab would. If it isn't heard, this tab is frozen or is just about to hear of it.
pub fn store_save(tab: BrowserTab, text: Str, is_heard: Bool = true) {
  tab.store(:local, save_key, text, is_heard: is_heard)
}

// Opens the page in a browser that already has this save.
pub fn open_save(text: Str) -> BrowserTab {
  tab = open_blank_tab()
  store_save(tab, text)
  tab.visit("/")
  tab
}

pub fn saved_journal(tab: BrowserTab) -> Journal {
  text = tab.stored(:local, save_key) else panic("nothing is saved")
  json.decode<Saved>(text).journal
}

// Saves these moves as another tab would, just before this one hears of it.
pub fn save_unheard(tab: BrowserTab, take moves: List<Move>, earlier_best: Size = 0) {
  text = save_text(Journal { tundra: eventful_tundra, moves }, earlier_best: earlier_best)
  store_save(tab, text, is_heard: false)
}

// Opens the game that these moves lead to. In summer it picks the plan with the most controls.
pub fn resume(tab: BrowserTab, moves: List<Move>) {
  save_unheard(tab, moves)
  tab.reload()
  tab.press("3")
}
